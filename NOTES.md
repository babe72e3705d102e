# Notes

## Open questions
- **How does an instrument answer a probe?** SPEC.md gives no protocol, so README.md defines a small one over HTTP. A real instrument needs an adapter that speaks it.
- **What if the instrument that arrives last is unstable?** It gets no delay at all, not even zero. The others are aligned among themselves, and the last of them gets zero.
- **Who may use the service?** SPEC.md names no accounts, so there are none. Anyone who can reach it can define rigs, fire probes and read the results.

## Rules that must always hold
1. Every delay is a whole number of ticks, and none is negative.
2. The instrument whose trigger arrives last gets a delay of zero, and the largest delay is as small as any valid choice allows.
3. With the delays applied, any two instruments see the trigger less than one tick apart.
4. An instrument whose probes disagree by more than the tolerance is reported as unstable and gets no delay. It has no effect on the others' delays.
5. A calibration that has ended never changes or disappears, so it always matches the test report that it was attached to.
6. Probes go only to the hosts that the operator has listed, and one rig is never probed for two calibrations at once.
