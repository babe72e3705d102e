# Instrument trigger skew compensator

An HTTP service that probes a rig's instruments to measure their cable skew, and computes the trigger delay to program into each one.
