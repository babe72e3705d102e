// A rig is a set of instruments on one trigger source, and the settings to calibrate them with.
import json { Json }
import ./units { Tick, Tolerance }

// A rig's name goes in paths and file names, so it has only characters that are safe there.
pub type RigName = Text where is_rig_name(it), "must be 1 to 64 letters, digits, - or _"

fn is_rig_name(name: Str) -> Bool {
  1 <= name.size <= 64 and name.bytes.all(c => c.is_letter() or c.is_digit() or c is '-' | '_')
}

pub type InstrumentName = Text where 1 <= it.size <= 100
pub type Endpoint = Text where 1 <= it.size <= 500

pub data Instrument { name: InstrumentName, endpoint: Endpoint }

// An endpoint that's listed twice would give one instrument a delay meant for another's cable.
// This only compares spellings, since rigs that were saved before `endpoint.find_repeat` was added
// still have to be read.
pub type Instruments = List<Instrument>
  where 1 <= it.size <= 256 and are_distinct(it),
    "must be 1 to 256 instruments, each with its own name and endpoint"

fn are_distinct(instruments: [Instrument]) -> Bool {
  Set.of(instruments.map(instrument => instrument.name)).size == instruments.size
    and Set.of(instruments.map(instrument => instrument.endpoint)).size == instruments.size
}

// It takes two probes to find out that an instrument is unstable.
pub type ProbeCount = Int where 2 <= it <= 1000

pub data Rig is Json {
  tick_ps: Tick,
  tolerance_ps: Tolerance,
  probes: ProbeCount = 10,
  instruments: Instruments,
}
