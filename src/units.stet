// Times, in whole picoseconds. Light goes 300,000 km in a second, so no cable needs more.

const one_second = 1_000_000_000_000

// The step that the delay hardware counts in.
pub type Tick = Int where 1 <= it <= one_second

// The most that two probes of a stable instrument may differ by.
pub type Tolerance = Int where 0 <= it <= one_second

// When an instrument saw a pulse, counted from when the source fired it. An instrument's own offset
// can make this negative.
pub type Arrival = Int where -one_second <= it <= one_second
