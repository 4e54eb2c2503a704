// The units of processor time. The caller chooses how long a tick is.

// A total, an alarm's amount and a tolerance are added together, and have to fit in an Int.
pub const max_ticks = 1 << 61

pub type Ticks = Int where 0 <= it <= max_ticks

// The time that an alarm waits for, which can't be nothing.
pub type Amount = Int where 1 <= it <= max_ticks
