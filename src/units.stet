// The units of processor time. The caller chooses how long a tick is.

// A total, an alarm's amount and a tolerance are added together, and have to fit in an Int.
pub const max_ticks = 1 << 61

pub type Ticks = Int where 0 <= it <= max_ticks

// The time that an alarm waits for, which can't be nothing.
pub type Amount = Int where 1 <= it <= max_ticks

// This is later than any total plus any amount, so it stands for an alarm that will never be due.
pub const no_deadline = 2 * max_ticks + 1

pub type Deadline = Int where 1 <= it <= no_deadline
