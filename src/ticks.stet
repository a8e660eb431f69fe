// The vine's time passes in ticks of five minutes. They're counted from the start of 1970 on the
// owner's clock, so a tick also says what time of day it is.

pub const tick_seconds = 300
pub const hour = 12
pub const day = 24 * hour
pub const week = 7 * day
