// The vine's time passes in ticks of five minutes. They're counted from the start of 1970 on the
// owner's clock, so a tick also says what time of day it is.

pub const tick_seconds = 300
pub const hour = 12
pub const day = 24 * hour
pub const week = 7 * day

// The owner's clock is `utc_offset` seconds ahead of UTC.
pub fn at(time: Moment, utc_offset: Int) -> Int {
  (time.seconds() + utc_offset).floor_div(tick_seconds)
}

// How many thousandths of the current tick have gone by.
pub fn progress(time: Moment, utc_offset: Int) -> Int {
  (time.ms() + utc_offset * 1000).floor_mod(tick_seconds * 1000) / tick_seconds
}

expect at(Moment.from_seconds(299), 0) == 0 and at(Moment.from_seconds(0), -3600) == -hour
expect progress(Moment.from_seconds(375), 3600) == 250
