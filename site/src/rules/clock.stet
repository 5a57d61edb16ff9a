// The afternoon's clock. It moves only when the player does something.

// The sale opens at one o'clock, and the sun sets six hours later.
pub const sundown = 360

// A time of day, as the minutes since the sale opened.
pub type Minute = Int where 0 <= it <= sundown

// Nothing runs past sundown, so whatever would do so ends there.
pub fn after(start: Minute, minutes: Size) -> Minute { min(start + minutes, sundown) }

pub fn time_of_day(minute: Minute) -> Text { "{1 + minute / 60}:{(minute % 60).zero_pad(2)}" }

expect time_of_day(0) == "1:00"
expect time_of_day(125) == "3:05"
expect time_of_day(after(350, 20)) == "7:00"
