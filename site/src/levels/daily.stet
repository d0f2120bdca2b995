// The daily trail, which is the same for everyone on the same date.
import time { Date }
import ../rules/level { Level }
import ./wild

const tip = "A new patch of forest grows every day. Find both seeds, and get home."

const name_prefix = "Trail of "

// Stars and bites are saved under this name, so each day has its own.
pub fn name_on(day: Date) -> Text { "{name_prefix}{day}" }

// Returns none if the name isn't a trail's.
pub fn day_of(name: Str) -> Date? { Date.parse(try name.strip_prefix(name_prefix)) }

pub fn level_on(day: Date) -> Level {
  wild.grow(name_on(day), tip, day.day_number()) else panic("no trail could be grown for this day")
}
