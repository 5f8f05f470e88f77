// Whole minutes, and spans of them.
import time

// Minutes since the start of 1970, up to the end of the year 9999 in Lagos.
pub type Minute = Int where 0 <= it < 4_223_371_620

pub type WholeMinutes = Duration
  where it >= 1m and it.micros() % 60_000_000 == 0, "must be one or more whole minutes"

// `end` is the first minute that's left out.
pub data Period { start: Minute, end: Minute } where start <= end

pub fn Period.size(self) -> Size { @end - @start }

pub fn Period.has(self, minute: Int) -> Bool { @start <= minute < @end }

// Returns the minute that a moment falls in.
pub fn minute_of(moment: Moment) -> Minute? { Minute.of(moment.seconds().floor_div(60)) }

pub fn start_of(minute: Minute) -> Moment { Moment.from_seconds(minute * 60) }

expect minute_of(Moment.from_seconds(119)) == 1
expect minute_of(Moment.from_seconds(-1)) is none

// West Africa Time is an hour ahead of UTC all year.
fn wall_clock(minute: Minute) -> Moment { start_of(minute) + 1h }

pub fn date_text(minute: Minute) -> Text { "{time.date(wall_clock(minute))}" }

pub fn time_text(minute: Minute) -> Text {
  of_day = time.time_of_day(wall_clock(minute))
  "{of_day.hour.zero_pad(2)}:{of_day.minute.zero_pad(2)}"
}

// Writes a minute in West Africa Time, with its date unless the period ends on that day.
pub fn Period.label(self, minute: Minute) -> Text {
  date = date_text(minute)
  if date == date_text(@end) { time_text(minute) } else { "{date} {time_text(minute)}" }
}

test "a label has a date only if it's another day in Lagos" {
  span = Period { start: 22 * 60, end: 25 * 60 }
  expect span.label(23 * 60 - 1) == "1970-01-01 23:59"
  expect span.label(23 * 60) == "00:00"
}
