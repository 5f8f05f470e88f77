// Whole minutes, and spans of them.

// Minutes since the start of 1970, up to the end of the year 9999.
pub type Minute = Int where 0 <= it < 4_223_371_680

// `end` is the first minute that's left out.
pub data Period { start: Minute, end: Minute } where start <= end

pub fn Period.size(self) -> Size { @end - @start }

pub fn Period.has(self, minute: Int) -> Bool { @start <= minute < @end }

// Returns the minute that a moment falls in.
pub fn minute_of(moment: Moment) -> Minute? { Minute.of(moment.seconds().floor_div(60)) }

pub fn start_of(minute: Minute) -> Moment { Moment.from_seconds(minute * 60) }

expect minute_of(Moment.from_seconds(119)) == 1
expect minute_of(Moment.from_seconds(-1)) is none
