// Times and lengths of time, in whole seconds. All the files use one clock, which has no zone.
import time

const seconds_per_day = 86_400
const earliest = time.min_millis / 1000
const latest = time.max_millis / 1000

// Seconds since the start of 1970, in any year that has four digits.
pub type Time = Int where earliest <= it <= latest

// A length of time that fits between two Times.
pub type Seconds = Int where 0 <= it <= latest - earliest

// Reads "2027-01-08 07:05" or "2027-01-08 07:05:30", with a T in place of the space if need be.
// A fraction of a second is dropped.
pub fn parse(text: Str) -> Time? {
  if text.size < 11 or text[10] is not ' ' | 'T' { return none }
  day = try time.Date.parse(text.bytes[..10])
  of_day = try time.TimeOfDay.parse(text.bytes[11..])
  Time.of(day.day_number() * seconds_per_day + of_day.ms_since_midnight() / 1000)
}

pub fn date(at: Time) -> Text { "{time.Date.from_day_number(at.floor_div(seconds_per_day))}" }

pub fn time_of_day(at: Time) -> Text {
  seconds = at.floor_mod(seconds_per_day)
  [seconds / 3600, seconds / 60 % 60, seconds % 60].map(part => part.zero_pad(2)).join(":")
}

pub fn date_and_time(at: Time) -> Text { "{date(at)} {time_of_day(at)}" }

// Writes a length of time to the second, as in 45s, 6m or 1h02m05s, so that printed figures add up.
pub fn length(seconds: Int) -> Text {
  require seconds >= 0

  if seconds < 60 { return "{seconds}s" }
  minutes = if seconds < 3600 {
    "{seconds / 60}m"
  } else {
    "{seconds / 3600}h{(seconds / 60 % 60).zero_pad(2)}m"
  }

  if seconds % 60 == 0 { minutes } else { "{minutes}{(seconds % 60).zero_pad(2)}s" }
}
