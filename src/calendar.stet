// The site's days, and the slots that they're cut into. Every day is 24 hours long.
import time

const minutes_per_day = 1440

// Days are numbered by the local date on which they begin, from 0 for 1970-01-01.
pub type Day = Int

// The local time at which the site's day begins, and its clock's offset from UTC.
pub data DayStart { local: MinuteOfDay = 0, offset: time.Offset = 0 }

type MinuteOfDay = Int where 0 <= it < minutes_per_day

pub DayStart is Shown, FromText {
  misfit = "must be a time and an offset, such as 06:00-05:00 or 00:00Z"

  fn text(self) -> Text {
    if @offset == 0 { return "{clock_text(@local)}Z" }
    "{clock_text(@local)}{if @offset < 0 { "-" } else { "+" }}{clock_text(@offset.abs())}"
  }

  fn read(text: Str) -> DayStart? {
    local = try parse_clock(text.first_bytes(5))
    zone = text[5..]
    if zone == "Z" { return DayStart { local } }
    if zone.strip_prefix("+") is some(east) {
      return DayStart { local, offset: try parse_clock(east) }
    }

    west = try parse_clock(try zone.strip_prefix("-"))
    DayStart { local, offset: -west }
  }
}

fn clock_text(minutes: MinuteOfDay) -> Text {
  "{(minutes / 60).zero_pad(2)}:{(minutes % 60).zero_pad(2)}"
}

// Reads HH:MM, with no seconds.
fn parse_clock(text: Str) -> MinuteOfDay? {
  if text.size != 5 { return none }
  clock = try time.TimeOfDay.parse(text)
  clock.hour * 60 + clock.minute
}

// The length of a slot, in minutes.
pub type Interval = Int where it > 0 and minutes_per_day % it == 0, "must divide 1440"

pub data Calendar { start: DayStart, interval: Interval }

pub fn Calendar.slots_per_day(self) -> Int {
  claim result * @interval == 24 * 60

  minutes_per_day / @interval
}

pub fn Calendar.day(self, moment: time.Timestamp) -> Day {
  claim @day_begins(result) <= moment.to_parts().0 < @day_begins(result + 1)

  @minutes_since_day_zero(moment).floor_div(minutes_per_day)
}

// Each day's slots are numbered from 0.
pub fn Calendar.slot(self, moment: time.Timestamp) -> Int {
  spec seconds_into_day = moment.to_parts().0 - @day_begins(@day(moment))
  claim result * @interval * 60 <= seconds_into_day < (result + 1) * @interval * 60
  claim 0 <= result < @slots_per_day()

  @minutes_since_day_zero(moment).floor_mod(minutes_per_day) / @interval
}

// In seconds since 1970 in UTC, which is the local time less the offset.
pub spec fn Calendar.day_begins(self, day: Int) -> Int {
  day * 86_400 + @start.local * 60 - @start.offset * 60
}

fn Calendar.minutes_since_day_zero(self, moment: time.Timestamp) -> Int {
  (seconds, _) = moment.to_parts()
  seconds.floor_div(60) + @start.offset - @start.local
}

// A day can begin just outside the years 0 to 9999, which a Moment can show and a Date can't.
pub fn day_name(day: Day) -> Text { copy "{Moment.epoch() + 24h * day}".cut('T').0 }
