// Opening hours, by the clock on the office's wall.
import time { Date }
import zone { LocalTime }

const day_names: [Str; 7] = ["mon", "tue", "wed", "thu", "fri", "sat", "sun"]
const minutes_per_day = 24 * 60

type Weekday = Int where 0 <= it <= 6  // Monday is 0.
type Minute = Int where 0 <= it <= minutes_per_day

// A part of one day of the week. It includes the minute `opens`, but not `closes`.
pub data Period { day: Weekday, opens: Minute, closes: Minute }

// A holiday is closed from midnight to midnight.
pub data Hours { periods: List<Period>, holidays: List<Date> }

pub spec fn periods_include(periods: [Period], day: Int, minute: Int) -> Bool {
  any period in periods { period.day == day and period.opens <= minute < period.closes }
}

pub spec fn Hours.include(self, now: LocalTime) -> Bool {
  not @holidays.has(now.date)
    and periods_include(@periods, now.date.weekday() - 1, now.time.hour * 60 + now.time.minute)
}

pub fn Hours.is_open(self, now: LocalTime) -> Bool {
  claim result == @include(now)

  day = now.date.weekday() - 1
  minute = now.time.hour * 60 + now.time.minute
  not @holidays.has(now.date)
    and @periods.any(period => period.day == day and period.opens <= minute < period.closes)
}

spec fn day_named(name: [u8]) -> Int {
  if name == "mon" { return 0 }
  if name == "tue" { return 1 }
  if name == "wed" { return 2 }
  if name == "thu" { return 3 }
  if name == "fri" { return 4 }
  if name == "sat" { return 5 }
  6
}

spec fn range_includes(range: [u8], day: Int) -> Bool {
  (first_name, last_name) = range.cut('-')
  first = day_named(first_name)
  last = day_named(last_name else first_name)
  if first <= last { first <= day <= last } else { day >= first or day <= last }
}

spec fn days_include(days: [u8], day: Int) -> Bool {
  any range in days.parts(',') { range_includes(range, day) }
}

spec fn minute_named(text: [u8]) -> Int {
  [h1, h2, _, m1, m2] = text else return 0
  (Int(h1) - '0') * 600 + (Int(h2) - '0') * 60 + (Int(m1) - '0') * 10 + (Int(m2) - '0')
}

// Whether a line of opening hours includes this minute of the week. That means nothing for a line
// that `parse_periods` refuses.
pub spec fn line_includes(line: [u8], day: Int, minute: Int) -> Bool {
  [days, times] = line.lower_ascii().word_list()[..] else return false
  (first, second) = times.cut('-')
  opens = minute_named(first)
  closes = minute_named(second else [])
  is_on_shift(days_include(days, day), days_include(days, (day + 6) % 7), opens, closes, minute)
}

spec fn is_on_shift(
  works_today: Bool,
  worked_yesterday: Bool,
  opens: Int,
  closes: Int,
  minute: Int,
) -> Bool {
  if opens < closes { return works_today and opens <= minute < closes }
  (works_today and minute >= opens) or (worked_yesterday and minute < closes)
}

// Reads a line such as "mon-fri 09:00-17:30" or "tue,sat-sun 22:00-06:00". If the second time is
// the earlier one, it's on the next day.
pub fn parse_periods(line: Str) -> List<Period>? {
  claim if result is some(periods) {
    every day in 0..7 {
      every minute in 0..minutes_per_day {
        periods_include(periods, day, minute) == line_includes(line, day, minute)
      }
    }
  }

  [days, times] = line.lower_ascii().words().list()[..] else return none
  (first, second) = times.cut('-')
  opens = try parse_minute(first)
  closes = try parse_minute(try second)

  // Equal times could mean all day or never.
  if opens == closes or opens == minutes_per_day { return none }

  var periods = List<Period>()
  weekdays = try parse_days(days)
  for at, day in weekdays {
    invariant every today in 0..7 {
      every minute in 0..minutes_per_day {
        periods_include(periods, today, minute) == is_on_shift(
          weekdays[..at].has(today),
          weekdays[..at].has((today + 6) % 7),
          opens,
          closes,
          minute,
        )
      }
    }

    if opens < closes {
      periods.push(Period { day, opens, closes })
    } else {
      periods.push(Period { day, opens, closes: minutes_per_day })
      periods.push(Period { day: (day + 1) % 7, opens: 0, closes })
    }
  }

  periods
}

// A range can go past the end of the week, as "sun-thu" does.
fn parse_days(text: Str) -> List<Weekday>? {
  claim if result is some(days) {
    every day in 0..7 { days.has(day) == days_include(text, day) }
  }

  var days = List<Weekday>()
  ranges = text.split(',').list()
  for at, range in ranges {
    invariant every day in 0..7 {
      days.has(day) == any done in ranges[..at] { range_includes(done, day) }
    }

    (first_name, last_name) = range.cut('-')
    first = try day_names.find(first_name)
    last = try day_names.find(last_name else first_name)
    prove first == day_named(first_name) and last == day_named(last_name else first_name)
    spec before = days
    for offset in 0..(last - first).floor_mod(7) + 1 {
      invariant every day in 0..7 {
        days.has(day) == (before.has(day) or (day - first + 7) % 7 < offset)
      }

      days.push((first + offset) % 7)
    }
  }

  days
}

// Reads HH:MM, from 00:00 to 24:00.
fn parse_minute(text: Str) -> Minute? {
  claim if result is some(minute) { minute == minute_named(text) }

  if text == "24:00" { return minutes_per_day }
  if text.size != "HH:MM".size { return none }
  parsed = try time.TimeOfDay.parse(text)
  parsed.hour * 60 + parsed.minute
}
