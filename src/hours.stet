// Opening hours, by the clock on the office's wall.
import time { Date }
import zone { LocalTime }

const day_names: [Str; 7] = ["mon", "tue", "wed", "thu", "fri", "sat", "sun"]
const minutes_per_day = 24 * 60

type Weekday = Int where 0 <= it <= 6  // Monday is 0.
type Minute = Int where 0 <= it <= minutes_per_day

// A part of one day of the week. It includes the minute `opens`, but not `closes`.
pub data Period { day: Weekday, opens: Minute, closes: Minute }

// A holiday is closed from midnight to midnight.
pub data Hours { periods: List<Period>, holidays: List<Date> }

pub fn Hours.is_open(self, now: LocalTime) -> Bool {
  day = now.date.weekday() - 1
  minute = now.time.hour * 60 + now.time.minute
  not @holidays.has(now.date)
    and @periods.any(period => period.day == day and period.opens <= minute < period.closes)
}

// Reads a line such as "mon-fri 09:00-17:30" or "tue,sat-sun 22:00-06:00". If the second time is
// the earlier one, it's on the next day.
pub fn parse_periods(line: Str) -> List<Period>? {
  [days, times] = line.lower_ascii().words().list()[..] else return none
  (first, second) = times.cut('-')
  opens = try parse_minute(first)
  closes = try parse_minute(try second)

  // Equal times could mean all day or never.
  if opens == closes or opens == minutes_per_day { return none }

  var periods = List<Period>()
  for day in try parse_days(days) {
    if opens < closes {
      periods.push(Period { day, opens, closes })
    } else {
      periods.push(Period { day, opens, closes: minutes_per_day })
      periods.push(Period { day: (day + 1) % 7, opens: 0, closes })
    }
  }

  periods
}

// A range can go past the end of the week, as "sun-thu" does.
fn parse_days(text: Str) -> List<Weekday>? {
  var days = List<Weekday>()
  for range in text.split(',') {
    (first_name, last_name) = range.cut('-')
    first = try day_names.find(first_name)
    last = try day_names.find(last_name else first_name)
    for offset in 0..=(last - first).floor_mod(7) { days.push((first + offset) % 7) }
  }

  days
}

// Reads HH:MM, from 00:00 to 24:00.
fn parse_minute(text: Str) -> Minute? {
  if text == "24:00" { return minutes_per_day }
  if text.size != "HH:MM".size { return none }
  parsed = try time.TimeOfDay.parse(text)
  parsed.hour * 60 + parsed.minute
}
