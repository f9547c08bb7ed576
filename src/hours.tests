import ./samples { local_time }

// 2027-01-04 is a Monday, and 2027-01-06 is the one holiday.
fn is_open_at(line: Str, now: Str) -> Bool {
  periods = parse_periods(line) else panic("not opening hours")
  Hours { periods, holidays: [local_time("2027-01-06 00:00:00").date] }.is_open(local_time(now))
}

test is_open_at {
  "mon-fri 09:00-17:30", "2027-01-04 08:59:59"     => false
  "mon-fri 09:00-17:30", "2027-01-04 09:00:00"     => true
  "mon-fri 09:00-17:30", "2027-01-08 17:29:59"     => true
  "mon-fri 09:00-17:30", "2027-01-08 17:30:00"     => false
  "mon-fri 09:00-17:30", "2027-01-09 12:00:00"     => false
  "mon-fri 09:00-17:30", "2027-01-06 12:00:00"     => false
  "mon-fri 09:00-17:30", "9999-12-31 12:00:00"     => true
  "Sun-Tue,THU 00:00-24:00", "2027-01-10 00:00:00" => true
  "Sun-Tue,THU 00:00-24:00", "2027-01-07 23:59:59" => true
  "Sun-Tue,THU 00:00-24:00", "2027-01-08 00:00:00" => false
  "sun 22:00-06:00", "2027-01-10 05:00:00"         => false
  "sun 22:00-06:00", "2027-01-10 22:00:00"         => true
  "sun 22:00-06:00", "2027-01-11 05:59:00"         => true
  "sun 22:00-06:00", "2027-01-11 06:00:00"         => false
  "sun 22:00-00:00", "2027-01-11 00:00:00"         => false
  "tue-wed 22:00-06:00", "2027-01-06 01:00:00"     => false
  "tue-wed 22:00-06:00", "2027-01-07 01:00:00"     => true
}

test "hours that are unclear are refused" {
  line = each(
    "",
    "mon",
    "mon 09:00",
    "mon 9:00-17:00",
    "mon 09:00-09:00",
    "mon 24:00-06:00",
    "mon 09:00-24:01",
    "mon 09:60-17:00",
    "mon 09:00:30-17:00",
    "monday 09:00-17:00",
    "mon, 09:00-17:00",
    "mon-tue-wed 09:00-17:00",
    "mon 09:00-12:00 13:00-17:00",
  )
  expect parse_periods(line) is none
}

const week: [Str; 7] = ["mon", "tue", "wed", "thu", "fri", "sat", "sun"]

data Days { first: Weekday, last: Weekday }
data Line { days: Days, more_days: Days?, opens: Minute, closes: Minute }

fn clock_text(minute: Int) -> Text { "{(minute / 60).zero_pad(2)}:{(minute % 60).zero_pad(2)}" }

fn Days.written(self) -> Text {
  if @first == @last { week[@first] } else { "{week[@first]}-{week[@last]}" }
}

fn Line.written(self) -> Text {
  more = @more_days.map(days => ",{days.written()}") else ""
  "{@days.written()}{more} {clock_text(@opens)}-{clock_text(@closes)}"
}

// A plain version, which works each shift a minute at a time until the clock shows its closing
// time.
fn Line.work(self, days: Days, edit is_working: List<Bool>) {
  var day = days.first
  loop {
    var at = day * 1440 + @opens
    loop {
      is_working[at % is_working.size] = true
      at += 1
      if at % 1440 == @closes % 1440 { break }
    }

    if day == days.last { return }
    day = (day + 1) % 7
  }
}

test "a line is open for the very minutes that its shifts are worked" (
  line: Line,
  holiday: Weekday?,
) {
  if line.opens == line.closes or line.opens == 1440 {
    expect parse_periods(line.written()) is none
    return
  }

  var is_working = List.filled(7 * 1440, false)
  line.work(line.days, edit is_working)
  if line.more_days is some(days) { line.work(days, edit is_working) }

  // This week has a leap day, and the end of a month.
  monday = local_time("2028-02-28 00:00:59")
  times = List.filled_by(is_working.size, at => monday.plus(1m * at) else panic("too late"))
  hours = Hours {
    periods: parse_periods(line.written()) else panic("{line.written()} was refused"),
    holidays: if holiday is some(day) { [times[day * 1440].date] } else { [] },
  }

  for at, now in times {
    expect hours.is_open(now) == (is_working[at] and holiday != at / 1440)
  }
}
