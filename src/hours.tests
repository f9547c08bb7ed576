import ./samples { local_time }

// 2027-01-04 is a Monday, and 2027-01-06 is the one holiday.
fn is_open_at(line: Str, now: Str) -> Bool {
  periods = parse_periods(line) else panic("not opening hours")
  Hours { periods, holidays: [local_time("2027-01-06 00:00:00").date] }.is_open(local_time(now))
}

test is_open_at {
  "mon-fri 09:00-17:30", "2027-01-04 08:59:59"     => false
  "mon-fri 09:00-17:30", "2027-01-04 09:00:00"     => true
  "mon-fri 09:00-17:30", "2027-01-08 17:29:59"     => true
  "mon-fri 09:00-17:30", "2027-01-08 17:30:00"     => false
  "mon-fri 09:00-17:30", "2027-01-09 12:00:00"     => false
  "mon-fri 09:00-17:30", "2027-01-06 12:00:00"     => false
  "mon-fri 09:00-17:30", "9999-12-31 12:00:00"     => true
  "Sun-Tue,THU 00:00-24:00", "2027-01-10 00:00:00" => true
  "Sun-Tue,THU 00:00-24:00", "2027-01-07 23:59:59" => true
  "Sun-Tue,THU 00:00-24:00", "2027-01-08 00:00:00" => false
  "sun 22:00-06:00", "2027-01-10 05:00:00"         => false
  "sun 22:00-06:00", "2027-01-10 22:00:00"         => true
  "sun 22:00-06:00", "2027-01-11 05:59:00"         => true
  "sun 22:00-06:00", "2027-01-11 06:00:00"         => false
  "sun 22:00-00:00", "2027-01-11 00:00:00"         => false
  "tue-wed 22:00-06:00", "2027-01-06 01:00:00"     => false
  "tue-wed 22:00-06:00", "2027-01-07 01:00:00"     => true
}

test "hours that are unclear are refused" {
  line = each(
    "",
    "mon",
    "mon 09:00",
    "mon 9:00-17:00",
    "mon 09:00-09:00",
    "mon 24:00-06:00",
    "mon 09:00-24:01",
    "mon 09:60-17:00",
    "mon 09:00:30-17:00",
    "monday 09:00-17:00",
    "mon, 09:00-17:00",
    "mon-tue-wed 09:00-17:00",
    "mon 09:00-12:00 13:00-17:00",
  )
  expect parse_periods(line) is none
}
