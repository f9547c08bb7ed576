// Opening hours, as the server's clock moves through the year.
import time
import server/scenarios { checkpoint, move_clock }
import ../main { call, office, with_directory, with_server }

with scenarios

fn set_clock(to: Str) {
  move_clock((time.parse(to) else panic("not a time")) - Moment.from_ms(checkpoint().at))
}

test "opening hours follow the office's own clock, in winter and in summer" {
  with_server(() => {
    for (now, code) in [
      ("2027-01-04T13:59:00Z", 480),
      ("2027-01-04T14:00:00Z", 302),
      ("2027-01-04T21:59:00Z", 302),
      ("2027-07-05T13:00:00Z", 302),
      ("2027-07-05T21:00:00Z", 480),
    ] {
      set_clock(now)
      expect call("shop").starts_with("SIP/2.0 {code} ")
    }
  })
}

test "night shifts and holidays follow the office's calendar, even as its clocks change" {
  hours = `["sat 22:00-06:00", "mon 19:00-23:00"], "holidays": ["2027-03-15"]`
  with_directory(office.replace(`["mon-fri 09:00-17:00"]`, hours), () => {
    for (now, code) in [
      ("2027-03-14T02:59:00Z", 480),
      ("2027-03-14T03:00:00Z", 302),  // It's still Saturday in New York.
      ("2027-03-14T09:59:00Z", 302),
      ("2027-03-14T10:00:00Z", 480),  // The clocks went forward, so that shift was seven hours.
      ("2027-03-16T01:00:00Z", 480),  // It's still the holiday.
      ("2027-03-23T01:00:00Z", 302),
      ("2027-11-07T10:59:00Z", 302),
      ("2027-11-07T11:00:00Z", 480),  // They went back, so that one was nine.
      ("2100-07-04T01:59:00Z", 480),
      ("2100-07-04T02:00:00Z", 302),
    ] {
      set_clock(now)
      expect call("shop").starts_with("SIP/2.0 {code} ")
    }
  })
}
