fn stamp(via: Str, source: Str) -> Text {
  stamped(via, addr.parse_endpoint(source) else panic("not an endpoint")).utf8_lossy()
}

test "a Via that has the sender's address is left alone" {
  via = each("SIP/2.0/UDP 10.0.0.5:5060;branch=b", "SIP / 2.0 / UDP 10.0.0.5 ; branch=b , x;rport")
  expect stamp(via, "10.0.0.5:7000") == via
  expect stamp("SIP/2.0/UDP [fd00::5]:5060", "[fd00::5]:7000") == "SIP/2.0/UDP [fd00::5]:5060"
}

test "any other Via is told the sender's address" {
  expect stamp("SIP/2.0/UDP desk;branch=b", "10.0.0.5:7000")
    == "SIP/2.0/UDP desk;branch=b;received=10.0.0.5"
  expect stamp("SIP/2.0/UDP 10.0.0.6;Received=10.9.9.9;branch=b", "[fd00::5]:7000")
    == "SIP/2.0/UDP 10.0.0.6;branch=b;received=fd00::5"
}

test "rport is filled in, for the first hop only" {
  expect stamp(`SIP/2.0/UDP 10.0.0.5;rport;x="a,\";rport", SIP/2.0/UDP b;rport`, "10.0.0.5:7000")
    == `SIP/2.0/UDP 10.0.0.5;rport=7000;x="a,\";rport";received=10.0.0.5, SIP/2.0/UDP b;rport`
}

test "a first hop with an open quote or bracket is left alone" {
  via = each(
    `SIP/2.0/UDP desk;received="a;branch=b, SIP/2.0/UDP proxy`,
    `SIP/2.0/UDP desk;received=<a, SIP/2.0/UDP proxy`,
    `SIP/2.0/UDP desk;rport;branch="b\"`,
  )
  expect stamp(via, "10.0.0.5:7000") == via
}

type Parameter = branch | quoted | asks_for_port | has_port | received | lookalike

test "the stamps are right wherever they go" (
  given: List<Parameter>,
  is_sender: Bool,
  has_proxy: Bool,
) {
  hop = if is_sender { "SIP/2.0/UDP 10.0.0.5:5060" } else { "SIP/2.0/UDP 10.0.0.50" }
  var sent = "", expected = ""
  for at, parameter in given {
    (text, echo) = match parameter {
      :branch => (";branch={at}", ";branch={at}")
      :quoted => (`;x=",;rport;"`, `;x=",;rport;"`)
      :asks_for_port => ("; RPort", ";rport=7000")
      :has_port => (";rport=1", ";rport=1")
      :received => (";received = 10.9.9.9", "")
      :lookalike => (";rports;received-by=a", ";rports;received-by=a")
    }

    sent += text
    expected += echo
  }

  later = if has_proxy { ", SIP/2.0/UDP b;rport;received=10.0.0.2,SIP/2.0/UDP a" } else { "" }
  needs_stamp = not is_sender or given.has(:asks_for_port)
  expect stamp(hop + sent + later, "10.0.0.5:7000")
    == hop + (if needs_stamp { "{expected};received=10.0.0.5" } else { sent }) + later
}

fn port_for(via: Str, sender: Str) -> u16 {
  reply_port(via, addr.parse_endpoint("{sender}:49152") else panic("not an endpoint"))
}

test port_for {
  "SIP/2.0/UDP [FD00:0::11]:5062;branch=b", "[fd00::11]" => 5062
  "SIP/2.0/UDP [fd00::11] ;branch=b", "[fd00::11]"       => 5060
  "SIP/2.0/UDP [fd00::12]:5062", "[fd00::11]"            => 49_152
  "SIP/2.0/UDP [fd00::11]5062", "[fd00::11]"             => 49_152
  "SIP/2.0/UDP fd00::11", "[fd00::11]"                   => 49_152
  "SIP / 2.0 / UDP\t10.0.0.11 : 5062 ; branch=a/b", "10.0.0.11" => 5062
  "SIP/2.0/UDP desk:5062:5064", "10.0.0.11"              => 49_152
  "SIP/2.0/UDP desk 5062", "10.0.0.11"                   => 49_152
  "SIP/2.0/UDP 192.168.001.005:5062", "10.0.0.11"        => 49_152
  ", SIP/2.0/UDP desk:5062", "10.0.0.11"                 => 49_152
  "", "10.0.0.11"                                        => 49_152
}

// What's added to the Via of a phone at 10.0.0.11:49152, and the port that its reply goes to.
fn stamp_and_port_for(sent_by: Str) -> (Text, u16) {
  via = "SIP/2.0/UDP {sent_by};branch=b"
  (stamp(via, "10.0.0.11:49152").trim_prefix(via), port_for(via, "10.0.0.11"))
}

// Stamping and choosing the port read these hops differently, on purpose.
test stamp_and_port_for {
  "[::ffff:10.0.0.11]:5062" => (";received=10.0.0.11", 5062)
  "10.0.0.11:0"             => ("", 49_152)
  "[10.0.0.11]:5062"        => ("", 49_152)
  "10.0.0.11:5062;rport=7"  => ("", 49_152)
}
