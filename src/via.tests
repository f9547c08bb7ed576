fn stamp(via: Str, source: Str) -> Text {
  stamped(via, addr.parse_endpoint(source) else panic("not an endpoint")).utf8_lossy()
}

test "a Via that has the sender's address is left alone" {
  via = each("SIP/2.0/UDP 10.0.0.5:5060;branch=b", "SIP / 2.0 / UDP 10.0.0.5 ; branch=b , x;rport")
  expect stamp(via, "10.0.0.5:7000") == via
  expect stamp("SIP/2.0/UDP [fd00::5]:5060", "[fd00::5]:7000") == "SIP/2.0/UDP [fd00::5]:5060"
}

test "any other Via is told the sender's address" {
  expect stamp("SIP/2.0/UDP desk;branch=b", "10.0.0.5:7000")
    == "SIP/2.0/UDP desk;branch=b;received=10.0.0.5"
  expect stamp("SIP/2.0/UDP 10.0.0.6;Received=10.9.9.9;branch=b", "[fd00::5]:7000")
    == "SIP/2.0/UDP 10.0.0.6;branch=b;received=fd00::5"
}

test "rport is filled in, for the first hop only" {
  expect stamp(`SIP/2.0/UDP 10.0.0.5;rport;x="a,\";rport", SIP/2.0/UDP b;rport`, "10.0.0.5:7000")
    == `SIP/2.0/UDP 10.0.0.5;rport=7000;x="a,\";rport";received=10.0.0.5, SIP/2.0/UDP b;rport`
}
