fn are_same(a: Str, b: Str) -> Bool {
  (parse(a) else panic("not a URI: {a}")) == (parse(b) else panic("not a URI: {b}"))
}

test are_same {
  "sip:ann@desk.example", "SIP:%61nn@DESK.Example"                        => true
  "sip:ann@desk;a=1;b", "sip:ann@desk;B;A=%31"                            => true
  "sip:ann@10.0.0.1", "sip:ann@10.0.0.1:5060;transport=UDP"               => true
  "sips:ann@10.0.0.1", "sips:ann@10.0.0.1:5061"                           => true
  "sip:ann@[fd00::1]", "sip:ann@[FD00:0::01]"                             => true
  "sip:ann@10.0.0.1", "sip:Ann@10.0.0.1"                                  => false
  "sip:ann@10.0.0.1", "sips:ann@10.0.0.1"                                 => false
  "sip:ann@10.0.0.1", "sip:10.0.0.1"                                      => false
  "sip:ann@10.0.0.1", "sip:ann@10.0.0.1:5061"                             => false
  "sip:ann@10.0.0.1", "sip:ann@10.0.0.1;transport=tcp"                    => false
  "sip:ann@10.0.0.1;transport=tls", "sip:ann@10.0.0.1:5060;transport=tls" => false
  "sip:ann@desk", "sip:ann@desk:5060"                                     => false
  "sip:mail@pbx;target=ann", "sip:mail@pbx;target=bob"                    => false
  "sip:ann@desk", "sip:ann@desk?Priority=urgent"                          => false
}

fn name_in(text: Str) -> Text? { (try parse(text)).name().utf8_lossy() }

test name_in {
  "sip:ann@office"             => "ann"
  "sip:ann:secret@office:5060" => "ann"
  "sip:101;phone-context=office@office;user=phone" => "101"
  "sip:front%20desk@office"    => "front desk"
  "sip:*9#@office"             => "*9#"
  "sip:office"                 => ""
  "sip:ann@"                   => none
  "sip:ann@office:70000"       => none
  "sip:a%zz@office"            => none
  "sip:ann@bob@office"         => none
  "tel:+15550100"              => none
  "ann"                        => none
}

test "an address keeps its spelling, and can't break out of its header" {
  expect parse_address("SIP:Ann@Desk:5060")?.text == "SIP:Ann@Desk:5060"
  expect parse_address("sip:a{each(">", "<", " ", "\"", "\r", "\n", "é")}b@desk") is none
}
