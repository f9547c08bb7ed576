// Which of its ports a phone hears its reply at.
import server/scenarios
import ../main { heard_after, on_office_network, request_via }

with scenarios

test "a phone that sends from one port hears its replies at the one in its Via" {
  hop = "SIP/2.0/UDP 10.0.0.11:5062;branch=b"
  on_office_network(() => {
    expect heard_after(request_via(hop)) == "302 at 5062"
    expect heard_after(request_via(hop, name: "nobody")) == "404 at 5062"
    expect heard_after(request_via(hop, "REGISTER")) == "405 at 5062"
    expect heard_after(request_via("SIP/2.0/UDP 10.0.0.11;branch=b")) == "302 at 5060"
  })
}

test "a phone that has rport, is behind NAT or has a broken Via hears at its sending port" {
  hop = each(
    "SIP/2.0/UDP 10.0.0.11:5062;rport",
    "SIP/2.0/UDP 10.0.0.11:5062;RPORT=7",
    "SIP/2.0/UDP 192.168.1.5:5062",
    "SIP/2.0/UDP 10.0.0.11:0",
    "SIP/2.0/UDP 10.0.0.11:65536",
    "junk",
  )
  on_office_network(() => {
    expect heard_after(request_via("{hop};branch=b")) == "302 at 49152"
  })
}

test "maddr, received and later hops don't choose where a reply goes" {
  hops = "SIP/2.0/UDP desk.example:5062;branch=b;maddr=10.0.0.99;received=10.0.0.98, "
    + "SIP/2.0/UDP 10.0.0.97:5064;branch=a;rport"
  on_office_network(() => { expect heard_after(request_via(hops)) == "302 at 5062" })
}

// The parts of a first hop. Any one with `keeps_sending_port` overrules the hop's own port.
table ViaHost   | text: Str           | keeps_sending_port: Bool {
  sender        | "10.0.0.11"         | false
  mapped_sender | "[::FFFF:a00:b]"    | false
  named         | "Desk.example"      | false
  another       | "10.0.0.2"          | true
  another_v6    | "[fd00::11]"        | true
  missing       | ""                  | true
  unclosed      | "[::ffff:10.0.0.11" | true
}

table ViaParameter | text: Str            | keeps_sending_port: Bool {
  rport            | ";rport"             | true
  rport_with_value | " ; RPort = 7"       | true
  lookalike        | ";rports;x=rport"    | false
  quoted           | `;x=",;rport;<"`     | false
  maddr            | ";maddr=10.0.0.2"    | false
  received         | ";received=10.0.0.2" | false
}

table ViaEnd       | text: Str                             | keeps_sending_port: Bool {
  nothing          | ""                                    | false
  later_hop        | " , SIP/2.0/UDP 10.0.0.11:5064;rport" | false
  later_via        | "\r\nv: SIP/2.0/UDP 10.0.0.11:5064"   | false
  later_open_quote | `, SIP/2.0/UDP proxy;x="`             | false
  open_quote       | `;x="a`                               | true
  open_bracket     | ";x=<a, SIP/2.0/UDP proxy"            | true
}

table ViaPort | text: Str    | heard_at: Int {
  absent      | ""           | 5060
  usual       | ":5062"      | 5062
  spaced      | " : 5062"    | 5062
  padded      | ":005062"    | 5062
  lowest      | ":1"         | 1
  highest     | ":65535"     | 65_535
  sending     | ":49152"     | 49_152
  zero        | ":0"         | 49_152
  too_high    | ":70598"     | 49_152
  empty       | ":"          | 49_152
  signed      | ":+5062"     | 49_152
  two_words   | ":5062 5064" | 49_152
}

data FirstVia { host: ViaHost, port: ViaPort, parameters: List<ViaParameter>, end: ViaEnd }

fn FirstVia.check_reply_port(self) {
  parameters = @parameters.map(parameter => parameter.text).join("")
  keeps_sending_port = @host.keeps_sending_port
    or @parameters.any(parameter => parameter.keeps_sending_port)
    or @end.keeps_sending_port
  port = if keeps_sending_port { 49_152 } else { @port.heard_at }
  hops = "SIP/2.0/UDP {@host.text}{@port.text}{parameters};branch=b{@end.text}"
  expect heard_after(request_via(hops)) == "302 at {port}"
}

test "a phone hears one reply, where its first hop says" (first: FirstVia) {
  on_office_network(() => first.check_reply_port())
}

// Most generated hops have some reason to keep the sending port, which could hide another.
test "each part of a first hop has its effect when nothing else overrules it" {
  usual = FirstVia { host: :sender, port: :usual, parameters: [], end: :nothing }
  on_office_network(() => {
    for host in ViaHost.all {
      for port in ViaPort.all { FirstVia { ..usual, host, port }.check_reply_port() }
    }

    for given in ViaParameter.all { FirstVia { ..usual, parameters: [given] }.check_reply_port() }
    for end in ViaEnd.all { FirstVia { ..usual, end }.check_reply_port() }
  })
}
