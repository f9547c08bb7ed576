import addr
import random
import ./uri { Place, Speller }

test "an address keeps its spelling, and can't break out of its header" {
  expect parse_address("SIP:Ann@Desk:5060")?.text == "SIP:Ann@Desk:5060"
  expect parse_address("sip:a{each(">", "<", " ", "\"", "\r", "\n", "é")}b@desk") is none
}

// All that one slip of a finger can make of a text, with a key that's missed, added or wrong.
fn slips_in(text: Str, keys: Str) -> List<Text> {
  var slips = List<Text>()
  for at in 0..=text.size {
    for end in at..=min(at + 1, text.size) {
      slips.push(text[..at] + text[end..])
      for key in keys.chars { slips.push("{text[..at]}{key}{text[end..]}") }
    }
  }

  slips
}

// RFC 3261's hostname (section 25.1), with the underscores and single words that offices use too.
fn is_host_name(host: Str) -> Bool {
  labels = host.split('.').list()
  host.bytes.all(c => c.is_letter() or c.is_digit() or c is '.' | '-' | '_')
    and labels.all(label => not label.is_empty())
    and (labels.size == 1 or labels[labels.size - 1][0].is_letter())
}

test "a mistyped host is accepted just if it's still an IP address or a name" {
  meant = each("10.0.0.11", "192.168.100.254", "desk-1.example.com", "front_desk", "3cx")
  for host in slips_in(meant, "09lO.-_,!~*'()%/&=+$[] ") {
    is_host = addr.parse(host) is not none or is_host_name(host.trim_suffix("."))
    for address in [
      "sip:{host}",
      "sips:ann@{host}:5070;lr?Subject=a",
      "sip:h;maddr={host.percent_encode()}",
    ] {
      expect parse_address(address)?.text == if is_host { address } else { none }
    }
  }
}

test "an address is accepted however it's spelled, but not with a stray separator" (
  place: Place,
  seed: Int,
) {
  var speller = Speller { rng: random.new(seed) }
  text = speller.spell(place)
  expect parse_address(text)?.text == text

  user_start = text.find_or_end(':') + 1
  host_start = text.find('@').map(at => at + 1) else user_start
  expect parse_address("{text[..user_start]}@{text[host_start..]}") is none
  for at in host_start..=text.size {
    expect parse_address("{text[..at]},{text[at..]}") is none
    if text.get(at) == ';' or at == text.find_or_end('?') {
      expect parse_address("{text[..at]};{text[at..]}") is none
    }
  }
}

// A plain version of README.md's rules for an address, which reads one character at a time.
table Part        | also_allowed: Str | may_be_empty: Bool {
  user            | "&=+$,;?/"        | false
  password        | "&=+$,"           | false
  host            | "[]:"             | false
  parameter       | "[]/:&+$"         | false
  parameter_value | "[]/:&+$"         | true
  header          | "[]/?:+$"         | false
  header_value    | "[]/?:+$"         | true
}

table part_after(current: Part, separator: u8) -> Part? {
  :user                                   | ':' => :password
  :user or :password                      | '@' => :host
  :host or :parameter or :parameter_value | ';' => :parameter
  :host or :parameter or :parameter_value | '?' => :header
  :parameter                              | '=' => :parameter_value
  :header                                 | '=' => :header_value
  :header or :header_value                | '&' => :header
  _                                       | _   => none
}

fn Part.allows(self, text: Str) -> Bool {
  if text.is_empty() { return @may_be_empty }
  symbols = "-_.!~*'()%" + @also_allowed
  text.bytes.all(c => c.is_letter() or c.is_digit() or symbols.bytes.has(c))
    and text.bytes.percent_decode() is not none
    and match self {
      :user => not text.starts_with(";") and not text.starts_with("//")
      :host => addr.split_host_port(text) is some((host, port)) and is_host(host) and port != 0
      else => true
    }
}

fn follows_rules(after_scheme: Str) -> Bool {
  var current: Part = if after_scheme.has('@') { :user } else { :host }, start = 0
  for at, c in after_scheme.bytes {
    next = part_after(current, c) else continue
    if not current.allows(after_scheme[start..at]) { return false }
    current = next
    start = at + 1
  }

  current.allows(after_scheme[start..])
}

fn expect_judged_by_rules(after_scheme: Str) {
  text = "sip:{after_scheme}"
  expect parse_address(text)?.text == if follows_rules(after_scheme) { text } else { none }
}

test "an address with a slip in any part is accepted just if it still follows the rules" {
  meant = each("/a;b=%41:p@h:10;lr;x=1?s=a&t", "[fd00::1]:65535;x=1?s=a", "a@10.0.0.1")
  expect follows_rules(meant)
  keys = List.filled_by(256, code => "{Char(u8(code))}").join("")
  for slip in slips_in(meant, keys) { expect_judged_by_rules(slip) }
}

test "an address of up to five pieces is accepted just if it follows the rules" {
  pieces: List<Text> = ["h", "0", "@h", ":", ";", "=", "?", "&", "/"]
  var written: List<Text> = [""]
  for _ in 0..5 {
    written = written.flat_map(text => pieces.map(piece => text + piece))
    for text in written { expect_judged_by_rules(text) }
  }
}

fn is_address(text: Str) -> Bool { parse_address(text) is not none }

test is_address {
  "sip:h;maddr=%5Bfd00%3A%3A1%5D" => true
  "sip:h;maddrs;x=maddr?maddr"    => true
  "sip:a;maddr@h"                 => true
  "sip:h;maddr="                  => false
  "sip:h;maddr=fd00::1"           => false
  "sip:h;maddr=[fd00::1]:5060"    => false
  "sip:h;maddr=[10.0.0.2]"        => false
  "sip:h;maddr=pbx:"              => false
  "sip:h;maddr=pbx%3A5060"        => false
  "sip:h;maddr=%2570bx"           => false
  "sip:h;maddr=%FF"               => false
  "sip:h;maddr=pbx;%4Daddr=x..y"  => false
}
