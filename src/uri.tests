import random

fn are_same(a: Str, b: Str) -> Bool {
  (parse(a) else panic("not a URI: {a}")) == (parse(b) else panic("not a URI: {b}"))
}

test are_same {
  "sip:ann@desk.example", "SIP:%61nn@DESK.Example"          => true
  "sip:ann@desk;a=1;b", "sip:ann@desk;B;A=%31"              => true
  "sip:ann@10.0.0.1", "sip:ann@10.0.0.1:5060;transport=UDP" => true
  "sips:ann@10.0.0.1", "sips:ann@10.0.0.1:5061"             => true
  "sip:ann@[fd00::1]", "sip:ann@[FD00:0::01]"               => true
  "sip:ann@10.0.0.1", "sip:Ann@10.0.0.1"                    => false
  "sip:ann@10.0.0.1", "sips:ann@10.0.0.1"                   => false
  "sip:ann@10.0.0.1", "sip:10.0.0.1"                        => false
  "sip:ann@10.0.0.1", "sip:ann@10.0.0.1:5061"               => false
  "sip:ann@10.0.0.1", "sip:ann@10.0.0.1;transport=tcp"      => false
  "sip:ann@10.0.0.1;transport=tls", "sip:ann@10.0.0.1:5060;transport=tls" => false
  "sip:ann@desk", "sip:ann@desk:5060"                       => false
  "sip:mail@pbx;target=ann", "sip:mail@pbx;target=bob"      => false
  "sip:ann@desk", "sip:ann@desk?Priority=urgent"            => false
  "sip:a@h?Subject=a", "sip:a@h?Subject=%61"                => true
  "sip:a@h?Subject=a&Priority=b", "sip:a@h?priority=b&subject=a" => true
  "sip:a@h?Subject=a", "sip:a@h?Subject=A"                  => false
  "sip:a@h?a=b&c=d", "sip:a@h?a=b%26c=d"                    => false
  "sip:a@h?Route=a&Route=b", "sip:a@h?Route=b&Route=a"      => false
  "sip:a@h", "sip:a@h?"                                     => true
  "sips:a@10.0.0.1", "sips:a@10.0.0.1;transport=tcp"        => true
  "sips:a@10.0.0.1", "sips:a@10.0.0.1;transport=tls"        => true
  "sips:a@10.0.0.1", "sips:a@10.0.0.1;transport=udp"        => false
  "sip:a@h;lr?Subject", "sip:a@h;lr=?Subject="              => true
  "sip:a;ext=1:2@h", "sip:a;%65xt=%31:%32@h"                => true
  "sip:a=b:c;d@h", "sip:a%3Db:c%3Bd@h"                      => true
  "sips:a@h", "sips:a@h;transport=tcp"                      => false
}

// Where a URI leads, however it's spelled. Each field picks one of four things that really differ.
pub data Place {
  is_secure: Bool,
  user: Pick,
  host: Pick,
  port: Pick,
  transport: Pick,
  parameters: Pick,
  headers: Pick,
}

type Pick = Int where 0 <= it <= 3
type Spellings = List<Text>

const users: List<Text> = ["", "ann@", "Ann@", "ann:pin@"]

const hosts: List<Spellings> = [
  ["desk.example"],
  ["10.0.0.1", "[::ffff:10.0.0.1]", "[::FFFF:a00:1]"],
  ["10.0.0.2"],
  ["[fd00::1]", "[fd00:0:0:0:0:0:0:1]", "[fd00:0::0001]"],
]

const extra_parameters: List<List<Text>> = [[], ["lr"], ["lr", "line=1"], ["lr", "line=2"]]

const extra_headers: List<List<(Text, Text)>> = [
  [],
  [("subject", "a")],
  [("subject", "A")],
  [("subject", "a"), ("priority", "urgent")],
]

// Writes a place in any of the ways that NOTES.md says make no difference.
pub data Speller { rng: random.Rng }

fn Speller.one_of(edit self, spellings: [Text]) -> Text { spellings[@rng.below(spellings.size)] }

fn Speller.in_any_case(edit self, text: Str) -> Text {
  text.bytes.map(c => if @rng.below(2) == 0 { c.upper_ascii() } else { c }).utf8_lossy()
}

fn Speller.with_escapes(edit self, text: Str) -> Text {
  text.bytes
    .map(c => {
      is_escaped = (c.is_letter() or c.is_digit()) and @rng.below(3) == 0
      if is_escaped { @in_any_case("%{Int(c).hex(2)}") } else { "{Char(c)}" }
    })
    .join("")
}

fn Speller.loosely(edit self, text: Str) -> Text {
  cased = @in_any_case(text)
  @with_escapes(cased)
}

// An IP address's pick 0 is its default, which may be left out. A name has no default.
fn ports_of(place: Place) -> Spellings {
  (usual, other) = if place.is_secure or place.transport == 2 { (5061, 5060) } else { (5060, 5061) }
  if place.host == 0 { return [["", ":5060", ":5061", ":5070"][place.port]] }
  match place.port {
    0 => ["", ":{usual}", ":0{usual}"]
    1 => [":{other}"]
    else => [":507{place.port}"]
  }
}

fn transports_of(place: Place) -> Spellings {
  if place.host == 0 { return [["", "tcp", "tls", "udp"][place.transport]] }
  if place.transport == 0 {
    return if place.is_secure { ["", "tcp", "tls"] } else { ["", "udp"] }
  }

  others = if place.is_secure { ["udp", "ws", "sctp"] } else { ["tcp", "tls", "sctp"] }
  [others[place.transport - 1]]
}

pub fn Speller.spell(edit self, place: Place) -> Text {
  var text = @in_any_case(if place.is_secure { "sips:" } else { "sip:" })
  text += @with_escapes(users[place.user])
  host = @one_of(hosts[place.host])
  text += @in_any_case(host)
  text += @one_of(ports_of(place))

  var parameters = copy extra_parameters[place.parameters]
  transport = @one_of(transports_of(place))
  if not transport.is_empty() { parameters.push("transport={transport}") }
  @rng.shuffle(edit parameters)
  for parameter in parameters { text += ";{@loosely(parameter)}" }

  var headers = copy extra_headers[place.headers]
  @rng.shuffle(edit headers)
  for at, (name, value) in headers {
    text += "{if at == 0 { "?" } else { "&" }}{@loosely(name)}={@with_escapes(value)}"
  }

  text
}

const place_count = 2 * 4 * 4 * 4 * 4 * 4 * 4

fn place_number(number: Size) -> Place {
  picks = List.filled_by(6, at => Pick(number / 4.pow(at) % 4))
  Place {
    is_secure: number >= place_count / 2,
    user: picks[0],
    host: picks[1],
    port: picks[2],
    transport: picks[3],
    parameters: picks[4],
    headers: picks[5],
  }
}

test "all the spellings of one place are the same address" (place: Place, seed: Int) {
  var speller = Speller { rng: random.new(seed) }
  first = speller.spell(place)
  for _ in 0..8 { expect are_same(first, speller.spell(place)) }
}

// If two were, somebody's phone would be dropped as a repeat.
test "no two places are the same address" {
  var speller = Speller { rng: random.new(1) }, seen = Map<Uri, Text>()
  for number in 0..place_count {
    text = speller.spell(place_number(number))
    expect seen.put(parse(text) else panic("not a URI: {text}"), text) is none
  }
}

// A symbol that separates nothing, as in a password, is only another spelling of its escape.
fn with_one_more_character(user: Str) -> List<Text> {
  var choices: List<Text> = ["a", "A", "%3B", "%3D", "%3A"]
  if not user.has(':') {
    choices += [";", ":"]
    if user.cut_last(';').1 is some(suffix) and not suffix.has('=') { choices.push("=") }
  }

  choices.map(next => user + next)
}

// This adds the escapes and the sips: that `different_users_stay_apart` leaves out.
test "no two users of up to five characters are the same address" {
  scheme = each("sip", "sips")
  var written: List<Text> = [""], seen = Map<Uri, Text>()
  for _ in 0..5 {
    written = written.flat_map(user => with_one_more_character(user))
    for user in written {
      uri = parse("{scheme}:{user}@pbx") else panic("not a user: {user}")
      expect seen.get_or_insert(uri, user) == user
    }
  }
}

fn name_in(text: Str) -> Text? { (try parse(text)).name().utf8_lossy() }

test name_in {
  "sip:ann@office"             => "ann"
  "sip:ann:secret@office:5060" => "ann"
  "sip:101;phone-context=office@office;user=phone" => "101"
  "sip:front%20desk@office"    => "front desk"
  "sip:*9#@office"             => "*9#"
  "sip:office"                 => ""
  "sip:ann@"                   => none
  "sip:ann@office:70000"       => none
  "sip:a%zz@office"            => none
  "sip:ann@office?Subject=%zz" => none
  "sip:ann@bob@office"         => none
  "tel:+15550100"              => none
  "ann"                        => none
}

test "a name is read back whole once it's escaped" (start: List<u8>, end: List<u8>) {
  for symbol in ":;=?&@%".bytes {
    name = concat([start, [symbol], end])
    for suffix in ["", ":pin", ";ext=1", ";ext=1:pin"] {
      expect parse("sip:{name.percent_encode()}{suffix}@office")?.name() == name[..]
    }
  }
}

test "escaping any one of a URI's separators makes it another" {
  text = "sip:101;ext=1;isub=2:pin@desk:5070;line=1;lr?Priority=urgent&Subject=a"
  uri = parse(text) else panic("not a URI")
  for at, c in text.bytes {
    if c.is_letter() or c.is_digit() { continue }
    expect parse("{text[..at]}%{Int(c).hex(2)}{text[at + 1..]}") != uri
  }
}
