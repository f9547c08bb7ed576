fn mistake_in(text: Str) -> Mistake? {
  _ = parse(text) catch mistake { return mistake }
  none
}

test mistake_in {
  `sip:pbx`                        => none
  `sip:{dialed}@pbx`               => none
  `sips:a;b={dialed}:{dialed}@pbx` => none
  `sip:%41{dialed}@pbx`            => none
  `sip:m@pbx;box=%7Bdialed%7D`     => none
  `sip:{dialed}`                   => :misplaced_mark
  `sip:pbx;box={dialed}`           => :misplaced_mark
  `sip:{dialed}%40pbx`             => :misplaced_mark
  `sip:m@{dialed}`                 => :misplaced_mark
  `sip:{dialed}@pbx;box={dialed}`  => :misplaced_mark
  `sip:m@pbx?To={dialed}@office`   => :misplaced_mark
  `sip{dialed}:m@pbx`              => :misplaced_mark
  `sip:{Dialed}@pbx`               => :not_an_address
  `sip:{dialed@pbx`                => :not_an_address
  `sip:{{dialed}}@pbx`             => :not_an_address
  `sip:%4{dialed}@pbx`             => :not_an_address
  `sip:%{dialed}{dialed}@pbx`      => :not_an_address
  `sip:{dialed}:@pbx`              => :not_an_address
  `sip:;{dialed}@pbx`              => :not_an_address
  `tel:{dialed}@pbx`               => :not_an_address
}

fn fill(text: Str, name: Str) -> Text { parse(text).filled(name).text }

test fill {
  `SIP:{dialed}@PBX:05060;Lr`, "Ann"       => "SIP:Ann@PBX:05060;Lr"
  `sip:%61{dialed}{dialed}@h`, "b"         => "sip:%61bb@h"
  `sip:%7Bdialed%7D@h`, "ann"              => "sip:%7Bdialed%7D@h"
  `sip:{dialed}@h`, "~o'b (1)!"            => "sip:%7Eo%27b%20%281%29%21@h"
  `sip:{dialed}@h`, "a@evil>\r\nX"         => "sip:a%40evil%3E%0D%0AX@h"
  `sip:{dialed}-{dialed}@h`, `{dialed}%41` => "sip:%7Bdialed%7D%2541-%7Bdialed%7D%2541@h"
}

// A plain version of the escaping, from README.md's words.
fn escaped(name: Str) -> Text {
  name.bytes
    .map(c => {
      is_kept = c.is_letter() or c.is_digit() or "-_.+*".bytes.has(c)
      if is_kept { "{Char(c)}" } else { "%{Int(c).hex(2).upper_ascii()}" }
    })
    .join("")
}

test "every character of a name is kept or escaped" {
  for byte in 0..=255 {
    name = "{Char(u8(byte))}"
    expect fill(`sip:{dialed}@h`, name) == "sip:{escaped(name)}@h"
  }
}

// All the users that can be made of up to `count` of these pieces.
fn users_of(pieces: [Str], count: Int) -> List<Text> {
  var longest: List<Text> = [""], users = List<Text>()
  for _ in 0..count {
    longest = longest.flat_map(user => pieces.map(piece => user + piece))
    users += longest
  }

  users
}

type Name = Text where not it.is_empty()

test "any name can be filled in wherever an x can, and changes only the user" (name: Name) {
  for user in users_of([mark, "4", "%", ";", "=", ":", "?", "/"], 3) {
    text = "sips:{user}@PBX:5070;lr?To=a%40b"
    is_address = parse_address(text.replace(mark, "x")) is not none
    expect (mistake_in(text) is none) == is_address
    if not is_address { continue }

    address = parse(text).filled(name)
    expect address.text == "sips:{user.split_text(mark).join(escaped(name))}@PBX:5070;lr?To=a%40b"
    expect parse_address(address.text) == address
    expect address.uri.host.text == "pbx" and address.uri.port == 5070
  }
}

test "two templates have one key just if they give the same address whatever is dialed" {
  templates = users_of([mark, "%7Bdialed%7D", "x", "%78", "y", ";"], 3)
    .filter(user => not user.starts_with(";"))
    .map(user => parse("sip:{user}@h"))
  keys = templates.map(template => template.key())
  uris =
    templates.map(template => ["x", "y", "xy", "ann", mark].map(name => template.filled(name).uri))
  for i in 0..keys.size {
    for j in 0..i { expect (keys[i] == keys[j]) == (uris[i] == uris[j]) }
  }
}
