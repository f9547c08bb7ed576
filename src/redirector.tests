import json
import random
import time
import ./directory { Style }
import ./request as requests
import ./response { Limits }
import ./samples {
  contacts_in, directory_of, file_with, in_brief, inserted_after, message, readme, sample_request,
  sample_with, source, to_tag, with_mailboxes, with_setting,
}

const monday_noon = "2027-01-04T12:00:00Z"
pub const monday_night = "2027-01-04T20:00:00Z"

// The tests in tests/ dial through these too, when they need no network.
pub fn reply_from(
  office: Directory,
  name: Str,
  now: Str = monday_noon,
  call_id: Str = "c0",
) -> Text {
  request = requests.parse(sample_request("INVITE", "sip:{name}@office").replace("call-1", call_id))
    else panic("it wasn't read")
  moment = time.parse(now) else panic("not a time")
  (answer(office, request, source, moment) else panic("there's no reply")).encode().utf8_lossy()
}

pub fn offered_by(office: Directory, name: Str, now: Str = monday_noon) -> List<Text> {
  contacts_in(reply_from(office, name, now))
}

pub fn dial(office: Directory, name: Str, now: Str = monday_noon, call_id: Str = "c0") -> Text {
  in_brief(contacts_in(reply_from(office, name, now, call_id)))
}

const names = `"Ann": {"ring": ["sip:ann@desk"]}, "josé": {"ring": ["sip:jose@desk"]}, "bob": {}`

fn status_for(datagram: [u8]) -> Status? {
  answer(
    directory_of(file_with(names)),
    try requests.parse(datagram),
    source,
    Moment.epoch(),
  )?.status
}

fn status_of(method: Str, target: Str) -> Status? { status_for(sample_request(method, target)) }

test status_of {
  "INVITE", "sip:ann@office"                   => :moved
  "INVITE", "SIP:ANN@10.0.0.1:5060;user=phone" => :moved
  "INVITE", "sip:JOS%C3%89@office"             => :moved
  "INVITE", "sip:bob@office"                   => :unavailable
  "INVITE", "sip:zoe@office"                   => :not_found
  "INVITE", "sip:%ff@office"                   => :not_found
  "INVITE", "sip:office"                       => :not_found
  "INVITE", "sip:ann@"                         => :bad_request
  "INVITE", "sips:ann@office"                  => :unsupported_scheme
  "INVITE", "tel:5550100"                      => :unsupported_scheme
  "OPTIONS", "sip:office"                      => :ok
  "OPTIONS", "sip:ann@office"                  => :moved
  "OPTIONS", "sip:zoe@office"                  => :not_found
  "BYE", "sip:ann@office"                      => :method_not_allowed
  "invite", "sip:ann@office"                   => :method_not_allowed
  "ACK", "sip:ann@office"                      => none
}

test "OPTIONS for a name gets the same list as a call" {
  office = directory_of(
    file_with(`"ann": {"ring": ["sip:a@desk", "sip:b@desk"], "backup": ["sip:c@desk"]}`)
  )
  request = requests.parse(sample_request(each("INVITE", "OPTIONS"), "sip:ann@office"))
    else panic("it wasn't read")
  reply = answer(office, request, source, Moment.epoch()) else panic("there's no reply")
  expect reply.contacts.map(contact => contact.address.text)
    == ["sip:a@desk", "sip:b@desk", "sip:c@desk"]
}

test "the limit counts addresses, and not ranks" {
  (limit, ranking) = each((1, "ann 1.000"), (3, "ann 1.000, bob 1.000, mobile 0.999"))
  file = sample_with(sales: `"style": "together"`)
  limited = with_setting(file, "reply_limits", "\{\"addresses\": {limit}}")
  expect dial(directory_of(limited), "sales") == ranking
}

test "a call to a team ends in the team's mailbox, however it's dialed" {
  datagram = sample_request(each("INVITE", "OPTIONS"), "sip:{each("sales", "%53ALES;x=1")}@office")
  request = requests.parse(datagram) else panic("it wasn't read")
  reply = answer(directory_of(with_mailboxes(sample_with())), request, source, Moment.epoch())
    else panic("there's no reply")
  expect in_brief(contacts_in(reply.encode().utf8_lossy()))
    == "ann 1.000, bob 0.999, mobile 0.998, sales 0.997"
  expect reply.contacts[3].address.text == "sip:sales@10.0.0.3"

  together = directory_of(with_mailboxes(sample_with(sales: `"style": "together"`)))
  expect dial(together, "sales") == "ann 1.000, bob 1.000, mobile 0.999, sales 0.998"
}

test "each name gets its own mailbox, through any teams and forwards" {
  office = directory_of(with_mailboxes(sample_with()))
  expect offered_by(office, "bob") == ["sip:bob@10.0.0.12 1.000", "sip:bob@10.0.0.3 0.999"]
  expect offered_by(office, "cat") == ["sip:bob@10.0.0.12 1.000", "sip:cat@10.0.0.3 0.999"]
  expect offered_by(office, "reception", monday_night) == ["sip:reception@10.0.0.3 1.000"]
  expect offered_by(office, "voicemail") == ["sip:voicemail@10.0.0.3 1.000"]
  expect reply_from(office, "dev").starts_with("SIP/2.0 480 ")
  expect reply_from(office, "nobody").starts_with("SIP/2.0 404 ")
}

// The `voicemail` entry that README.md tells an office to copy.
fn readme_voicemail() -> Text {
  text = readme.utf8_lossy()
  text.lines().first_where(line => line.starts_with(`    "voicemail": `))
    else panic("there's no example")
}

test "the voicemail in README.md answers after a team's human backup" {
  file = sample_with(names: `"boss": {"ring": ["sip:boss@10.0.0.20"]}`)
    .replace(`"backup": ["voicemail"]`, `"backup": ["boss", "voicemail"]`)
  office = directory_of(with_mailboxes(file, readme_voicemail()))
  expect offered_by(office, "sales") == [
    "sip:ann@10.0.0.11 1.000",
    "sip:bob@10.0.0.12 0.999",
    "sip:+447700900123@10.0.0.2 0.998",
    "sip:boss@10.0.0.20 0.997",
    "sip:sales@10.0.0.3 0.996",
  ]
  expect offered_by(office, "bob") == ["sip:bob@10.0.0.12 1.000", "sip:bob@10.0.0.3 0.999"]
  expect offered_by(office, "reception", monday_night) == ["sip:reception@10.0.0.3 1.000"]

  // This is the limit that README.md gives.
  with_home = inserted_after(file, `"boss": {`, `"backup": ["sip:home@h"]`)
  expect dial(directory_of(with_mailboxes(with_home, readme_voicemail())), "sales")
    .ends_with("boss 0.997, sales 0.996, home 0.995")
}

// What a list can have. None of these people has a backup, which could come after the mailbox.
table Cover | item: Str {
  mailbox   | "voicemail"
  phone     | "sip:mobile@h"
  person    | "boss"
  forwarded | "deputy"
  team      | "managers"
}

const covers = `
  "boss": {"ring": ["sip:boss@h"]},
  "deputy": {"forward": ["sip:home@h"]},
  "managers": {"ring": ["boss", "sip:manager@h"], "style": "together"}
  `

fn list_of(items: [Cover]) -> Text { json.encode(items.map(cover => copy cover.item)) }

test "the voicemail in README.md answers last, whichever backups in a team have it" (
  member_backups: List<List<Cover>>,
  team_backup: List<Cover>,
  style: Style,
) {
  members = List.filled_by(member_backups.size, at => "m{at}")
  var entries = "{covers}, {readme_voicemail()}, \"sales\": \{\"style\": \"{style.name}\", "
    + "\"ring\": {json.encode(members)}, \"backup\": {list_of(team_backup + [:mailbox])}}"
  for at, backup in member_backups {
    entries += ", \"m{at}\": \{\"ring\": [\"sip:m{at}@h\"], \"backup\": {list_of(backup)}}"
  }

  office = Directory { ..directory_of(file_with(entries)), reply_limits: Limits { bytes: 65_507 } }
  offered = offered_by(office, "sales")
  (last, q) = offered[offered.size - 1].cut(' ')
  expect last == "sip:sales@10.0.0.3" and offered.count(one => one.cut(' ').1 == q) == 1
}

test "a name is filled in as its key spells it, with escapes" {
  (key, dialed, user) = each(
    ("Front Desk", "front%20desk", "Front%20Desk"),
    ("Zoë", "ZO%C3%8B", "Zo%C3%AB"),
    ("a@b", "a%40b", "a%40b"),
    ("50%", "50%25", "50%25"),
    (`{dialed}`, "%7bdialed%7d", "%7Bdialed%7D"),
    ("*8+4_1.2-3", "*8+4_1.2-3", "*8+4_1.2-3"),
    (" Zoe\u{308}", "zo%C3%AB", "%20Zoe%CC%88"),
  )
  office =
    directory_of(with_mailboxes(sample_with(names: "\"{key}\": \{\"ring\": [\"voicemail\"]}")))
  expect offered_by(office, dialed) == ["sip:{user}@10.0.0.3 1.000"]
}

test "a name that would be a malformed user or password is escaped" {
  (key, escaped) = each(("//a", "%2F%2Fa"), ("[b]", "%5Bb%5D"))
  office =
    directory_of(sample_with(names: "\"{key}\": " + `{"ring": ["sip:{dialed}:{dialed}@pbx"]}`))
  expect offered_by(office, escaped) == ["sip:{escaped}:{escaped}@pbx 1.000"]
}

test "marks are filled in every list, and the rest of an address is sent as it's written" {
  file = with_mailboxes(sample_with(names: `
    "help": {
      "forward": ["sip:vm-{dialed};box={dialed}@PBX:5070;transport=tcp"],
      "backup": ["sip:%7Bdialed%7D@pbx", "sips:*97{dialed}@pbx"]
    }
    `))
  office = directory_of(
    file.replace(`"after_hours": ["voicemail"]`, `"after_hours": ["sip:night-{dialed}@pbx"]`)
  )
  expect offered_by(office, "help") == [
    "sip:vm-help;box=help@PBX:5070;transport=tcp 1.000",
    "sip:%7Bdialed%7D@pbx 0.999",
    "sips:*97help@pbx 0.998",
  ]
  expect offered_by(office, "reception", monday_night) == ["sip:night-reception@pbx 1.000"]
}

test "the limit on bytes counts an address as it's sent" {
  name = each("s", "sales-and-marketing")
  file = with_mailboxes(sample_with(names: `
    "s": {"ring": ["sales"]}, "sales-and-marketing": {"ring": ["sales"]}
    `))
  size = reply_from(directory_of(file), name).size
  (limit, last) = each((size, ", {name} 0.997"), (size - 1, ""))
  limited = with_setting(file, "reply_limits", "\{\"bytes\": {limit}}")
  expect dial(directory_of(limited), name) == "ann 1.000, bob 0.999, mobile 0.998{last}"
}

data SentHeader { title: Text, short: Text, value: Text }

// Writes a header in any of the ways that RFC 3261's section 7.3 allows.
fn written(header: SentHeader, edit rng: random.Rng) -> Text {
  spellings = [header.title, header.title.upper_ascii(), header.short, header.short.upper_ascii()]
  line_end = ["\r\n", "\n"][rng.below(2)]
  var line = spellings[rng.below(4)] + [":", ": ", " \t:  ", ":{line_end}\t"][rng.below(4)]
  for at, word in header.value.words().list() {
    if at > 0 {
      line += [" ", " ", "{line_end} ", "{line_end}\t "][rng.below(4)]
    }

    line += word
  }

  line + ["", " "][rng.below(2)] + line_end
}

fn sent(title: Str, short: Str, value: Str) -> SentHeader { SentHeader { title, short, value } }

test "a valid invitation gets its own headers back, however it's written" (
  seed: Int,
  number: u32,
  body: List<u8>,
) {
  var rng = random.new(seed)
  (from, to) = (`"Zoë; \"Z\", Ltd" <sip:zoe@office;lr>;tag=a1`, "Ann B <sip:101@office>")
  via = "SIP/2.0/UDP 127.0.0.1:5070;branch=z9hG4bK{number}, SIP/2.0/UDP b, SIP/2.0/UDP a"
  var headers: List<SentHeader> = [
    sent("Via", "v", via),
    sent("From", "f", from),
    sent("To", "t", to),
    sent("Call-ID", "i", "Call:{number}@[fd00::5]"),
    sent("CSeq", "cseq", "{number} INVITE"),
    sent("Content-Length", "l", "{body.size}"),
    sent("Content-Type", "c", "application/sdp"),
    sent("Contact", "m", "<sip:zoe@127.0.0.1:5070>"),
    sent("Subject", "s", "To: Via: lunch"),
    sent("Supported", "k", ""),
    sent("In-Reply-To", "reply-to", "other-call"),
  ]

  rng.shuffle(edit headers)
  dialed =
    ["sip:ann@office", "SIP:%41nn:pin@[fd00::1]:5060;transport=udp?Subject=a%20b"][rng.below(2)]
  lines = headers.map(header => written(header, edit rng)).join("")
  request = requests.parse(concat(["INVITE {dialed} SIP/2.0\r\n{lines}\r\n", body]))
    else panic("it wasn't read")
  response = answer(directory_of(file_with(names)), request, source, Moment.epoch())
    else panic("there's no reply")
  reply = response.encode().utf8_lossy()
  expect reply == message([
    "SIP/2.0 302 Moved Temporarily",
    "Via: {via}",
    "From: {from}",
    "To: {to};tag={to_tag(reply)}",
    "Call-ID: Call:{number}@[fd00::5]",
    "CSeq: {number} INVITE",
    "Contact: <sip:ann@desk>;q=1.000",
    "Content-Length: 0",
  ])
}

// Overwrites parts of a real request, so that the damage reaches past the first checks.
test "a damaged request can't add a line to its reply" (edits: List<(u8, u8, List<u8>)>) {
  var datagram = sample_request("INVITE", "sip:ann@office").into_bytes()
  for (position, size, replacement) in edits {
    start = min(Int(position), datagram.size)
    end = min(start + size % 8, datagram.size)
    datagram = concat([datagram[..start], replacement, datagram[end..]])
  }

  request = requests.parse(datagram) else return
  reply = answer(directory_of(file_with(names)), request, source, Moment.epoch()) else return
  for header in reply.routing + reply.identity {
    expect not header.value.has('\r') and not header.value.has('\n')
  }
}

test "an invitation is answered whatever is dialed, with 400 if that isn't one word" (
  pieces: List<List<u8>>,
  has_extra_word: Bool,
) {
  dialed = pieces.join(" ").filter(c => c != '\r' and c != '\n')
  start = concat([dialed, " SIP/2.0", if has_extra_word { " x" } else { "" }])
  status = status_for(sample_request("INVITE", "URI").bytes.replace("URI SIP/2.0", start))
  expect status is not none
  if has_extra_word or dialed.words().count() != 1 { expect status == :bad_request }
}

// Returns the status for a good OPTIONS request, once `part` has been replaced in it.
fn status_with(part: Str, replacement: Str) -> Status? {
  status_for(sample_request("OPTIONS", "sip:office").replace(part, replacement))
}

test status_with {
  "OPTIONS sip:office SIP/2.0", "OPTIONS sip:office SIP/3.0" => :unsupported_version
  "OPTIONS sip:office SIP/2.0", "OPTIONS sip:office sip/2.0" => :ok
  "OPTIONS sip:office SIP/2.0", "OPTIONS SIP/2.0 sip:office" => :bad_request
  "OPTIONS sip:office SIP/2.0", "ACK sip:a b@office SIP/2.0" => none
  "Call-ID: call-1\r\n", ""                                  => :bad_request
  "Call-ID: call-1", "Call-ID:"                              => :bad_request
  "Max-Forwards: 70", "t: <sip:other@office>"                => :bad_request
  "Max-Forwards: 70", "not a header"                         => :bad_request
  "Max-Forwards: 70", "Require: 100rel"                      => :ok
  "Max-Forwards: 70", "Max-Forwards: 0"                      => :ok
  "7 OPTIONS", "7 INVITE"                                    => :bad_request
  "7 OPTIONS", "seven OPTIONS"                               => :bad_request
  "7 OPTIONS", "4294967295 OPTIONS"                          => :ok
  "7 OPTIONS", "4294967296 OPTIONS"                          => :bad_request
  "Content-Length: 0\r\n", ""                                => :ok
  "Content-Length: 0", "Content-Length: -1"                  => :bad_request
  "Content-Length: 0\r\n\r\n", "l: 4\r\n\r\nv=0\n"           => :ok
  "Content-Length: 0\r\n\r\n", "l: 2\r\n\r\nv=0\n"           => :ok
  "Content-Length: 0\r\n\r\n", "l: 5\r\n\r\nv=0\n"           => :bad_request
  "\r\n\r\n", "\r\n"                                         => :bad_request
}
