import random
import time
import ./request as requests
import ./samples {
  contacts_in, directory_of, file_with, in_brief, message, sample_request, source, to_tag,
}

const monday_noon = "2027-01-04T12:00:00Z"
pub const monday_night = "2027-01-04T20:00:00Z"

// The tests in tests/ dial through these too, when they need no network.
pub fn reply_from(
  office: Directory,
  name: Str,
  now: Str = monday_noon,
  call_id: Str = "c0",
) -> Text {
  request = requests.parse(sample_request("INVITE", "sip:{name}@office").replace("call-1", call_id))
    else panic("it wasn't read")
  moment = time.parse(now) else panic("not a time")
  (answer(office, request, source, moment) else panic("there's no reply")).encode().utf8_lossy()
}

pub fn offered_by(office: Directory, name: Str, now: Str = monday_noon) -> List<Text> {
  contacts_in(reply_from(office, name, now))
}

pub fn dial(office: Directory, name: Str, now: Str = monday_noon, call_id: Str = "c0") -> Text {
  in_brief(contacts_in(reply_from(office, name, now, call_id)))
}

const three_people: Text =
  file_with(`"Ann": {"ring": ["sip:ann@desk"]}, "josé": {"ring": ["sip:jose@desk"]}, "bob": {}`)

fn status_for(datagram: [u8]) -> Status? {
  answer(directory_of(three_people), try requests.parse(datagram), source, Moment.epoch())?.status
}

fn status_of(method: Str, target: Str) -> Status? { status_for(sample_request(method, target)) }

test status_of {
  "INVITE", "sip:ann@office"                   => :moved
  "INVITE", "SIP:ANN@10.0.0.1:5060;user=phone" => :moved
  "INVITE", "sip:JOS%C3%89@office"             => :moved
  "INVITE", "sip:bob@office"                   => :unavailable
  "INVITE", "sip:zoe@office"                   => :not_found
  "INVITE", "sip:%ff@office"                   => :not_found
  "INVITE", "sip:office"                       => :not_found
  "INVITE", "sip:ann@"                         => :bad_request
  "INVITE", "sips:ann@office"                  => :unsupported_scheme
  "INVITE", "tel:5550100"                      => :unsupported_scheme
  "OPTIONS", "sip:office"                      => :ok
  "OPTIONS", "sip:ann@office"                  => :moved
  "OPTIONS", "sip:zoe@office"                  => :not_found
  "OPTIONS", "sip:bob@office"                  => :unavailable
  "MESSAGE", "sip:ann@office"                  => :method_not_allowed
  "SUBSCRIBE", "sip:ann@office"                => :method_not_allowed
  "BYE", "sip:ann@office"                      => :method_not_allowed
  "invite", "sip:ann@office"                   => :method_not_allowed
  "ACK", "sip:ann@office"                      => none
}

// Returns the status for a good OPTIONS request, once `part` has been replaced in it.
fn status_with(part: Str, replacement: Str) -> Status? {
  status_for(sample_request("OPTIONS", "sip:office").replace(part, replacement))
}

test status_with {
  "OPTIONS sip:office SIP/2.0", "OPTIONS sip:office SIP/3.0" => :unsupported_version
  "OPTIONS sip:office SIP/2.0", "OPTIONS sip:office sip/2.0" => :ok
  "OPTIONS sip:office SIP/2.0", "OPTIONS SIP/2.0 sip:office" => :bad_request
  "OPTIONS sip:office SIP/2.0", "ACK sip:a b@office SIP/2.0" => none
  "Call-ID: call-1\r\n", ""                                  => :bad_request
  "Call-ID: call-1", "Call-ID:"                              => :bad_request
  "Max-Forwards: 70", "t: <sip:other@office>"                => :bad_request
  "Max-Forwards: 70", "not a header"                         => :bad_request
  "Max-Forwards: 70", "Require: 100rel"                      => :ok
  "Max-Forwards: 70", "Max-Forwards: 0"                      => :ok
  "7 OPTIONS", "7 INVITE"                                    => :bad_request
  "7 OPTIONS", "seven OPTIONS"                               => :bad_request
  "7 OPTIONS", "4294967295 OPTIONS"                          => :ok
  "7 OPTIONS", "4294967296 OPTIONS"                          => :bad_request
  "Content-Length: 0\r\n", ""                                => :ok
  "Content-Length: 0", "Content-Length: -1"                  => :bad_request
  "Content-Length: 0\r\n\r\n", "l: 4\r\n\r\nv=0\n"           => :ok
  "Content-Length: 0\r\n\r\n", "l: 2\r\n\r\nv=0\n"           => :ok
  "Content-Length: 0\r\n\r\n", "l: 5\r\n\r\nv=0\n"           => :bad_request
  "\r\n\r\n", "\r\n"                                         => :bad_request
}

test "a request with several faults is refused for its version, headers, method and then scheme" {
  register = sample_request("REGISTER", "tel:1")
  no_call_id = register.replace("Call-ID: call-1\r\n", "")
  expect status_for(no_call_id.replace("tel:1 SIP/2.0", "tel:1 SIP/3.0")) == :unsupported_version
  expect status_for(no_call_id) == :bad_request
  expect status_for(register) == :method_not_allowed
  expect status_of("OPTIONS", "tel:1") == :unsupported_scheme
}

test "OPTIONS for a name gets the same list as a call" {
  office = directory_of(
    file_with(`"ann": {"ring": ["sip:a@desk", "sip:b@desk"], "backup": ["sip:c@desk"]}`)
  )
  request = requests.parse(sample_request(each("INVITE", "OPTIONS"), "sip:ann@office"))
    else panic("it wasn't read")
  reply = answer(office, request, source, Moment.epoch()) else panic("there's no reply")
  expect reply.contacts.map(contact => contact.address.text)
    == ["sip:a@desk", "sip:b@desk", "sip:c@desk"]
}

data SentHeader { title: Text, short: Text, value: Text }

// Writes a header in any of the ways that RFC 3261's section 7.3 allows.
fn written(header: SentHeader, edit rng: random.Rng) -> Text {
  spellings = [header.title, header.title.upper_ascii(), header.short, header.short.upper_ascii()]
  line_end = ["\r\n", "\n"][rng.below(2)]
  var line = spellings[rng.below(4)] + [":", ": ", " \t:  ", ":{line_end}\t"][rng.below(4)]
  for at, word in header.value.words().list() {
    if at > 0 {
      line += [" ", " ", "{line_end} ", "{line_end}\t "][rng.below(4)]
    }

    line += word
  }

  line + ["", " "][rng.below(2)] + line_end
}

fn sent(title: Str, short: Str, value: Str) -> SentHeader { SentHeader { title, short, value } }

test "a valid invitation gets its own headers back, however it's written" (
  seed: Int,
  number: u32,
  body: List<u8>,
) {
  var rng = random.new(seed)
  (from, to) = (`"Zoë; \"Z\", Ltd" <sip:zoe@office;lr>;tag=a1`, "Ann B <sip:101@office>")
  via = "SIP/2.0/UDP 127.0.0.1:5070;branch=z9hG4bK{number}, SIP/2.0/UDP b, SIP/2.0/UDP a"
  var headers: List<SentHeader> = [
    sent("Via", "v", via),
    sent("From", "f", from),
    sent("To", "t", to),
    sent("Call-ID", "i", "Call:{number}@[fd00::5]"),
    sent("CSeq", "cseq", "{number} INVITE"),
    sent("Content-Length", "l", "{body.size}"),
    sent("Content-Type", "c", "application/sdp"),
    sent("Contact", "m", "<sip:zoe@127.0.0.1:5070>"),
    sent("Subject", "s", "To: Via: lunch"),
    sent("Supported", "k", ""),
    sent("In-Reply-To", "reply-to", "other-call"),
  ]

  rng.shuffle(edit headers)
  dialed =
    ["sip:ann@office", "SIP:%41nn:pin@[fd00::1]:5060;transport=udp?Subject=a%20b"][rng.below(2)]
  lines = headers.map(header => written(header, edit rng)).join("")
  request = requests.parse(concat(["INVITE {dialed} SIP/2.0\r\n{lines}\r\n", body]))
    else panic("it wasn't read")
  response = answer(directory_of(three_people), request, source, Moment.epoch())
    else panic("there's no reply")
  reply = response.encode().utf8_lossy()
  expect reply == message([
    "SIP/2.0 302 Moved Temporarily",
    "Via: {via}",
    "From: {from}",
    "To: {to};tag={to_tag(reply)}",
    "Call-ID: Call:{number}@[fd00::5]",
    "CSeq: {number} INVITE",
    "Contact: <sip:ann@desk>;q=1.000",
    "Content-Length: 0",
  ])
}

// Overwrites parts of a real request, so that the damage reaches past the first checks.
test "a damaged request can't add a line to its reply" (edits: List<(u8, u8, List<u8>)>) {
  var datagram = sample_request("INVITE", "sip:ann@office").into_bytes()
  for (position, size, replacement) in edits {
    start = min(Int(position), datagram.size)
    end = min(start + size % 8, datagram.size)
    datagram = concat([datagram[..start], replacement, datagram[end..]])
  }

  request = requests.parse(datagram) else return
  reply = answer(directory_of(three_people), request, source, Moment.epoch()) else return
  for header in reply.routing + reply.identity {
    expect not header.value.has('\r') and not header.value.has('\n')
  }
}

test "an invitation is answered whatever is dialed, with 400 if that isn't one word" (
  pieces: List<List<u8>>,
  has_extra_word: Bool,
) {
  dialed = pieces.join(" ").filter(c => c != '\r' and c != '\n')
  start = concat([dialed, " SIP/2.0", if has_extra_word { " x" } else { "" }])
  status = status_for(sample_request("INVITE", "URI").bytes.replace("URI SIP/2.0", start))
  expect status is not none
  if has_extra_word or dialed.words().count() != 1 { expect status == :bad_request }
}
