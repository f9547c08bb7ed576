// Sample messages and directories that several modules' tests share.
import addr
import json
import zone { LocalTime }
import ./destination { Destination }
import ./directory { Directory }
import ./directory_file { File }

// Ends each line as SIP does, and adds the blank line that follows the headers.
pub fn message(lines: [Str]) -> Text { lines.join("\r\n") + "\r\n\r\n" }

pub const source: addr.Endpoint = addr.Endpoint { address: :v4(0x7f00_0001), port: 5070 }
pub const via = "Via: SIP/2.0/UDP 127.0.0.1:5070;branch=z9hG4bK1"

pub fn sample_request(method: Str, dialed: Str) -> Text {
  message([
    "{method} {dialed} SIP/2.0",
    via,
    "Max-Forwards: 70",
    "From: <sip:caller@office>;tag=1",
    "To: <sip:called@office>",
    "Call-ID: call-1",
    "CSeq: 7 {method}",
    "Content-Length: 0",
  ])
}

pub fn to_tag(reply: Str) -> Text {
  to = reply.lines().first_where(line => line.starts_with("To: ")) else panic("there's no To")
  to.cut_last('=').1 else panic("there's no tag")
}

pub const sample_file: [u8] = embed "../office.json"

// The sample directory, with more fields in `sales`, or more names at the top.
pub fn sample_with(sales: Str = "", names: Str = "") -> Text {
  inserted_after(inserted_after(sample_file.utf8_lossy(), `"sales": {`, sales), `"names": {`, names)
}

const marked_voicemail = `"voicemail": {"ring": ["sip:{dialed}@10.0.0.3"]}`

// Gives the sample directory one voicemail entry for everyone, which Bob falls back on too.
pub fn with_mailboxes(sample: Str, voicemail: Str = marked_voicemail) -> Text {
  inserted_after(sample, `"bob": {`, `"backup": ["voicemail"]`)
    .replace(`"voicemail": {"ring": ["sip:mailbox@10.0.0.3"]}`, voicemail)
}

// Adds a field such as `own_hosts` or `reply_limits` to a file. The value is in JSON.
pub fn with_setting(file: Str, name: Str, value: Str) -> Text {
  file.replace(`"names"`, "\"{name}\": {value}, \"names\"")
}

pub fn inserted_after(file: Str, start: Str, members: Str) -> Text {
  if members.is_empty() { file } else { file.replace(start, "{start}{members}, ") }
}

// Each address in a reply, with its q-value, as in "sip:ann@10.0.0.11 1.000".
pub fn contacts_in(reply: Str) -> List<Text> {
  reply.lines().filter_map(line => (try line.strip_prefix("Contact: <")).replace(">;q=", " "))
}

// The contacts to expect if these addresses are ranked one after another.
pub fn in_order(addresses: List<Text>) -> List<Text> {
  List.filled_by(addresses.size, at => "{addresses[at]} {(F64(1000 - at) / 1000.0).to_fixed(3)}")
}

// Shortens contacts to their users and q-values, as in "ann 1.000, mobile 0.999".
pub fn in_brief(contacts: [Text]) -> Text {
  users = contacts.map(contact => {
    (address, q) = contact.cut(' ')
    user = address.trim_prefix("sip:").cut('@').0.replace("+447700900123", "mobile")
    "{user} {q else panic("there's no q-value")}"
  })

  users.join(", ")
}

// `names` is what goes between the braces of the file's "names". They can use the hours "days".
pub fn file_with(names: Str) -> Text {
  hours = `"time_zone": "America/New_York", "hours": {"days": {"open": ["mon-fri 09:00-17:00"]}}`
  "\{{hours}, \"names\": \{{names}}}"
}

// A file whose only name, `all`, rings these addresses.
pub fn file_ringing(addresses: List<Text>) -> Text {
  file_with("\"all\": \{\"ring\": {json.encode(addresses)}}")
}

pub const bobs_desk = "sip:bob@10.0.0.12"

pub fn with_bob_at(address: Str) -> Text { sample_with().replace(bobs_desk, address) }

pub const own_hosts = `["10.0.0.1", "office.example:5061"]`

// For a server at 10.0.0.1:5060.
pub const loop_through_server: Text = file_with(`
  "a": {"forward": ["sip:b@10.0.0.1"]},
  "b": {"forward": ["sip:a@10.0.0.1"]}
  `)

pub const loop_problem = `in a, "sip:b@10.0.0.1" points at this server, so list the person by name`

const listening_at: Destination = Destination("127.0.0.1", 8090)

pub fn directory_of(file: Str) -> Directory {
  directory_file.to_directory(json.decode_strict<File>(file), listening_at)
}

pub fn local_time(text: Str) -> LocalTime {
  (zone.parse("%Y-%m-%d %H:%M:%S", text) else panic("not a date and a time")).local_time()
}
