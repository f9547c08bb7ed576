// Which addresses point at this server, by their host or a `maddr`, and so are refused.
import json
import net
import tasks
import server/scenarios
import ../directory_file { problem_in }
import ../main { before_startup, call, refusal_of, with_directory }
import ../samples {
  bobs_desk, contacts_in, file_ringing, file_with, in_order, inserted_after, loop_problem,
  loop_through_server, own_hosts, sample_request, sample_with, with_bob_at, with_mailboxes,
  with_setting,
}

with scenarios

test "the server doesn't start with a directory that forwards by its own address" {
  before_startup(() => {
    expect refusal_of(loop_through_server)?.contains(loop_problem) == true
  })
}

// The parts of a directory with one address, for a server at 10.0.0.1.
table ListedHost | text: Str           | is_own: Bool {
  own            | "10.0.0.1"          | true
  mapped         | "[::ffff:10.0.0.1]" | true
  mapped_in_hex  | "[0::FFFF:a00:1]"   | true
  longer         | "10.0.0.11"         | false
  named          | "office.example"    | false
}

table ListedPort | text: Str | number: Int? {
  absent         | ""        | none
  usual          | ":5060"   | 5060
  padded         | ":05060"  | 5060
  secure         | ":5061"   | 5061
}

table ListedUri | text: Str                                       | default_port: Int {
  bare          | "sip:HOST"                                      | 5060
  full          | "SIP:b;ext=1:pin@HOST;maddr=10.0.0.2;transport=tcp?Subject=a" | 5060
  lookalike     | "sip:10.0.0.1;transport=tls@HOST?transport=tls" | 5060
  no_maddr      | "sip:b;maddr=10.0.0.1@HOST;maddrs=10.0.0.1?maddr=10.0.0.1" | 5060
  secure        | "sips:b@HOST"                                   | 5061
  secure_by_tcp | "sips:b@HOST;transport=tcp"                     | 5061
  by_tls        | "sip:b@HOST;Transport=TL%53"                    | 5061
}

table Listing     | text: Str {
  ring            | `"ring": ["URI"]`
  ring_while_away | `"away": true, "ring": ["URI"]`
  forward         | `"forward": ["a", "URI"]`
  backup          | `"backup": ["sip:desk", "URI"]`
  after_hours     | `"hours": "days", "after_hours": ["URI"]`
}

data ListedMaddr { host: ListedHost, is_upper_case: Bool, is_escaped: Bool }

fn ListedMaddr.parameter(self) -> Text { ";{@spell("maddr")}={@spell(@host.text)}" }

fn ListedMaddr.spell(self, text: Str) -> Text {
  cased = if @is_upper_case { text.upper_ascii() } else { text.lower_ascii() }
  if @is_escaped { cased.bytes.map(c => "%{Int(c).hex(2)}").join("") } else { cased }
}

test "a directory is refused just if an address has the server's port, and its host or maddr" (
  host: ListedHost,
  first_maddr: ListedMaddr?,
  second_maddr: ListedMaddr?,
  port: ListedPort,
  form: ListedUri,
  listing: Listing,
  is_on_usual_port: Bool,
) {
  maddrs = [first_maddr, second_maddr].filter_map(maddr => maddr)
  parameters = maddrs.map(maddr => maddr.parameter()).join("")
  address = form.text.replace("HOST", host.text + port.text + parameters)
  file = file_with("\"z\": \{}, \"a\": \{{listing.text.replace("URI", address)}}")
  own_port = if is_on_usual_port { 5060 } else { 5061 }
  points_here = (host.is_own or maddrs.any(maddr => maddr.host.is_own))
    and (port.number else form.default_port) == own_port
  before_startup(() => {
    refusal = refusal_of(file, listen: "10.0.0.1:{own_port}")
    expect refusal?.contains("points at this server") == if points_here { true } else { none }
  })
}

test "the spelling of --listen doesn't matter either" {
  (listen, address) = each(
    ("[0:0::01]:5060", "sip:b@[::1]"),
    ("[::ffff:10.0.0.1]:5060", "sip:b@10.0.0.1"),
    ("localhost:5060", "sip:b@LocalHost"),
    (":5060", "sip:b@0.0.0.0"),
  )
  before_startup(() => {
    expect refusal_of(file_ringing([address]), listen)?.contains("points at this server") == true
  })
}

test "a host's name points at the server once it's listed, and --listen always does" {
  (entry, needs_listing) = each(
    (`{"backup": ["sip:bob@OFFICE.example:5060;user=phone"]}`, true),
    (`{"hours": "days", "after_hours": ["sip:office.example"]}`, true),
    (`{"away": true, "ring": ["sip:bob@[::ffff:10.0.0.1]"]}`, false),
  )
  file = file_with("\"a\": {entry}")
  before_startup(() => {
    expect refusal_of(with_setting(file, "own_hosts", `["office.example"]`))
        ?.contains("points at this server")
      == true
    expect (refusal_of(file) is none) == needs_listing
  })
}

fn is_refused_with(own_host: Str, address: Str) -> Bool {
  file = file_ringing([address])
  expect problem_in(file) == "nothing"
  hosts: List<Text> = ["first.example", own_host, "last.example"]
  problem = problem_in(with_setting(file, "own_hosts", json.encode(hosts)))
  expect problem == "nothing" or problem.contains("points at this server")
  problem != "nothing"
}

test is_refused_with {
  "Office.Example", "sip:a@office.example"                    => true
  "office.example:5060", "sip:a@office.example;transport=tcp" => true
  "office.example", "sips:a@office.example:5060"              => true
  "office.example", "sips:a@office.example"                   => false
  "office.example", "sip:a@office.example;transport=tls"      => false
  "office.example:5061", "sips:a@office.example"              => true
  "office.example:5061", "sip:a@office.example;transport=TLS" => true
  "office.example", "sip:a@desk.office.example"               => false
  "office.example", "sip:a@office.example."                   => false
  "office.example.", "sip:a@office.example."                  => true
  "10.0.0.1:5070", "sip:a@[::ffff:10.0.0.1]:5070"             => true
  "10.0.0.1:5070", "sip:a@10.0.0.1"                           => false
  "[::ffff:a00:1]:65535", "sip:a@10.0.0.1:65535"              => true
  "[FD00:0::1]", "sip:a@[fd00::01]"                           => true
}

test "each of own_hosts has to be a host with an optional port" {
  item = each(
    "",
    "sip:office.example",
    "office.example:0",
    "10.0.0,1",
    "office.example:",
    "office.example:65536",
    "office.example;lr",
    "a@office.example",
    " office.example",
    "fd00::1",
  )
  problem = problem_in(with_setting(file_with(""), "own_hosts", "[\"{item}\"]"))
  expect problem.starts_with("in own_hosts, ") and problem.contains(item)
}

test "an address's host comes after its @, even if that seems to be in a header" {
  file = with_bob_at("sip:pbx?to=a@b")
  with_directory(with_setting(file, "own_hosts", `["pbx"]`), () => {
    expect contacts_in(call("bob")) == ["sip:pbx?to=a@b 1.000"]
  })

  expect problem_in(with_setting(file, "own_hosts", `["b"]`)).contains("points at this server")
}

test "other ports of the server's own hosts are offered" {
  phones: List<Text> = [
    "sip:mailbox@10.0.0.1:5080", "sip:bob@office.example:5070", "sips:bob@10.0.0.1",
  ]
  file = with_setting(file_ringing(phones), "own_hosts", `["office.example"]`)
  before_startup(() => {
    expect refusal_of(file) is none
    socket = net.listen_udp("10.0.0.1", 49_152)
    expect Udp.send(socket, "10.0.0.1", 5060, sample_request("INVITE", "sip:all@office")) is :sent
    var reply = List<u8>()
    _ = tasks.limit_waits(1s, () => Udp.receive(socket, edit reply, 65_536))
    expect contacts_in(reply.utf8_lossy()) == in_order(phones)
  })
}

test "a marked address at one of own_hosts stops the server from starting" {
  file = with_mailboxes(sample_with())
  problem = `in voicemail, "sip:{dialed}@10.0.0.3" points at this server`
  before_startup(() => {
    listed = with_setting(file, "own_hosts", `["10.0.0.3"]`)
    expect refusal_of(listed)?.contains(problem) == true
    expect refusal_of(file) is none
  })
}

fn with_bobs_backup(address: Str) -> Text {
  with_setting(
    inserted_after(sample_with(), `"bob": {`, "\"backup\": [\"{address}\"]"),
    "own_hosts",
    own_hosts,
  )
}

test "a maddr that points at the server, or isn't just a host, stops it from starting" {
  (address, problem) = each(
    ("sip:b@pbx;maddr=10.0.0.1", "points at this server"),
    (`sip:{dialed}@pbx:5060;MADDR=%310.0.0.1`, "points at this server"),
    ("sip:b@pbx;maddr=10.0.0.2;maddr=[::ffff:10.0.0.1]", "points at this server"),
    ("sips:b@pbx;maddr=Office.Example", "points at this server"),
    ("sip:b@10.0.0.1;maddr=10.0.0.2", "points at this server"),
    ("sip:b@pbx;maddr", "isn't a SIP address"),
    ("sip:b@pbx;maddr=10.0.0.1l", "isn't a SIP address"),
    ("sip:b@pbx;maddr=10.0.0.2:5060", "isn't a SIP address"),
  )
  before_startup(() => {
    refusal = refusal_of(with_bobs_backup(address), "127.0.0.1:8090") else panic("it started")
    expect refusal.contains("in bob, ") and refusal.contains(problem)
  })
}

test "a maddr that leads elsewhere is offered, and so is what only looks like one" {
  address = each(
    "sip:b@pbx;maddr=10.0.0.2",
    "sip:b@pbx:5080;maddr=10.0.0.1",
    "sip:b@pbx;maddr=office.example",
    "sip:b;maddr=10.0.0.1@pbx",
    "sip:b@pbx?maddr=10.0.0.1",
  )
  with_directory(with_bobs_backup(address), () => {
    expect contacts_in(call("bob")) == ["{bobs_desk} 1.000", "{address} 0.999"]
  })
}
