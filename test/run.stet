// Checks the built server on real sockets, at the largest sizes. The program's path is in PROGRAM,
// and a free port is in PORT.
import exec
import io
import net
import settings
import tasks
import unix

const people = 10_000
const largest_datagram = 65_507

// Everyone is on one team, and falls back on the next person, so that every call reaches everyone.
fn large_directory() -> Text {
  var names = List<Text>()
  for at in 0..people {
    next = (at + 1) % people
    names.push("\"p{at}\": \{\"ring\": [\"sip:{at}@desk\"], \"backup\": [\"p{next}\", \"all\"]}")
  }

  members = List.filled_by(people, at => "\"p{at}\"").join(",")
  "\{\"names\": \{\"all\": \{\"ring\": [{members}]}, {names.join(",")}}}"
}

// Everyone is on two teams, of which one gives them all the largest share.
fn directory_with_styles() -> Text {
  names = List.filled_by(people, at => "\"p{at}\": \{\"ring\": [\"sip:{at}@desk\"]}").join(",")
  ring = "\"ring\": [{List.filled_by(people, at => "\"p{at}\"").join(",")}]"
  shares = List.filled_by(people, at => "\"p{at}\": 10").join(",")
  "\{\"reply_limits\": \{\"bytes\": {largest_datagram}}, \"names\": \{{names}, "
    + "\"shared\": \{\"style\": \"shared\", {ring}, \"shares\": \{{shares}}}, "
    + "\"together\": \{\"style\": \"together\", {ring}}}}"
}

// Everyone's address has the dialed name in it.
fn directory_with_marks() -> Text {
  names = List.filled_by(people, at => "\"p{at}\": \{\"ring\": [\"sip:\{dialed}{at}@h\"]}")
  members = List.filled_by(people, at => "\"p{at}\"").join(",")
  "\{\"reply_limits\": \{\"bytes\": {largest_datagram}}, "
    + "\"names\": \{\"all\": \{\"ring\": [{members}]}, {names.join(",")}}}"
}

// Nearly a whole datagram of parameters, each of which has to be judged and compared.
fn long_address(user: Str) -> Text { "sip:{user}@h" + ";maddr=10.0.0.2".repeat(4300) }

fn directory_with_long_address() -> Text {
  "\{\"names\": \{\"all\": \{\"ring\": [\"{long_address(`{dialed}`)}\"]}}}"
}

fn invite(name: Str, extra_headers: Str = "") -> Text {
  "INVITE sip:{name}@office SIP/2.0\r\nv: SIP/2.0/UDP 127.0.0.1;rport\r\n{extra_headers}"
    + "f: <sip:caller@office>;tag=1\r\nt: <sip:{name}@office>\r\ni: {name}\r\nCSeq: 1 INVITE\r\n\r\n"
}

type Phone { socket: net.Socket }

fn Phone.new(port: net.Port) -> Phone {
  :ok(socket) = Udp.connect("127.0.0.1", port) else panic("couldn't open a socket")
  Phone { socket }
}

fn Phone.send(self, datagram: Str) {
  if Udp.write(@socket, datagram) is not :sent { panic("couldn't send") }
}

fn Phone.receive(self) -> Text {
  var bytes = List<u8>()
  received = tasks.limit_waits(20s, () => Udp.receive(@socket, edit bytes, largest_datagram))
  if received is not :ok(_, _) { panic("there was no reply") }
  bytes.utf8_lossy()
}

fn Phone.expect_first_choice(self, person: Int) -> Text {
  reply = @receive()
  if not reply.contains("\r\nContact: <sip:{person}@desk>;q=1.000\r\n") { panic("wrong reply") }
  reply
}

fn check_many_phones(port: net.Port) {
  phones = List.filled_by(100, _ => Phone(port))
  for at, phone in phones { phone.send(invite("p{at}")) }
  for at, phone in phones {
    if phone.expect_first_choice(at).size > 1300 { panic("the reply is too large") }
  }
}

fn check_largest_requests(port: net.Port) {
  phone = Phone(port)
  room = largest_datagram - invite("all").size
  phone.send(invite("all", "X:y\n".repeat(room / 4)))
  _ = phone.expect_first_choice(0)

  hops = List.filled_by(2000, at => "Via: SIP/2.0/UDP proxy{at}\r\n").join("")
  phone.send(invite("all", hops))
  if not phone.expect_first_choice(0).contains(hops) { panic("the Vias didn't come back") }

  // No datagram could hold the reply to this one, so the next reply is for the next request.
  phone.send(invite("all", "v:y\n".repeat(room / 4)))
  phone.send(invite("p7"))
  _ = phone.expect_first_choice(7)
}

// An empty datagram, and then ones that are filled by a single Via, URI or folded header.
fn check_odd_requests(port: net.Port) {
  phone = Phone(port)
  phone.send("")
  parameters = ";a".repeat(30_000)
  phone.send(invite("p1").replace(";rport", "{parameters};rport, SIP/2.0/UDP proxy"))
  reply = phone.expect_first_choice(1)
  if not reply.contains("{parameters};rport=") or not reply.contains(", SIP/2.0/UDP proxy\r\n") {
    panic("the first Via didn't come back")
  }

  phone.send(invite("p2").replace("@office SIP", "@office?{"b=1&a=2&".repeat(7500)}c=3 SIP"))
  _ = phone.expect_first_choice(2)
  phone.send(invite("p3", "X:" + "\n y".repeat(20_000) + "\r\n"))
  _ = phone.expect_first_choice(3)
}

// A phone sends from one port and listens on another, with a short Via and then a very long one.
fn check_listening_port(port: net.Port) {
  phone = Phone(port)
  listener = Phone(port)
  listener.send(invite("p4"))
  stamp = listener.expect_first_choice(4).cut_text(";rport=").1 else panic("there's no rport")
  for parameters in ["", ";a".repeat(32_000)] {
    phone.send(invite("p5").replace(";rport", ":{stamp.cut(';').0}{parameters}"))
    _ = listener.expect_first_choice(5)
  }

  // Nothing came to the sending port, so the first reply there is for the next request.
  phone.send(invite("p6"))
  _ = phone.expect_first_choice(6)
}

// Returns the address and the q-value of each contact. A phone asks again after half a second.
fn Phone.dial_promptly(self, request: Str) -> List<(Text, Text)> {
  start = Clock.monotonic()
  @send(request)
  reply = @receive()
  if Clock.monotonic() - start > 500ms { panic("the reply was too slow") }
  reply.lines().filter_map(line => {
    (address, q) = (try line.strip_prefix("Contact: <")).cut_text(">;q=")
    (copy address, copy try q)
  })
}

fn q_value(rank: Int) -> Text { (F64(1000 - rank) / 1000.0).to_fixed(3) }

fn check_large_teams(port: net.Port) {
  phone = Phone(port)
  first: List<(Text, Text)> = List.filled_by(1000, at => ("sip:{at}@desk", "1.000"))
  if phone.dial_promptly(invite("together")) != first { panic("the team didn't ring together") }

  values = List.filled_by(1000, rank => q_value(rank))
  for call_id in ["c0", "c".repeat(30_000)] {
    contacts = phone.dial_promptly(invite("shared").replace("i: shared", "i: {call_id}"))
    if Set.of(contacts.map(contact => contact.0)).size != 1000
        or contacts.map(contact => contact.1) != values {
      panic("the shared team wasn't ranked")
    }
  }
}

fn check_marks(port: net.Port) {
  expected = List.filled_by(1000, at => ("sip:all{at}@h", q_value(at)))
  if Phone(port).dial_promptly(invite("all")) != expected { panic("the name wasn't filled in") }
}

fn check_long_address(port: net.Port) {
  expected: List<(Text, Text)> = [(long_address("all"), "1.000")]
  if Phone(port).dial_promptly(invite("all")) != expected { panic("the address wasn't offered") }
}

fn with_server(directory: Str, check: fn(net.Port)) {
  program = Env.get("PROGRAM") else panic("PROGRAM isn't set")
  port = settings.port("PORT") else panic("PORT isn't set")
  io.save("office.json", directory)
  command =
    exec.any_program(program, ["--listen", "127.0.0.1:{port}", "--directory", "office.json"])
  :started(server) = exec.start(command, exec.Start { output: :pipe, error: :inherit })
    else panic("the server didn't start")
  if Exec.stream(server, :output)?.next() is none { panic("the server didn't start") }

  check(port)

  // On Windows, :term is a kill.
  if exec.stop(server, :term, 10s) is not :exited(0) and Process.system() is not :windows {
    panic("the server didn't stop cleanly")
  }
}

fn main() {
  with_server(large_directory(), port => {
    check_many_phones(port)
    check_largest_requests(port)
    check_odd_requests(port)
    check_listening_port(port)
  })

  with_server(directory_with_styles(), check_large_teams)
  with_server(directory_with_marks(), check_marks)
  with_server(directory_with_long_address(), check_long_address)
}
