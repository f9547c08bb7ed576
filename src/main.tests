// These tests run the real main on a simulated network and clock. The files in tests/ have one
// subject each, and share the helpers at the top of this one.
import addr
import tasks
import server/scenarios {
  checkpoint, send_sigterm, udp_connect_to, udp_listen_at, wait, write_bytes, write_file,
}
import ./samples { contacts_in, file_with, message, sample_request, sample_with, to_tag, via }

with scenarios

pub const office: Text = file_with(`
  "ann": {"ring": ["sip:ann@10.0.0.11", "sip:ann@10.0.0.21"]},
  "bob": {"ring": ["sip:bob@10.0.0.12"], "away": true},
  "shop": {"ring": ["ann", "bob"], "hours": "days"}
  `)

pub fn with_directory(file: Str, scenario: fn()) {
  scenarios.run(
    main,
    settings: ["--listen", "127.0.0.1:8090", "--directory", "office.json"],
    files: [("office.json", file)],
    () => {
      udp_listen_at("phone", 5070)  // as the sample Via says
      scenario()
    },
  )
}

pub fn with_server(scenario: fn()) { with_directory(office, scenario) }

// Sends a datagram, and returns the one that comes back, or "" if none does.
pub fn send(phone: Str, datagram: [u8]) -> Text {
  udp_connect_to(phone, 8090)
  write_bytes(phone, datagram, 1s).bytes().utf8_lossy()
}

pub fn call(name: Str) -> Text { send("phone", sample_request("INVITE", "sip:{name}@office")) }

pub fn before_startup(scenario: fn()) { scenarios.run(main, autostart: false, scenario) }

// Returns what the server says as it refuses a file, or none if it starts. If `file` is none, it
// isn't written.
pub fn refusal_of(file: Text?, listen: Str = "10.0.0.1:5060") -> Text? {
  if file is some(text) { write_file("office.json", text) }
  server = scenarios.start_command("--listen {listen} --directory office.json")
  exit_code = try server.wait_for_exit(1s)
  expect exit_code == 2
  server.stderr()
}

// Runs the server at 10.0.0.1:5060, with the sample directory.
pub fn on_office_network(scenario: fn()) {
  before_startup(() => {
    expect refusal_of(sample_with()) is none
    scenario()
  })
}

// The simulated network numbers its machines in the order that they're first named.
fn machine_at(address: Str) -> scenarios.TestHost {
  for number in 2..255 {
    machine = scenarios.host("machine-{number}")
    if machine.address() == address { return machine }
  }

  panic("there's no such machine")
}

// Sends a datagram from 10.0.0.11:49152, and says which of that phone's ports hear which statuses.
pub fn heard_after(datagram: [u8]) -> Text {
  machine_at("10.0.0.11").run_function(() => {
    ports: List<net.Port> = [49_152, 1, 7, 5060, 5062, 5064, 65_535]
    sockets = ports.map(port => net.listen_udp("10.0.0.11", port))
    expect Udp.send(sockets[0], "10.0.0.1", 5060, datagram) is :sent
    _ = tasks.sleep(1s)

    var heard = List<Text>(), reply = List<u8>()
    for at, socket in sockets {
      while Udp.receive_now(socket, edit reply, max_datagram_size) is :ok(_, server) {
        expect server.endpoint() == addr.parse_endpoint("10.0.0.1:5060")
        heard.push("{reply.words().list()[1].utf8_lossy()} at {ports[at]}")
        reply.clear()
      }
    }

    heard.join(", ")
  })
}

pub fn request_via(hops: Str, method: Str = "INVITE", name: Str = "bob") -> Text {
  sample_request(method, "sip:{name}@office").replace(via, "Via: {hops}")
}

pub fn wait_for_reload() { wait(reload_interval * 3) }

test "a phone can ask whether the server is there" {
  with_server(() => {
    reply = send("phone", sample_request("OPTIONS", "sip:office"))
    expect reply == message([
      "SIP/2.0 200 OK",
      via,
      "From: <sip:caller@office>;tag=1",
      "To: <sip:called@office>;tag={to_tag(reply)}",
      "Call-ID: call-1",
      "CSeq: 7 OPTIONS",
      "Allow: INVITE, ACK, CANCEL, OPTIONS",
      "Content-Length: 0",
    ])
  })
}

test "a call is redirected to a ranked list, and gets the same reply if it's sent again" {
  with_server(() => {
    invite = sample_request("INVITE", "sip:ann@office")
    reply = send("phone", invite)
    expect reply == message([
      "SIP/2.0 302 Moved Temporarily",
      via,
      "From: <sip:caller@office>;tag=1",
      "To: <sip:called@office>;tag={to_tag(reply)}",
      "Call-ID: call-1",
      "CSeq: 7 INVITE",
      "Contact: <sip:ann@10.0.0.11>;q=1.000",
      "Contact: <sip:ann@10.0.0.21>;q=0.999",
      "Content-Length: 0",
    ])
    expect send("phone", invite) == reply
  })
}

test "an unknown name and an unavailable person get different refusals" {
  with_server(() => {
    expect call("zoe").starts_with("SIP/2.0 404 Not Found\r\n")
    expect call("bob").starts_with("SIP/2.0 480 Temporarily Unavailable\r\n")
  })
}

test "a phone that doesn't escape a space in the name is told so" {
  with_server(() => {
    expect call("front desk").starts_with("SIP/2.0 400 Bad Request\r\n{via}")
  })
}

test "other methods are refused" {
  with_server(() => {
    reply = send("phone", sample_request("REGISTER", "sip:office"))
    expect reply.starts_with("SIP/2.0 405 Method Not Allowed\r\n") and reply.contains("\nAllow: ")
  })
}

test "an ACK, a CANCEL, a response, noise and a request with no Via get no reply" {
  with_server(() => {
    ping = sample_request("OPTIONS", "sip:office")
    expect send("phone", sample_request("ACK", "sip:ann@office")) == ""
    expect send("phone", sample_request("CANCEL", "sip:ann@office")) == ""
    expect send("phone", send("phone", ping)) == ""
    expect send("phone", [0, 1, 255]) == ""
    expect send("phone", ping.replace("Via", "Subject")) == ""
    expect send("phone", ping).starts_with("SIP/2.0 200 ")
  })
}

type Junk = noise(List<u8>) | cut_off(u8) | overwritten(u8, u8)
type SomeJunk = List<Junk> where it.size <= 8

test "nothing that one phone sends changes the reply to another" (junk: SomeJunk) {
  with_server(() => {
    invite = sample_request("INVITE", "sip:ann@office").into_bytes()
    reply = send("phone", invite)
    udp_listen_at("stranger", 6181)
    for kind in junk {
      var datagram = invite.replace(":5070", ":6181")
      match kind {
        :noise(bytes) => datagram = bytes
        :cut_off(size) => datagram.truncate(size)
        :overwritten(at, byte) => datagram[at % invite.size] = byte
      }

      replies = tasks.map(
        [("stranger", datagram), ("phone", invite)],
        ((phone, bytes)) => send(phone, bytes),
      )
      expect replies[1] == reply and contacts_in(reply).size == 2
    }
  })
}

test "the server stops at once when it's told to" {
  with_server(() => {
    since = checkpoint()
    send_sigterm()
    expect since.exit_codes() == [0] and checkpoint().at - since.at < 1000
  })
}
