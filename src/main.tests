// These tests run the real main on a simulated network and clock.
import server/scenarios { checkpoint, send_sigterm, udp_connect_to, write_bytes }
import ./samples { message, sample_request, to_tag, via }

with scenarios

fn with_server(scenario: fn()) {
  scenarios.run(main, settings: ["--listen", "127.0.0.1:8090"], scenario)
}

// Sends a datagram, and returns the one that comes back, or "" if none does.
fn send(phone: Str, datagram: [u8]) -> Text {
  udp_connect_to(phone, 8090)
  write_bytes(phone, datagram, 1s).bytes().utf8_lossy()
}

test "a phone can ask whether the server is there" {
  with_server(() => {
    reply = send("phone", sample_request("OPTIONS", "sip:office"))
    expect reply == message([
      "SIP/2.0 200 OK",
      via,
      "From: <sip:caller@office>;tag=1",
      "To: <sip:called@office>;tag={to_tag(reply)}",
      "Call-ID: call-1",
      "CSeq: 7 OPTIONS",
      "Allow: OPTIONS",
      "Content-Length: 0",
    ])
  })
}

test "other methods are refused" {
  with_server(() => {
    reply = send("phone", sample_request("REGISTER", "sip:office"))
    expect reply.starts_with("SIP/2.0 405 Method Not Allowed\r\n") and reply.contains("\nAllow: ")
  })
}

test "an ACK, a CANCEL, a response, noise and a request with no Via get no reply" {
  with_server(() => {
    ping = sample_request("OPTIONS", "sip:office")
    expect send("phone", sample_request("ACK", "sip:ann@office")) == ""
    expect send("phone", sample_request("CANCEL", "sip:ann@office")) == ""
    expect send("phone", send("phone", ping)) == ""
    expect send("phone", [0, 1, 255]) == ""
    expect send("phone", ping.replace("Via", "Subject")) == ""
    expect send("phone", ping).starts_with("SIP/2.0 200 ")
  })
}

test "the server stops at once when it's told to" {
  with_server(() => {
    since = checkpoint()
    send_sigterm()
    expect since.exit_codes() == [0] and checkpoint().at - since.at < 1000
  })
}
