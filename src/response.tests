import ./address { parse_address }
import ./request as requests
import ./samples { message, sample_request, source, to_tag }

fn reply_to(datagram: [u8]) -> List<u8> {
  request = requests.parse(datagram) else panic("not a request")
  response_to(request, source, :ok).encode()
}

fn reply_with_to(to: Str) -> Text {
  reply_to(sample_request("OPTIONS", "sip:office").replace("<sip:called@office>", to)).utf8_lossy()
}

test "the same request gets the same tag, and another call gets another" {
  request = sample_request("OPTIONS", "sip:office")
  tag = to_tag(reply_to(request).utf8_lossy())
  expect tag.size == 16 and tag == to_tag(reply_to(request).utf8_lossy())
  expect tag != to_tag(reply_to(request.replace("call-1", "call-2")).utf8_lossy())
}

test "a To that has a tag keeps it" {
  to = each("<sip:a@b>;tag=9", "sip:a@b ; TAG = 9", `"A \" <" <sip:a@b>;x;tag=9`)
  expect reply_with_to(to).contains("\r\nTo: {to}\r\n")
}

test "a tag inside a name or a URI isn't the To's own" {
  to = each("<sip:a@b;tag=9>", `"A;tag=9" <sip:a@b>`, "<sip:a@b>;tagged")
  expect reply_with_to(to).contains("\r\nTo: {to};tag=")
}

test "a name that isn't UTF-8 comes back as it was" {
  from = concat(["From: \"Ren", [0xe9], "\" "])
  expect reply_to(sample_request("OPTIONS", "sip:office").bytes.replace("From: ", from))
    .contains(from)
}

type Line = long_via | short_via | folded_via | two_hops | record_route | route | other

test "routing headers come back in their order, however they're written" (kinds: List<Line>) {
  var sent = "v: SIP/2.0/UDP desk\r\n", expected = "Via: SIP/2.0/UDP desk;received=127.0.0.1\r\n"
  for at, kind in kinds {
    hop = "SIP/2.0/UDP proxy{at};rport"
    (line, echo) = match kind {
      :long_via => ("VIA : {hop}\r\n", "Via: {hop}\r\n")
      :short_via => ("v:{hop}\n", "Via: {hop}\r\n")
      :folded_via => ("Via:\r\n\t{hop}\r\n ;x\r\n", "Via: {hop} ;x\r\n")
      :two_hops => ("Via: {hop}, {hop};x\r\n", "Via: {hop}, {hop};x\r\n")
      :record_route => ("record-route: <sip:{at}>\r\n", "Record-Route: <sip:{at}>\r\n")
      :route => ("Route: <sip:{at}>\r\n", "")
      :other => ("Subject: Via: {at}\r\n", "")
    }

    sent += line
    expected += echo
  }

  expect reply_to(message(["OPTIONS sip:office SIP/2.0", "{sent}i: 1"]))
    .starts_with("SIP/2.0 200 OK\r\n{expected}Call-ID: 1\r\n")
}

fn address_of_size(size: Size) -> Address {
  parse_address("sip:{"a".repeat(size)}@desk") else panic("not an address")
}

fn in_order(sizes: [Size]) -> List<Contact> {
  List.filled_by(sizes.size, rank => Contact { address: address_of_size(sizes[rank]), rank })
}

fn redirect_to(ranked: [Contact], limits: Limits) -> Response {
  request = requests.parse(sample_request("INVITE", "sip:a@office")) else panic("not a request")
  response_to(request, source, :moved).with_contacts(ranked, limits)
}

test "a reply can be exactly as large as its limit" {
  ranked = in_order([1, 2, 3])
  size = redirect_to(ranked, Limits {}).encode().size
  expect redirect_to(ranked, Limits { bytes: size }).contacts == ranked
  expect redirect_to(ranked, Limits { bytes: size - 1 }).contacts == ranked[..2]
  expect redirect_to(ranked, Limits { addresses: 2 }).contacts == ranked[..2]
}

test "a short address doesn't take the place of a better one that didn't fit" {
  ranked = in_order([1, 1300, 2])
  expect redirect_to(ranked, Limits {}).contacts == ranked[..1]
}

test "the best address is sent even if it doesn't fit" {
  ranked = in_order([1300, 1])
  expect redirect_to(ranked, Limits {}).contacts == ranked[..1]
}

test "each of the most addresses that a reply can have gets a lower q-value than the one before" {
  ranked = in_order(List.filled(max_contacts + 1, Size(1)))
  reply = redirect_to(ranked, Limits { bytes: 65_507 }).encode().utf8_lossy()
  values = reply.lines().filter_map(line => (try line.cut_text(";q=").1).to_float())
  expect values == List.filled_by(1000, rank => F64(1000 - rank) / 1000.0)
}

test "addresses of one rank have the same q-value, and the list can be cut between them" {
  ranked = [0, 0, 1, 1, 1].map(rank => Contact { address: address_of_size(1), rank })
  reply = redirect_to(ranked, Limits { addresses: 4 }).encode().utf8_lossy()
  values = reply.lines().filter_map(line => line.cut_text(";q=").1)
  expect values == ["1.000", "1.000", "0.999", "0.999"]
}
