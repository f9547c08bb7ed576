// Chooses the port for a reply, and tells the caller where its request came from, which a phone
// behind NAT can't know otherwise (RFC 3261, section 18.2, and RFC 3581).
//
// The two jobs ask different questions of the first hop. `stamped` asks whether it lacks anything
// that the phone should be told, and `reply_port` asks whether its port can be trusted. So for a
// sender at 10.0.0.11:
//
//   The hop                   Is stamped   Is answered at
//   [::ffff:10.0.0.11]:5062   yes          5062
//   10.0.0.11:0               no           the sending port
//   [10.0.0.11]:5062          no           the sending port
//   10.0.0.11:5062;rport=7    no           the sending port
part proofs/via

import addr
import ./host { parse_bare_host }
import ./parameters { has_name, parts_of, separator_in }

spec fn first_hop(via: [u8]) -> [u8] { via[..separator_in(via, ',')].trim_end() }

spec fn later_hops(via: [u8]) -> [u8] { via[separator_in(via, ',')..] }

spec fn is_stamp(parameter: [u8]) -> Bool {
  has_name(parameter, "received") or has_name(parameter, "rport")
}

// The hop's protocol and host, and then its branch and other parameters, apart from the stamps.
spec fn unstamped(hop: [u8]) -> [[u8]] {
  [parts_of(hop)[0]] + parts_of(hop)[1..].filter(parameter => not is_stamp(parameter))
}

// Whether a phone reads the same hops from both, in the same order, and they only differ in the
// first hop's `received` and `rport`.
pub spec fn has_same_hops(echoed: [u8], sent: [u8]) -> Bool {
  unstamped(first_hop(echoed)) == unstamped(first_hop(sent))
    and later_hops(echoed) == later_hops(sent)
}

// As in `SIP/2.0/UDP 10.0.0.5:5060;branch=b`. `head` is all that comes before the parameters.
data Hop { text: [u8], head: [u8], parameters: List<[u8]> }

// Returns the first hop, which is the sender's, and the rest of the Via from its comma on.
fn split_first_hop(via: [u8]) -> (Hop, [u8]) {
  end = parameters.find_separator(via, ',')
  text = via[..end].trim_end()
  (head, given) = parameters.split(text)
  (Hop { text, head, parameters: given }, via[end..])
}

// As in `UDP 10.0.0.5:5060`. There may be spaces around each slash.
fn Hop.transport_and_host(self) -> [u8]? { (try @head.cut_last('/').1).trim() }

fn is_rport(parameter: [u8]) -> Bool { parameters.is_named(parameter, "rport") }

// Adds `received` and fills in `rport`, if they're needed.
pub fn stamped(via: [u8], source: addr.Endpoint) -> List<u8> {
  claim has_same_hops(result, via)

  (hop, later) = split_first_hop(via)
  if not hop.parameters.any(is_empty_rport) and hop.stated_ip() == source.address { return via }

  // A stamp would land inside the open quote, and replacing one could take the other hops with it.
  if parameters.is_left_open(hop.text) { return via }

  proof parameters.cut_short(via, hop.text.size, ',')
  proof parameters.each_is_one_part(hop.text)
  prove parts_of(hop.text)[0] == hop.head and parts_of(hop.text)[1..] == hop.parameters
  var value = copy hop.head
  for at, parameter in hop.parameters {
    invariant parameters.is_one_item(value, ',')
    invariant unstamped(value)
      == [hop.head] + hop.parameters[..at].filter(done => not is_stamp(done))

    if is_empty_rport(parameter) {
      port = "rport={source.port}"
      proof port_is_a_stamp(source.port)
      add_parameter(edit value, port)
    } else if not parameters.is_named(parameter, "received") {
      add_parameter(edit value, parameter)
    }
  }

  received = "received={source.address}"
  proof address_is_a_stamp(source.address)
  add_parameter(edit value, received)
  proof hops_read_back(value, later)
  concat([value, later])
}

fn add_parameter(edit hop: List<u8>, parameter: [u8]) {
  proved require parameters.is_one_item(hop, ',') and parameters.is_one_part(parameter)
  claim hop == old hop + ";" + parameter and parameters.is_one_item(hop, ',')
  claim unstamped(hop) == unstamped(old hop) + if is_stamp(parameter) { [] } else { [parameter] }

  proof parameters.one_more_part(hop, parameter)
  hop.push(';')
  hop.extend(parameter)
}

// Only an `rport` with no value asks to be told the port.
fn is_empty_rport(parameter: [u8]) -> Bool { is_rport(parameter) and not parameter.has('=') }

// The IP address that the hop gives, however broken its port or its brackets are. An IPv4 address
// that's written as IPv6 counts as another, so that phone is told the usual spelling.
fn Hop.stated_ip(self) -> addr.Addr? {
  sent_by = try (try @transport_and_host()).words().get(1)
  addr.parse(if sent_by.strip_prefix("[") is some(v6) { v6.cut(']').0 } else { sent_by.cut(':').0 })
}

// Where the phone listens. One that's behind NAT can only be reached at the port that it sent from.
pub fn reply_port(via: [u8], source: addr.Endpoint) -> u16 {
  claim if any parameter in parts_of(first_hop(via))[1..] { has_name(parameter, "rport") } {
    result == source.port
  }

  (hop, _) = split_first_hop(via)
  if hop.parameters.any(is_rport) or parameters.is_left_open(hop.text) { return source.port }

  (host, port) = hop.valid_host_and_port() else return source.port
  is_behind_nat = addr.parse(host) is some(ip) and ip.unmapped() != source.address
  if is_behind_nat { source.port } else { port }
}

const blanks = ascii_set(" \t")

// Returns none unless both are valid. There may be spaces around the colon.
fn Hop.valid_host_and_port(self) -> (Str, u16)? {
  sent_by = (try (try @transport_and_host()).cut_in(blanks).1).trim()
  (before_port, digits) = if sent_by.ends_with("]") {
    (sent_by, none)
  } else {
    sent_by.cut_last(':')
  }

  host = try parse_bare_host(before_port.trim())
  port = try u16.of(try (digits else "5060").trim().parse_digits(10))
  if port == 0 { none } else { (host, port) }
}
