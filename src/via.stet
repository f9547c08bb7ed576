// Chooses the port for a reply, and tells the caller where its request came from, which a phone
// behind NAT can't know otherwise (RFC 3261, section 18.2, and RFC 3581).
part proofs/via

import addr
import ./host { parse_bare_host }
import ./parameters { has_name, parts_of, separator_in }

spec fn first_hop(via: [u8]) -> [u8] { via[..separator_in(via, ',')].trim_end() }

spec fn later_hops(via: [u8]) -> [u8] { via[separator_in(via, ',')..] }

spec fn is_stamp(parameter: [u8]) -> Bool {
  has_name(parameter, "received") or has_name(parameter, "rport")
}

// The hop's protocol and host, and then its branch and other parameters, apart from the stamps.
spec fn unstamped(hop: [u8]) -> [[u8]] {
  [parts_of(hop)[0]] + parts_of(hop)[1..].filter(parameter => not is_stamp(parameter))
}

// Whether a phone reads the same hops from both, in the same order, and they only differ in the
// first hop's `received` and `rport`.
pub spec fn has_same_hops(echoed: [u8], sent: [u8]) -> Bool {
  unstamped(first_hop(echoed)) == unstamped(first_hop(sent))
    and later_hops(echoed) == later_hops(sent)
}

// Adds `received` and fills in `rport`, if they're needed. A Via header can list several hops, and
// only the first is the sender's.
pub fn stamped(via: [u8], source: addr.Endpoint) -> List<u8> {
  claim has_same_hops(result, via)

  // The other hops stay as they were, and stay last.
  claim result.ends_with(via[parameters.find_separator(via, ',')..])

  end = parameters.find_separator(via, ',')
  first = via[..end].trim_end()
  (hop, given) = parameters.split(first)
  if not given.any(asks_for_port) and address_of(hop) == source.address { return via }

  // A stamp would land inside the open quote, and replacing one could take the other hops with it.
  if parameters.is_left_open(first) { return via }

  proof parameters.cut_short(via, first.size, ',')
  proof parameters.each_is_one_part(first)
  prove parts_of(first)[0] == hop and parts_of(first)[1..] == given
  var value = copy hop
  for at, parameter in given {
    invariant parameters.is_one_item(value, ',')
    invariant unstamped(value) == [hop] + given[..at].filter(done => not is_stamp(done))

    if asks_for_port(parameter) {
      port = "rport={source.port}"
      proof port_is_a_stamp(source.port)
      add_parameter(edit value, port)
    } else if not parameters.is_named(parameter, "received") {
      add_parameter(edit value, parameter)
    }
  }

  received = "received={source.address}"
  proof address_is_a_stamp(source.address)
  add_parameter(edit value, received)
  proof hops_read_back(value, via[end..])
  concat([value, via[end..]])
}

fn add_parameter(edit hop: List<u8>, parameter: [u8]) {
  proved require parameters.is_one_item(hop, ',') and parameters.is_one_part(parameter)
  claim hop == old hop + ";" + parameter and parameters.is_one_item(hop, ',')
  claim unstamped(hop) == unstamped(old hop) + if is_stamp(parameter) { [] } else { [parameter] }

  proof parameters.one_more_part(hop, parameter)
  hop.push(';')
  hop.extend(parameter)
}

fn asks_for_port(parameter: [u8]) -> Bool {
  parameters.is_named(parameter, "rport") and not parameter.has('=')
}

// A hop looks like `SIP/2.0/UDP 10.0.0.5:5060`. Returns none if it has a name for its host.
fn address_of(hop: [u8]) -> addr.Addr? {
  sent_by = try (try hop.cut_last('/').1).words().get(1)
  addr.parse(if sent_by.strip_prefix("[") is some(v6) { v6.cut(']').0 } else { sent_by.cut(':').0 })
}

// Where the phone listens. One that's behind NAT can only be reached at the port that it sent from.
pub fn reply_port(via: [u8], source: addr.Endpoint) -> u16 {
  claim if any parameter in parts_of(first_hop(via))[1..] { has_name(parameter, "rport") } {
    result == source.port
  }

  first = via[..parameters.find_separator(via, ',')].trim_end()
  (hop, given) = parameters.split(first)
  has_rport = given.any(parameter => parameters.is_named(parameter, "rport"))
  if has_rport or parameters.is_left_open(first) { return source.port }

  (host, port) = host_and_port_of(hop) else return source.port
  is_behind_nat = addr.parse(host) is some(ip) and ip.unmapped() != source.address
  if is_behind_nat { source.port } else { port }
}

const blanks = ascii_set(" \t")

// Returns none unless both are valid. There may be spaces around the colon, as around the slashes.
fn host_and_port_of(hop: [u8]) -> (Str, u16)? {
  from_transport = (try hop.cut_last('/').1).trim()
  sent_by = (try from_transport.cut_in(blanks).1).trim()
  (before_port, digits) = if sent_by.ends_with("]") {
    (sent_by, none)
  } else {
    sent_by.cut_last(':')
  }

  host = try parse_bare_host(before_port.trim())
  port = try u16.of(try (digits else "5060").trim().parse_digits(10))
  if port == 0 { none } else { (host, port) }
}
