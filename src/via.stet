// Tells the caller where its request came from, which a phone behind NAT can't know otherwise
// (RFC 3261, section 18.2.1, and RFC 3581).
import addr
import ./parameters

// Adds `received` and fills in `rport`, if they're needed. A Via header can list several hops, and
// only the first is the sender's.
pub fn stamped(via: [u8], source: addr.Endpoint) -> List<u8> {
  // The other hops stay as they were, and stay last.
  claim result.ends_with(via[parameters.find_separator(via, ',')..])

  end = parameters.find_separator(via, ',')
  (hop, given) = parameters.split(via[..end].trim_end())
  if not given.any(asks_for_port) and address_of(hop) == source.address { return via }

  var value = copy hop
  for parameter in given {
    if asks_for_port(parameter) {
      value.extend(";rport={source.port}")
    } else if not parameters.is_named(parameter, "received") {
      value.append(concat([";", parameter]))
    }
  }

  concat([value, ";received={source.address}", via[end..]])
}

fn asks_for_port(parameter: [u8]) -> Bool { parameter.trim().equals_no_case_ascii("rport") }

// A hop looks like `SIP/2.0/UDP 10.0.0.5:5060`. Returns none if it has a name for its host.
fn address_of(hop: [u8]) -> addr.Addr? {
  sent_by = try (try hop.cut_last('/').1).words().get(1)
  addr.parse(if sent_by.strip_prefix("[") is some(v6) { v6.cut(']').0 } else { sent_by.cut(':').0 })
}
