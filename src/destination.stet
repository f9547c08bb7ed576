// Where a phone may send its call, if it's offered a URI.
import addr
import ./host { Host, parse_bare_host, parse_host_and_port }
import ./uri { Pair, Uri }

// Somewhere that a request can be sent. A URI has one for its host, and one for each `maddr`.
pub type Destination { host: Host, port: u16 }

pub fn Destination.new(host: Str, port: u16) -> Destination {
  Destination { host: Host(host), port }
}

// Reads an item of `own_hosts`.
pub fn parse_destination(text: Str) -> Destination? {
  (host, port) = try parse_host_and_port(text)
  Destination(host, port else 5060)
}

// A phone may take any `maddr` in place of the host, and keep the port (RFC 3261, section 19.1.1).
pub spec fn may_go_to(uri: Uri, place: Destination) -> Bool {
  port = uri.port_or_default()
  place == Destination { host: uri.host, port } or any parameter in uri.parameters {
    parameter.name == "maddr"
      and parameter.value.utf8() is some(value)
      and addr.split_host_port(value) is some((host, _))
      and place == Destination(host, port)
  }
}

pub fn points_at(uri: Uri, places: Set<Destination>) -> Bool {
  proved require has_valid_maddrs(uri)
  claim result == any place in places { may_go_to(uri, place) }

  port = uri.port_or_default()
  places.has(Destination { host: uri.host, port }) or uri.parameters.any(parameter => {
    as_maddr(parameter) is :host(host) and places.has(Destination(host, port))
  })
}

// Whether each `maddr` is just a host, so that there's no doubt about where it leads.
pub fn has_valid_maddrs(uri: Uri) -> Bool {
  uri.parameters.all(parameter => as_maddr(parameter) is not :malformed)
}

type Maddr = host(Str) | malformed | another_parameter

fn as_maddr(parameter: Pair) -> Maddr {
  if parameter.name != "maddr" { return :another_parameter }
  :host(parse_bare_host(parameter.value) else return :malformed)
}
