// Hosts, as a URI, a Via or `own_hosts` writes them.
import addr

// An IP address or a name in its standard form, so that two spellings of one host are equal.
pub type Host { pub readonly text: Text, pub readonly is_ip: Bool }

pub fn Host.new(written: Str) -> Host {
  ip = addr.parse(written) else return Host { text: written.lower_ascii(), is_ip: false }
  Host { text: "{ip.unmapped()}", is_ip: true }
}

// A domain's last label begins with a letter (RFC 3261, section 25.1), so `10.0.0.1l` isn't one.
pub fn is_host(host: Str) -> Bool {
  kind = Url.host_kind(host) else return false
  match kind {
    :v4(_) | :v6(_, _) => true
    :name => {
      last_label = host.trim_suffix(".").cut_last('.').1 else return true
      last_label.get(0) is some(c) and c.is_letter()
    }
    :ends_in_number | :unicode => false
  }
}

// Reads a host with an optional port, such as `office.example` or `[fd00::1]:5070`. An IPv6 address
// loses its brackets.
pub fn parse_host_and_port(text: Str) -> (Str, u16?)? {
  (host, port) = try addr.split_host_port(text)
  if is_host(host) and port != 0 { (host, port) } else { none }
}

pub fn parse_bare_host(text: [u8]) -> Str? {
  (host, none) = try parse_host_and_port(try text.utf8()) else return none
  host
}
