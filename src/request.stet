// Reads a SIP request from a datagram (RFC 3261, section 7).
import ./header { Field, Header, field_named, is_token }

pub data Request {
  method: List<u8>,
  uri: List<u8>,
  version: List<u8>,
  headers: List<Header>,  // in the order that they were sent
}

// Returns none for anything that isn't a request, such as a response or a keep-alive.
pub fn parse(datagram: [u8]) -> Request? {
  lines = datagram.trim_start().lines()
  head = lines[..lines.find_where(line => line.is_empty()) else lines.size]

  // A lone carriage return could pass for the end of a line once it's copied into the reply.
  if head.any(line => line.has('\r')) { return none }
  [method, uri, version] = (try head.first()).words().list()[..] else return none
  if not is_token(method) or not version.starts_with_no_case_ascii("SIP/") { return none }

  var headers = List<Header>()
  for line in unfold(head[1..]) {
    (name, value) = split_header(line) else continue
    if field_named(name) is some(field) { headers.push(Header { field, value }) }
  }

  Request { method, uri, version, headers }
}

// A line that begins with a space or a tab continues the one before it.
fn unfold(lines: [[u8]]) -> List<List<u8>> {
  var joined = List<List<u8>>()
  for line in lines {
    if line.first() is some(' ' | '\t') and edit joined.last() is some(previous) {
      previous.push(' ')
      previous.extend(line.trim())
    } else {
      joined.push(line.trim_end())
    }
  }

  joined
}

fn split_header(line: [u8]) -> ([u8], [u8])? {
  (name, value) = line.cut(':')
  if not is_token(name.trim_end()) { return none }
  (name.trim_end(), (try value).trim())
}

// Returns the value of the first header with this name.
pub fn Request.value(self, field: Field) -> [u8]? {
  (try @headers.first_where(header => header.field == field)).value[..]
}
