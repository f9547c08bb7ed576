// Reads a SIP request from a datagram (RFC 3261, section 7).
import ./header { Field, Header, field_named, identifying_fields, is_token }

pub data Request {
  method: List<u8>,
  uri: List<u8>,
  version: List<u8>,
  headers: List<Header>,  // in the order that they were sent
  has_bad_line: Bool,     // whether the first line or a header is malformed
  body_size: Int?,        // none if the blank line that ends the headers is missing
}

spec fn is_one_line(text: [u8]) -> Bool {
  every c in text { c != '\r' and c != '\n' }
}

// Returns none for anything that isn't a request, such as a response or a keep-alive.
pub fn parse(datagram: [u8]) -> Request? {
  claim terminates

  // So a header that's copied into the reply can't add a line to it.
  claim if result is some(request) {
    every header in request.headers { is_one_line(header.value) }
  }

  (head, body) = split_head(datagram.trim_start())

  // A lone carriage return could pass for the end of a line once it's copied into the reply.
  if head.any(line => line.has('\r')) { return none }

  // A method and a SIP version make it a request, even if the rest of that line is wrong.
  words = (try head.first()).words().list()
  [method, uri, ..] = words[..] else return none
  if not is_token(method) { return none }
  version = try words.last_where(word => word.starts_with_no_case_ascii("SIP/"))

  var headers = List<Header>(), has_bad_line = words != [method, uri, version]
  for line in unfold(head[1..]) {
    if split_header(line) is some((name, value)) {
      if field_named(name) is some(field) { headers.push(Header { field, value }) }
    } else {
      has_bad_line = true
    }
  }

  Request { method, uri, version, headers, has_bad_line, body_size: body?.size }
}

// Returns the lines before the first blank one, and the body that follows it.
fn split_head(message: [u8]) -> (List<[u8]>, [u8]?) {
  claim every line in result.0 { not line.has('\n') }

  var lines = List<[u8]>(), rest = message
  while not rest.is_empty() {
    (raw_line, after) = rest.cut('\n')
    line = raw_line.strip_suffix("\r") else raw_line
    if line.is_empty() { return (lines, after) }
    lines.push(line)
    rest = after else break
  }

  (lines, none)
}

// A line that begins with a space or a tab continues the one before it.
fn unfold(lines: [[u8]]) -> List<List<u8>> {
  proved require every line in lines { is_one_line(line) }
  claim every line in result { is_one_line(line) }

  var joined = List<List<u8>>()
  for line in lines {
    if line.first() is some(' ' | '\t') and edit joined.last() is some(previous) {
      previous.push(' ')
      previous.extend(line.trim())
    } else {
      joined.push(line.trim_end())
    }
  }

  joined
}

fn split_header(line: [u8]) -> ([u8], [u8])? {
  (name, value) = line.cut(':')
  if not is_token(name.trim_end()) { return none }
  (name.trim_end(), (try value).trim())
}

// Returns the value of the first header with this name.
pub fn Request.value(self, field: Field) -> [u8]? {
  (try @headers.first_where(header => header.field == field)).value[..]
}

spec fn is_number_up_to(digits: [u8], limit: Int) -> Bool {
  digits.parse_digits(10) is some(number) and number <= limit
}

spec fn Request.has_one(self, field: Field) -> Bool {
  @headers.count(header => header.field == field) == 1
}

spec fn Request.allows(self, header: Header) -> Bool {
  match header.field {
    :cseq => header.value.word_list()[..] is [number, method]
      and is_number_up_to(number, (1 << 32) - 1)
      and method == @method
    :content_length => @body_size is some(size) and is_number_up_to(header.value, size)
    else => not header.value.is_empty()
  }
}

// All that this server asks of a request's headers (RFC 3261, section 8.1.1), apart from a Via.
pub spec fn Request.has_valid_headers(self) -> Bool {
  not @has_bad_line
    and @body_size is not none
    and @has_one(:from)
    and @has_one(:to)
    and @has_one(:call_id)
    and @has_one(:cseq)
    and every header in @headers { @allows(header) }
}

pub fn Request.is_well_formed(self) -> Bool {
  claim result == @has_valid_headers()

  not @has_bad_line
    and identifying_fields.all(field => @headers.count(header => header.field == field) == 1)
    and @headers.all(header => not header.value.is_empty())
    and @has_matching_cseq()
    and @has_whole_body()
}

// A CSeq is a 32-bit number and the request's own method.
fn Request.has_matching_cseq(self) -> Bool {
  [number, method] = (@value(:cseq) else return false).words().list()[..] else return false
  number.parse_digits_max(10, u32.max_value()) is not none and method == @method
}

// On UDP the length is optional, and any bytes beyond it are ignored (RFC 3261, section 18.3).
fn Request.has_whole_body(self) -> Bool {
  body_size = @body_size else return false
  @headers.all(header => {
    header.field != :content_length or header.value.parse_digits_max(10, body_size) is not none
  })
}
