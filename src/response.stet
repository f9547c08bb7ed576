// Builds a SIP response, and writes it as a datagram (RFC 3261, section 8.2.6).
import ./header { Header, identifying_fields }
import ./request { Request }

pub table Status      | code: Int | reason: Str {
  ok                  | 200       | "OK"
  bad_request         | 400       | "Bad Request"
  method_not_allowed  | 405       | "Method Not Allowed"
  unsupported_version | 505       | "Version Not Supported"
}

pub data Response { status: Status, headers: List<Header> }

pub fn response_to(request: Request, status: Status) -> Response {
  var headers = request.headers.filter(header => header.field.is_routing)
  for field in identifying_fields {
    if request.value(field) is some(value) { headers.push(Header { field, value }) }
  }

  Response { status, headers }
}

pub fn Response.encode(self) -> List<u8> {
  var bytes = concat(["SIP/2.0 {@status.code} {@status.reason}\r\n"])
  for header in @headers {
    bytes.append(concat([header.field.title, ": ", header.value, "\r\n"]))
  }

  if @status is :ok | :method_not_allowed { bytes.extend("Allow: OPTIONS\r\n") }
  bytes.extend("Content-Length: 0\r\n\r\n")
  bytes
}
