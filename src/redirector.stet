// Decides how to answer a request. Nothing is remembered from one request to the next.
import addr
import ./request { Request }
import ./response { Response, Status, response_to }

// A stateless server ignores ACK and CANCEL (RFC 3261, section 8.2.7), and without a Via a response
// has no way back.
fn needs_answer(request: Request) -> Bool {
  request.method != "ACK" and request.method != "CANCEL" and request.value(:via) is not none
}

fn status_of(request: Request) -> Status {
  if not request.version.equals_no_case_ascii("SIP/2.0") { return :unsupported_version }
  if not request.is_well_formed() { return :bad_request }
  if request.method == "OPTIONS" { :ok } else { :method_not_allowed }
}

pub fn answer(request: Request, source: addr.Endpoint) -> Response? {
  if not needs_answer(request) { return none }
  response_to(request, source, status_of(request))
}
