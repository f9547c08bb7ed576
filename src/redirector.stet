// Decides how to answer a request. Nothing is remembered from one request to the next.
import ./request { Request }
import ./response { Response, response_to }

// A stateless server ignores ACK and CANCEL (RFC 3261, section 8.2.7), and without a Via a response
// has no way back.
fn needs_answer(request: Request) -> Bool {
  request.method != "ACK" and request.method != "CANCEL" and request.value(:via) is not none
}

pub fn answer(request: Request) -> Response? {
  if not needs_answer(request) { return none }
  response_to(request, if request.method == "OPTIONS" { :ok } else { :method_not_allowed })
}
