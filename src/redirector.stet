// Decides how to answer a request. Nothing is remembered from one request to the next.
import addr
import ./destination { may_go_to }
import ./directory { Directory }
import ./lottery { Draw }
import ./request { Request }
import ./response { Response, Status, echoes_identity, echoes_routing, response_to }
import ./routing
import ./uri { Uri }

spec fn has_via(request: Request) -> Bool {
  any header in request.headers { header.field is :via }
}

// All that makes an invitation valid, apart from the rest of its URI.
spec fn is_invitation(request: Request) -> Bool {
  request.method == "INVITE"
    and request.version.equals_no_case_ascii("SIP/2.0")
    and request.uri.starts_with_no_case_ascii("sip:")
    and request.has_valid_headers()
    and has_via(request)
}

pub fn answer(
  directory: Directory,
  request: Request,
  source: addr.Endpoint,
  now: Moment,
) -> Response? {
  claim terminates
  claim (result is not none)
    == (has_via(request) and request.method != "ACK" and request.method != "CANCEL")
  claim if result is some(reply) {
    echoes_routing(reply.routing, request) and routing.has_no_repeats(reply.contacts)
  }

  claim if result is some(reply) { echoes_identity(reply.identity, request) }

  // No phone is sent back to this server, by a host or by a `maddr`.
  claim if result is some(reply) {
    every contact in reply.contacts {
      every own in directory.own_hosts { not may_go_to(contact.address.uri, own) }
    }
  }

  // Every valid invitation is accepted.
  claim if is_invitation(request) and uri.parse(request.uri) returns some(dialed) {
    result is some(reply)
      and request.value(:call_id) is some(call_id)
      and if directory.find(dialed.name()) is some(start) {
        ranked = routing.ranked_addresses(
          directory,
          start,
          directory.time_zone.to_local(now),
          Draw(call_id),
          dialed,
        )
        if ranked.is_empty() {
          reply.status is :unavailable and reply.contacts.is_empty()
        } else {
          reply.status is :moved
            and reply.contacts.is_prefix_of(ranked)
            and reply.contacts.size > 0
            and reply
              == response_to(request, source, :moved).with_contacts(ranked, directory.reply_limits)
        }
      } else {
        reply.status is :not_found and reply.contacts.is_empty()
      }
  }

  // No other is, and it's told nothing about the directory.
  claim if result is some(reply)
      and request.method == "INVITE"
      and not (is_invitation(request) and uri.parse(request.uri) is not none) {
    reply.status is :bad_request | :unsupported_scheme | :unsupported_version
      and reply.contacts.is_empty()
  }

  if not needs_answer(request) { return none }
  dialed = dialed_uri(request) catch status { return response_to(request, source, status) }

  // With no name, OPTIONS asks about the server. Otherwise it's answered as a call would be.
  if request.method == "OPTIONS" and dialed.name().is_empty() {
    return response_to(request, source, :ok)
  }

  start = directory.find(dialed.name()) else return response_to(request, source, :not_found)
  call_id = request.value(:call_id) else panic("a well-formed request has a Call-ID")
  ranked = routing.ranked_addresses(
    directory,
    start,
    directory.time_zone.to_local(now),
    Draw(call_id),
    dialed,
  )
  if ranked.is_empty() { return response_to(request, source, :unavailable) }
  response_to(request, source, :moved).with_contacts(ranked, directory.reply_limits)
}

// A stateless server ignores ACK and CANCEL (RFC 3261, section 8.2.7), and without a Via a response
// has no way back.
fn needs_answer(request: Request) -> Bool {
  request.method != "ACK" and request.method != "CANCEL" and request.value(:via) is not none
}

// Fails with the refusal for a request that can't be served, whoever it's for.
fn dialed_uri(request: Request) -> Uri fails Status {
  if not request.version.equals_no_case_ascii("SIP/2.0") { fail :unsupported_version }
  if not request.is_well_formed() { fail :bad_request }
  if request.method != "INVITE" and request.method != "OPTIONS" { fail :method_not_allowed }

  // That rules out sips: too, which asks for an encrypted path.
  if not request.uri.starts_with_no_case_ascii("sip:") { fail :unsupported_scheme }
  uri.parse(request.uri) else fail :bad_request
}
