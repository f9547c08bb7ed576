// Builds a SIP response, and writes it as a datagram (RFC 3261, section 8.2.6).
import addr
import codec
import json { Json }
import xxh
import ./address { Address }
import ./header { Field, Header, identifying_fields }
import ./parameters
import ./request { Request }
import ./via

pub table Status      | code: Int | reason: Str {
  ok                  | 200       | "OK"
  moved               | 302       | "Moved Temporarily"
  bad_request         | 400       | "Bad Request"
  not_found           | 404       | "Not Found"
  method_not_allowed  | 405       | "Method Not Allowed"
  unsupported_scheme  | 416       | "Unsupported URI Scheme"
  unavailable         | 480       | "Temporarily Unavailable"
  unsupported_version | 505       | "Version Not Supported"
}

// A rank is written as a q-value, which has three decimal places, and is at most 1.
const max_contacts = 1000

type ContactCount = Int where 1 <= it <= max_contacts
type DatagramSize = Int where 1 <= it <= 65_507

// Routers may split a datagram of over 1,300 bytes, and then it's often lost (RFC 3261, section
// 18.1.1).
pub data Limits is Json { addresses: ContactCount = max_contacts, bytes: DatagramSize = 1300 }

// An address to try. The best rank is 0, and addresses of one rank may ring at once.
pub data Contact { address: Address, rank: Size }

pub data Response {
  status: Status,
  routing: List<Header>,
  identity: List<Header>,
  contacts: List<Contact> = [],  // the best first
} where contacts.size <= max_contacts, every contact in contacts { contact.rank < max_contacts }

// Whether these are the request's Via and Record-Route headers, in order. Only the first Via's
// value may differ, and only by the stamps that tell it where the request came from.
pub spec fn echoes_routing(echoed: [Header], request: Request) -> Bool {
  sent = request.headers.filter(header => header.field is :via | :record_route)
  top = sent.find_where(header => header.field is :via)
  echoed.size == sent.size and every at in 0..sent.size {
    echoed[at].field == sent[at].field
      and if top == at {
        via.has_same_hops(echoed[at].value, sent[at].value)
      } else {
        echoed[at].value == sent[at].value
      }
  }
}

// Whether these are the request's From, To, Call-ID and CSeq, once each, by which a phone matches a
// reply to its call. A request that's refused may lack one, or have a second.
pub spec fn echoes_identity(echoed: [Header], request: Request) -> Bool {
  (every header in echoed { header.field is :from | :to | :call_id | :cseq })
    and echoes_field(echoed, request, :from)
    and echoes_field(echoed, request, :to)
    and echoes_field(echoed, request, :call_id)
    and echoes_field(echoed, request, :cseq)
}

spec fn echoes_field(echoed: [Header], request: Request, field: Field) -> Bool {
  copies = echoed.filter(header => header.field == field)
  at = request.headers.find_where(header => header.field == field) else return copies.is_empty()
  sent = request.headers[at].value
  copies.size == 1
    and if field is :to and not is_tagged(sent) {
      adds_tag(copies[0].value, sent)
    } else {
      copies[0].value == sent
    }
}

spec fn is_tagged(to: [u8]) -> Bool {
  any parameter in parameters.parts_of(to)[1..] { parameters.has_name(parameter, "tag") }
}

spec fn adds_tag(echoed: [u8], sent: [u8]) -> Bool {
  start = sent + ";tag="
  start.is_prefix_of(echoed)
    and echoed.size > start.size
    and every c in echoed[start.size..] { c is '0'..='9' | 'a'..='f' }
}

pub fn response_to(request: Request, source: addr.Endpoint, status: Status) -> Response {
  Response {
    status,
    routing: routing_headers(request, source),
    identity: identity_headers(request),
  }
}

fn routing_headers(request: Request, source: addr.Endpoint) -> List<Header> {
  claim echoes_routing(result, request)

  var headers = request.headers.filter(header => header.field.is_routing)
  if headers.find_where(header => header.field == :via) is some(top) {
    headers[top].value = via.stamped(headers[top].value, source)
  }

  headers
}

fn identity_headers(request: Request) -> List<Header> {
  claim echoes_identity(result, request)

  var headers = List<Header>()
  for field in identifying_fields {
    var value = copy request.value(field) else continue
    if field == :to and not has_tag(value) { value.extend(";tag={tag_for(request)}") }
    headers.push(Header { field, value })
  }

  headers
}

fn has_tag(to: [u8]) -> Bool {
  claim result == is_tagged(to)

  parameters.split(to).1.any(parameter => parameters.is_named(parameter, "tag"))
}

// A request that's sent again has to get the same tag (RFC 3261, section 8.2.7). The tag needn't be
// secret, since no response from here starts a dialog.
fn tag_for(request: Request) -> Text {
  claim result.size > 0 and every c in result { c is '0'..='9' | 'a'..='f' }

  var hash = xxh.Xxh64.new()
  for header in request.headers { hash.add(header.value) }
  codec.hex(hash.digest().be_bytes())
}

// Adds addresses from the top of the ranking, and stops at the first that doesn't fit, even if a
// shorter one after it would. The best is added regardless, since a large reply is better than
// none.
pub fn Response.with_contacts(take self, ranked: [Contact], limits: Limits) -> Response {
  require @contacts.is_empty()
  proved require every at, contact in ranked { contact.rank <= at }
  claim result.contacts.is_prefix_of(ranked) and result.contacts.size <= limits.addresses
  claim result.contacts.is_empty() == ranked.is_empty()
  claim result == Response { ..old self, contacts: result.contacts }
  claim result.contacts.size <= 1 or result.datagram().size <= limits.bytes

  // Nothing is dropped needlessly.
  claim if result.contacts.size < min(ranked.size, limits.addresses) {
    next = result.contacts.size
    result.datagram().size + ranked_contact(ranked[next]).size > limits.bytes
  }

  var size = @encode().size
  for at, contact in ranked.first_items(limits.addresses) {
    invariant @contacts == ranked[..at] and size == @datagram().size

    size += contact_line(contact).size
    if at > 0 and size > limits.bytes { break }
    @contacts.push(contact)
  }

  self
}

spec fn header_line(header: Header) -> [u8] { header.field.title + ": " + header.value + "\r\n" }

spec fn ranked_contact(contact: Contact) -> [u8] {
  q = if contact.rank == 0 { "1.000" } else { "0." + zero_padded(1000 - contact.rank, 3) }
  "Contact: <" + contact.address.text + ">;q=" + q + "\r\n"
}

spec fn contact_lines(contacts: [Contact]) -> [u8] {
  last = contacts.last() else return []
  contact_lines(contacts[..contacts.size - 1]) + ranked_contact(last)
}

// All that's sent for this response.
pub spec fn Response.datagram(self) -> [u8] {
  "SIP/2.0 "
    + signed_decimal(@status.code)
    + " "
    + @status.reason
    + "\r\n"
    + @routing.flat_map(header_line)
    + @identity.flat_map(header_line)
    + contact_lines(@contacts)
    + last_lines(@status)
}

pub fn Response.encode(self) -> List<u8> {
  claim result == @datagram()

  var bytes = "SIP/2.0 {@status.code} {@status.reason}\r\n".into_bytes()
  write_headers(edit bytes, @routing)
  write_headers(edit bytes, @identity)
  for contact in @contacts { bytes.extend(contact_line(contact)) }

  bytes.extend(last_lines(@status))
  bytes
}

fn last_lines(status: Status) -> Str {
  if status is :ok | :method_not_allowed {
    "Allow: INVITE, ACK, CANCEL, OPTIONS\r\nContent-Length: 0\r\n\r\n"
  } else {
    "Content-Length: 0\r\n\r\n"
  }
}

fn write_headers(edit bytes: List<u8>, headers: [Header]) {
  claim bytes == old bytes + headers.flat_map(header_line)

  for header in headers {
    bytes.extend(header.field.title)
    bytes.extend(": ")
    bytes.extend(header.value)
    bytes.extend("\r\n")
  }
}

// The next call's list may differ. With no expiry, a phone uses an address only for this call (RFC
// 3261, section 21.3.3).
fn contact_line(contact: Contact) -> Text {
  require contact.rank < max_contacts
  claim result == ranked_contact(contact)

  thousandths = 1000 - contact.rank
  "Contact: <{contact.address.text}>;q={thousandths / 1000}.{(thousandths % 1000).zero_pad(3)}\r\n"
}
