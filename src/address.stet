// Judges the addresses that the directory lists, which have stricter rules than a dialed URI.
part proofs/address

import ./destination { Destination, has_valid_maddrs, may_go_to }
import ./host { is_host, parse_bare_host }
import ./uri { Parts, Uri }

// Somewhere that a call can be tried. `text` is how the directory spells it.
pub type Address { pub readonly text: Text, pub readonly uri: Uri }
  // What's compared for repeats is the URI that's sent, and it can't break out of its header.
  claim uri.parse(@text) == @uri
  claim every c in @text.bytes { c > ' ' and c is not '<' | '>' | '"' }

  // It has no `{dialed}` mark, or any other brace.
  claim not @text.has('{') and not @text.has('}')

  // Its host is one that a phone can send to, or look up.
  claim @uri.host.text.host_kind() is some(:v4(_) | :v6(_, _) | :name)

  // Its port is one that a phone can listen on.
  claim @uri.port != 0

  // Any user, password, parameters and headers are well formed.
  claim has_valid_parts(@text)

  // There's no doubt about where a `maddr` leads.
  claim every parameter in @uri.parameters {
    if parameter.name == "maddr" { parse_bare_host(parameter.value) is not none }
  }

// What any part of an address may have, and these symbols too. `uri.parse` checks the escapes.
fn characters_with(symbols: Str) -> AsciiSet {
  ascii_set_where(c => c.is_letter() or c.is_digit() or ("-_.!~*'()%" + symbols).bytes.has(c))
}

// None of these could end the angle brackets or the line of a Contact header.
const address_characters = characters_with(";/?:@&=+$,[]")

const user_characters = characters_with("&=+$,;?/")
const password_characters = characters_with("&=+$,")
const parameter_characters = characters_with("[]/:&+$")
const header_characters = characters_with("[]/?:+$")

// A phone has to be able to call the result.
pub fn parse_address(take text: Text) -> Address? {
  if not has_only(text, address_characters) or not has_valid_parts(text) { return none }
  parsed = try uri.parse(text)
  if not is_host(parsed.host.text) or parsed.port == 0 or not has_valid_maddrs(parsed) {
    return none
  }

  Address { text, uri: parsed }
}

pub spec fn differ_only_in_user(a: [u8], b: [u8]) -> Bool {
  a.cut(':').0 == b.cut(':').0 and a.has('@') and a.cut('@').1 == b.cut('@').1
}

// Reads an address that differs from this one only in its user and password. It's quicker than
// `parse_address`, since the rest has been read and judged already.
pub fn Address.with_user_of(self, take text: Text) -> Address? {
  proved require differ_only_in_user(@text, text)

  user = try uri.split(text)?.user
  if not has_only(text, address_characters) or not is_user(user) { return none }
  proof other_parts_are_equal(@text, text)
  parsed = try @uri.with_user(user)
  Address { text, uri: parsed }
}

// An address's user has no say in where it's sent.
pub proof fn user_keeps_destination(a: Address, b: Address) {
  require differ_only_in_user(a.text, b.text)
  claim every place: Destination { may_go_to(a.uri, place) == may_go_to(b.uri, place) }

  other_parts_are_equal(a.text, b.text)
}

// Judges what's on each side of the host and port, as it's written.
fn has_valid_parts(text: [u8]) -> Bool {
  parts = uri.split(text) else return false
  if parts.user is some(user) and not is_user(user) { return false }
  are_pairs(parts.parameters, ';', parameter_characters)
    and are_pairs(parts.headers, '&', header_characters)
}

// RFC 3261 lets a user begin with `;` or `//`, but that's a slip, as in `sip://bob@pbx`.
fn is_user(text: [u8]) -> Bool {
  (user, password) = text.cut(':')
  if user.is_empty() or user.starts_with(";") or user.starts_with("//") { return false }
  if not has_only(user, user_characters) { return false }
  word = password else return true
  not word.is_empty() and has_only(word, password_characters)
}

// Judges the parameters or the headers, if there are any. Each needs a name, but needs no value.
fn are_pairs(text: [u8]?, separator: u8, allowed: AsciiSet) -> Bool {
  pairs = text else return true
  pairs.split(separator).all(pair => {
    (name, value) = pair.cut('=')
    not name.is_empty() and has_only(name, allowed) and has_only(value else "", allowed)
  })
}

fn has_only(text: [u8], allowed: AsciiSet) -> Bool { text.skip(0, allowed) == text.size }
