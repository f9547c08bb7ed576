// SIP URIs, such as `sip:ann@10.0.0.11:5060;transport=tcp` (RFC 3261, section 19.1).
import addr
import ./host { Host, is_host, parse_bare_host, parse_host_and_port }

// The parts are in a standard form, so that two spellings of one URI are equal. Each is split off
// before its escapes are decoded, since an escaped separator doesn't separate anything.
pub type Uri {
  is_secure: Bool,
  user: User,
  host: Host,
  port: u16?,
  parameters: List<Pair>,
  headers: List<Pair>,  // for the phone to add to its call, as in `?Subject=lunch`
}

// As in `101;phone-context=office:pin`. The name is empty if the URI has no user.
data User { name: List<u8>, parameters: List<Pair>, password: List<u8>? }

// A parameter or a header. Its value is empty if it has none. Only a user's parameters keep
// `has_equals_sign`, since after the host, `;lr=` means the same as `;lr`.
data Pair is Ordered { name: List<u8>, value: List<u8>, has_equals_sign: Bool = false }

// The user as it's written, if it has no escapes.
spec fn User.written(self) -> [u8] {
  @name + @parameters.flat_map(as_suffix) + if @password is some(word) { ":" + word } else { "" }
}

spec fn as_suffix(parameter: Pair) -> [u8] {
  ";" + parameter.name + if parameter.has_equals_sign { "=" + parameter.value } else { "" }
}

// A URI's text, cut at its separators: `scheme:user@host_and_port;parameters?headers`. A part is
// none if its separator is missing, and the user includes any password.
pub data Parts { scheme: [u8], user: [u8]?, host_and_port: [u8], parameters: [u8]?, headers: [u8]? }

pub fn split(text: [u8]) -> Parts? {
  (scheme, after_scheme) = text.cut(':')
  (first, after_user) = (try after_scheme).cut('@')
  (before_headers, headers) = (after_user else first).cut('?')
  (host_and_port, parameters) = before_headers.cut(';')
  user = if after_user is none { none } else { some(first) }
  Parts { scheme, user, host_and_port, parameters, headers }
}

// Whether this is `sip:user@host`, in which the host may be followed by a port, parameters and
// headers. It has no escapes.
pub spec fn is_plain_uri(text: [u8], user: [u8]) -> Bool {
  (scheme, some(after_scheme)) = text.cut(':') else return false
  (before_host, some(after_user)) = after_scheme.cut('@') else return false
  host_and_port = after_user.cut('?').0.cut(';').0
  scheme.equals_no_case_ascii("sip")
    and before_host == user
    and addr.host_and_port_of(host_and_port) is not none
    and every c in text { c < 128 and c != '%' }
}

pub fn parse(text: [u8]) -> Uri? {
  claim every user: List<u8> {
    if is_plain_uri(text, user) {
      result is some(uri) and uri.name() == user.cut(':').0.cut(';').0
    }
  }

  // Its suffixes and its password are kept too.
  claim every user: List<u8> {
    if is_plain_uri(text, user) { result is some(uri) and uri.user.written() == user }
  }

  parts = try split(text)
  is_secure = parts.scheme.equals_no_case_ascii("sips")
  if not is_secure and not parts.scheme.equals_no_case_ascii("sip") { return none }

  (host, port) = try addr.split_host_port(try parts.host_and_port.utf8())
  var uri = Uri {
    is_secure,
    user: try parse_user(parts.user else ""),
    host: Host(host),
    port,
    parameters: (try parse_parameters(parts.parameters)).map(in_lower_case).sorted(),
    headers: try parse_headers(parts.headers else ""),
  }

  if uri.host.is_ip { uri.drop_defaults() }
  uri
}

// No phone is taken for another because only their suffixes or passwords differ.
pub proof fn different_users_stay_apart(a: [u8], a_user: [u8], b: [u8], b_user: [u8]) {
  require a.size <= Size.max_items(), b.size <= Size.max_items()
  require is_plain_uri(a, a_user), is_plain_uri(b, b_user), a_user != b_user
  claim parse(a) != parse(b)
}

fn parse_user(text: [u8]) -> User? {
  claim if not text.has('%') { result is some(user) and user.written() == text }

  (before_password, password) = text.cut(':')
  (name, parameters) = before_password.cut(';')
  User {
    name: try name.percent_decode(),
    parameters: try parse_parameters(parameters),
    password: if password is some(escaped) { try escaped.percent_decode() } else { none },
  }
}

// Reads what follows the first semicolon, if there's one.
fn parse_parameters(written: [u8]?) -> List<Pair>? {
  claim if written is none { result is some(parameters) and parameters.is_empty() }
  claim if written is some(text) and not text.has('%') {
    result is some(parameters) and parameters.flat_map(as_suffix) == ";" + text
  }

  var parameters = List<Pair>()
  text = written else return parameters
  parts = text.split(';').list()
  proof parts_have_no_escape(text, ';')
  for at, part in parts {
    invariant if not text.has('%') {
      parameters.flat_map(as_suffix) == if at == 0 { "" } else { ";" + parts[..at].join(";") }
    }

    parameters.push(try parse_pair(part))
  }

  proof parts_rejoin(text, parts, ";")
  parameters
}

fn parse_pair(text: [u8]) -> Pair? {
  claim if not text.has('%') { result is some(pair) and as_suffix(pair) == ";" + text }

  (name, value) = text.cut('=')
  Pair {
    name: try name.percent_decode(),
    value: try (value else "").percent_decode(),
    has_equals_sign: value is not none,
  }
}

fn in_lower_case(parameter: Pair) -> Pair {
  Pair { name: parameter.name.lower_ascii(), value: parameter.value.lower_ascii() }
}

// Headers of one name keep their order, since that can matter, as it does for Route.
fn parse_headers(text: [u8]) -> List<Pair>? {
  claim if not text.has('%') { result is not none }

  proof parts_have_no_escape(text, '&')
  var headers = List<Pair>()
  for part in text.split('&') {
    if part.is_empty() { continue }
    header = try parse_pair(part)
    headers.push(Pair { name: header.name.lower_ascii(), value: header.value })
  }

  headers.sort_by(header => header.name[..])
  headers
}

// With an IP address, the default port and transport mean the same as none. With a host's name they
// don't, since DNS can give others (RFC 3263).
fn Uri.drop_defaults(edit self) {
  if @port == @default_port() { @port = none }
  is_secure = @is_secure
  @parameters.retain(parameter => not is_default_transport(parameter, is_secure))
}

fn Uri.default_port(self) -> u16 {
  if @is_secure or @parameters.has(transport("tls")) { 5061 } else { 5060 }
}

// sips: goes by TLS over TCP, which can be asked for by either name (RFC 3261, section 26.2.2).
fn is_default_transport(parameter: Pair, is_secure: Bool) -> Bool {
  if not is_secure { return parameter == transport("udp") }
  parameter == transport("tcp") or parameter == transport("tls")
}

fn transport(value: Str) -> Pair { Pair { name: "transport", value: value.bytes } }

// Returns the name that was dialed, without a password or a suffix such as `;phone-context=office`.
pub fn Uri.name(self) -> [u8] { @user.name }

// Where a request is sent.
pub type Destination { host: Host, port: u16 }

pub fn Destination.new(host: Str, port: u16) -> Destination {
  Destination { host: Host(host), port }
}

// Reads a host with an optional port, such as `office.example` or `[fd00::1]:5070`.
pub fn parse_destination(text: Str) -> Destination? {
  (host, port) = try parse_host_and_port(text)
  Destination(host, port else 5060)
}

pub fn Uri.destination(self) -> Destination {
  Destination { host: @host, port: @port else @default_port() }
}

// Whether a phone could send its call there. It may take any `maddr` in place of the host, and keep
// the port (RFC 3261, section 19.1.1).
pub spec fn Uri.may_go_to(self, place: Destination) -> Bool {
  place == @destination() or any parameter in @parameters {
    parameter.name == "maddr"
      and parameter.value.utf8() is some(value)
      and addr.split_host_port(value) is some((host, _))
      and place == Destination(host, @destination().port)
  }
}

// Somewhere that a call can be tried. `text` is how the directory spells it.
pub type Address { pub readonly text: Text, pub readonly uri: Uri }
  // What's compared for repeats is the URI that's sent, and it can't break out of its header.
  claim parse(@text) == @uri
  claim every c in @text.bytes { c > ' ' and c is not '<' | '>' | '"' }

  // It has no `{dialed}` mark, or any other brace.
  claim not @text.has('{') and not @text.has('}')

  // Its host is one that a phone can send to, or look up.
  claim @uri.host.text.host_kind() is some(:v4(_) | :v6(_, _) | :name)

  // Its port is one that a phone can listen on.
  claim @uri.port != 0

  // Any user, password, parameters and headers are well formed.
  claim has_valid_parts(@text)

  // There's no doubt about where a `maddr` leads.
  claim every parameter in @uri.parameters {
    if parameter.name == "maddr" { parse_bare_host(parameter.value) is not none }
  }

// Whether its host or any `maddr`, with its port, is one of these.
pub fn Address.points_at(self, places: Set<Destination>) -> Bool {
  claim result == any place in places { @uri.may_go_to(place) }

  destination = @uri.destination()
  places.has(destination) or @uri.parameters.any(parameter => {
    parameter.name == "maddr"
      and parse_bare_host(parameter.value) is some(host)
      and places.has(Destination(host, destination.port))
  })
}

// An address's user has no say in where it's sent.
pub proof fn user_keeps_destination(a: Address, b: Address) {
  require differ_only_in_user(a.text, b.text)
  claim every place: Destination { a.uri.may_go_to(place) == b.uri.may_go_to(place) }

  other_parts_are_equal(a.text, b.text)
}

// What any part of an address may have, and these symbols too. `parse` checks the escapes.
fn characters_with(symbols: Str) -> AsciiSet {
  ascii_set_where(c => c.is_letter() or c.is_digit() or ("-_.!~*'()%" + symbols).bytes.has(c))
}

// None of these could end the angle brackets or the line of a Contact header.
const address_characters = characters_with(";/?:@&=+$,[]")

const user_characters = characters_with("&=+$,;?/")
const password_characters = characters_with("&=+$,")
const parameter_characters = characters_with("[]/:&+$")
const header_characters = characters_with("[]/?:+$")

// This is stricter than `parse`, since a phone has to be able to call the result.
pub fn parse_address(text: Str) -> Address? {
  if not has_only(text, address_characters) or not has_valid_parts(text) { return none }
  uri = try parse(text)
  if not is_host(uri.host.text) or uri.port == 0 or uri.parameters.any(is_bad_maddr) { return none }
  Address { text, uri }
}

// Reads an address that differs from this one only in its user and password. It's quicker than
// `parse_address`, since the rest has been read and judged already.
pub fn Address.with_user_of(self, take text: Text) -> Address? {
  proved require differ_only_in_user(@text, text)

  user = try split(text)?.user
  if not has_only(text, address_characters) or not is_user(user) { return none }
  proof other_parts_are_equal(@text, text)
  uri = Uri { ..@uri, user: try parse_user(user) }
  Address { text, uri }
}

fn is_bad_maddr(parameter: Pair) -> Bool {
  parameter.name == "maddr" and parse_bare_host(parameter.value) is none
}

// Judges what's on each side of the host and port, as it's written.
fn has_valid_parts(text: [u8]) -> Bool {
  parts = split(text) else return false
  if parts.user is some(user) and not is_user(user) { return false }
  are_pairs(parts.parameters, ';', parameter_characters)
    and are_pairs(parts.headers, '&', header_characters)
}

// RFC 3261 lets a user begin with `;` or `//`, but that's a slip, as in `sip://bob@pbx`.
fn is_user(text: [u8]) -> Bool {
  (user, password) = text.cut(':')
  if user.is_empty() or user.starts_with(";") or user.starts_with("//") { return false }
  if not has_only(user, user_characters) { return false }
  word = password else return true
  not word.is_empty() and has_only(word, password_characters)
}

// Judges the parameters or the headers, if there are any. Each needs a name, but needs no value.
fn are_pairs(text: [u8]?, separator: u8, allowed: AsciiSet) -> Bool {
  pairs = text else return true
  pairs.split(separator).all(pair => {
    (name, value) = pair.cut('=')
    not name.is_empty() and has_only(name, allowed) and has_only(value else "", allowed)
  })
}

fn has_only(text: [u8], allowed: AsciiSet) -> Bool { text.skip(0, allowed) == text.size }

pub spec fn differ_only_in_user(a: [u8], b: [u8]) -> Bool {
  a.cut(':').0 == b.cut(':').0 and a.has('@') and a.cut('@').1 == b.cut('@').1
}

pub proof fn other_parts_are_equal(a: [u8], b: [u8]) {
  require a.size <= Size.max_items(), b.size <= Size.max_items()
  require differ_only_in_user(a, b), has_sip_scheme(a)
  claim split(a) is some(of_a)
    and split(b) is some(of_b)
    and of_b == Parts { ..of_a, user: of_b.user }

  user_ends_at_sign(a)
  user_ends_at_sign(b)
}

pub spec fn has_sip_scheme(text: [u8]) -> Bool {
  text.cut(':').0.equals_no_case_ascii("sip") or text.cut(':').0.equals_no_case_ascii("sips")
}

// A scheme has no `@`, so the one that ends the user is the first of all.
proof fn user_ends_at_sign(text: [u8]) {
  require has_sip_scheme(text), text.has('@')
  claim text.cut(':').1 is some(after_scheme) and after_scheme.cut('@').1 == text.cut('@').1
}

proof fn parts_have_no_escape(text: [u8], separator: u8) {
  claim if not text.has('%') {
    every part in text.parts(separator) { not part.has('%') }
  }
}
