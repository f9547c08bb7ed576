// Reads and compares SIP URIs, such as `sip:ann@10.0.0.11;transport=tcp` (RFC 3261, section 19.1).
import addr
import ./host { Host }

// The parts are in a standard form, so that two spellings of one URI are equal. Each is split off
// before its escapes are decoded, since an escaped separator doesn't separate anything.
pub type Uri {
  is_secure: Bool,
  user: User,
  pub readonly host: Host,
  pub readonly port: u16?,
  pub readonly parameters: List<Pair>,
  headers: List<Pair>,  // for the phone to add to its call, as in `?Subject=lunch`
}

// As in `101;phone-context=office:pin`. The name is empty if the URI has no user.
data User { name: List<u8>, parameters: List<Pair>, password: List<u8>? }

// A parameter or a header. Its value is empty if it has none. Only a user's parameters keep
// `has_equals_sign`, since after the host, `;lr=` means the same as `;lr`.
pub data Pair is Ordered { name: List<u8>, value: List<u8>, has_equals_sign: Bool = false }

// The user as it's written, if it has no escapes.
spec fn User.written(self) -> [u8] {
  @name + @parameters.flat_map(as_suffix) + if @password is some(word) { ":" + word } else { "" }
}

spec fn as_suffix(parameter: Pair) -> [u8] {
  ";" + parameter.name + if parameter.has_equals_sign { "=" + parameter.value } else { "" }
}

// A URI's text, cut at its separators: `scheme:user@host_and_port;parameters?headers`. A part is
// none if its separator is missing, and the user includes any password.
pub data Parts { scheme: [u8], user: [u8]?, host_and_port: [u8], parameters: [u8]?, headers: [u8]? }

pub fn split(text: [u8]) -> Parts? {
  (scheme, after_scheme) = text.cut(':')
  (first, after_user) = (try after_scheme).cut('@')
  (before_headers, headers) = (after_user else first).cut('?')
  (host_and_port, parameters) = before_headers.cut(';')
  user = if after_user is none { none } else { some(first) }
  Parts { scheme, user, host_and_port, parameters, headers }
}

// Whether this is `sip:user@host`, in which the host may be followed by a port, parameters and
// headers. It has no escapes.
pub spec fn is_plain_uri(text: [u8], user: [u8]) -> Bool {
  (scheme, some(after_scheme)) = text.cut(':') else return false
  (before_host, some(after_user)) = after_scheme.cut('@') else return false
  host_and_port = after_user.cut('?').0.cut(';').0
  scheme.equals_no_case_ascii("sip")
    and before_host == user
    and addr.host_and_port_of(host_and_port) is not none
    and every c in text { c < 128 and c != '%' }
}

pub fn parse(text: [u8]) -> Uri? {
  claim every user: List<u8> {
    if is_plain_uri(text, user) {
      result is some(uri) and uri.name() == user.cut(':').0.cut(';').0
    }
  }

  // Its suffixes and its password are kept too.
  claim every user: List<u8> {
    if is_plain_uri(text, user) { result is some(uri) and uri.user.written() == user }
  }

  parts = try split(text)
  is_secure = parts.scheme.equals_no_case_ascii("sips")
  if not is_secure and not parts.scheme.equals_no_case_ascii("sip") { return none }

  (host, port) = try addr.split_host_port(try parts.host_and_port.utf8())
  var uri = Uri {
    is_secure,
    user: try parse_user(parts.user else ""),
    host: Host(host),
    port,
    parameters: (try parse_parameters(parts.parameters)).map(in_lower_case).sorted(),
    headers: try parse_headers(parts.headers else ""),
  }

  if uri.host.is_ip { uri.drop_defaults() }
  uri
}

// No phone is taken for another because only their suffixes or passwords differ.
pub proof fn different_users_stay_apart(a: [u8], a_user: [u8], b: [u8], b_user: [u8]) {
  require a.size <= Size.max_items(), b.size <= Size.max_items()
  require is_plain_uri(a, a_user), is_plain_uri(b, b_user), a_user != b_user
  claim parse(a) != parse(b)
}

fn parse_user(text: [u8]) -> User? {
  claim if not text.has('%') { result is some(user) and user.written() == text }

  (before_password, password) = text.cut(':')
  (name, parameters) = before_password.cut(';')
  User {
    name: try name.percent_decode(),
    parameters: try parse_parameters(parameters),
    password: if password is some(escaped) { try escaped.percent_decode() } else { none },
  }
}

// Reads what follows the first semicolon, if there's one.
fn parse_parameters(written: [u8]?) -> List<Pair>? {
  claim if written is none { result is some(parameters) and parameters.is_empty() }
  claim if written is some(text) and not text.has('%') {
    result is some(parameters) and parameters.flat_map(as_suffix) == ";" + text
  }

  var parameters = List<Pair>()
  text = written else return parameters
  parts = text.split(';').list()
  proof parts_have_no_escape(text, ';')
  for at, part in parts {
    invariant if not text.has('%') {
      parameters.flat_map(as_suffix) == if at == 0 { "" } else { ";" + parts[..at].join(";") }
    }

    parameters.push(try parse_pair(part))
  }

  proof parts_rejoin(text, parts, ";")
  parameters
}

fn parse_pair(text: [u8]) -> Pair? {
  claim if not text.has('%') { result is some(pair) and as_suffix(pair) == ";" + text }

  (name, value) = text.cut('=')
  Pair {
    name: try name.percent_decode(),
    value: try (value else "").percent_decode(),
    has_equals_sign: value is not none,
  }
}

fn in_lower_case(parameter: Pair) -> Pair {
  Pair { name: parameter.name.lower_ascii(), value: parameter.value.lower_ascii() }
}

// Headers of one name keep their order, since that can matter, as it does for Route.
fn parse_headers(text: [u8]) -> List<Pair>? {
  claim if not text.has('%') { result is not none }

  proof parts_have_no_escape(text, '&')
  var headers = List<Pair>()
  for part in text.split('&') {
    if part.is_empty() { continue }
    header = try parse_pair(part)
    headers.push(Pair { name: header.name.lower_ascii(), value: header.value })
  }

  headers.sort_by(header => header.name[..])
  headers
}

// With an IP address, the default port and transport mean the same as none. With a host's name they
// don't, since DNS can give others (RFC 3263).
fn Uri.drop_defaults(edit self) {
  if @port == @default_port() { @port = none }
  is_secure = @is_secure
  @parameters.retain(parameter => not is_default_transport(parameter, is_secure))
}

fn Uri.default_port(self) -> u16 {
  if @is_secure or @parameters.has(transport("tls")) { 5061 } else { 5060 }
}

// sips: goes by TLS over TCP, which can be asked for by either name (RFC 3261, section 26.2.2).
fn is_default_transport(parameter: Pair, is_secure: Bool) -> Bool {
  if not is_secure { return parameter == transport("udp") }
  parameter == transport("tcp") or parameter == transport("tls")
}

fn transport(value: Str) -> Pair { Pair { name: "transport", value: value.bytes } }

// Returns the name that was dialed, without a password or a suffix such as `;phone-context=office`.
pub fn Uri.name(self) -> [u8] { @user.name }

pub fn Uri.port_or_default(self) -> u16 { @port else @default_port() }

// The same URI with another user and password, which are read from this text.
pub fn Uri.with_user(self, text: [u8]) -> Uri? { Uri { ..self, user: try parse_user(text) } }

proof fn parts_have_no_escape(text: [u8], separator: u8) {
  claim if not text.has('%') {
    every part in text.parts(separator) { not part.has('%') }
  }
}
