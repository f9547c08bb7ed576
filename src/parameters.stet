// Finds the parts of a header's value, as in `"Ann; Sales" <sip:ann@office;lr>;tag=1`. A separator
// doesn't count inside quotes or angle brackets.

type Context = plain | quoted | escaped | bracketed

// Returns the position of the first separator, or the value's size if it has none.
pub fn find_separator(value: [u8], separator: u8) -> Size {
  claim result <= value.size

  var context = Context.plain
  for at, c in value {
    if context is :plain and c == separator { return at }
    context = match (context, c) {
      (:plain, '"') | (:escaped, _) => :quoted
      (:plain, '<') => :bracketed
      (:quoted, '\\') => :escaped
      (:quoted, '"') | (:bracketed, '>') => :plain
      else => context
    }
  }

  value.size
}

// Returns what comes before the parameters, and each of them as it was written.
pub fn split(value: [u8]) -> ([u8], List<[u8]>) {
  first = find_separator(value, ';')
  var parameters = List<[u8]>(), rest = value[first..]
  while not rest.is_empty() {
    after = rest[1..]
    end = find_separator(after, ';')
    parameters.push(after[..end])
    rest = after[end..]
  }

  (value[..first], parameters)
}

pub fn is_named(parameter: [u8], name: Str) -> Bool {
  parameter.cut('=').0.trim().equals_no_case_ascii(name)
}
