// Finds the parts of a header's value, as in `"Ann; Sales" <sip:ann@office;lr>;tag=1`. A separator
// doesn't count inside quotes or angle brackets.
part proofs/parameters

type Context = plain | quoted | escaped | bracketed

fn Context.after(self, c: u8) -> Context {
  match (self, c) {
    (:plain, '"') | (:escaped, _) => :quoted
    (:plain, '<') => :bracketed
    (:quoted, '\\') => :escaped
    (:quoted, '"') | (:bracketed, '>') => :plain
    else => self
  }
}

spec fn context_after(text: [u8]) -> Context {
  c = text.last() else return :plain
  match context_after(text[..text.size - 1]) {
    :plain => if c == '"' { :quoted } else if c == '<' { :bracketed } else { :plain }
    :quoted => if c == '"' { :plain } else if c == '\\' { :escaped } else { :quoted }
    :escaped => :quoted
    :bracketed => if c == '>' { :plain } else { :bracketed }
  }
}

// Whether every quote and bracket that's opened is closed again.
pub spec fn is_balanced(text: [u8]) -> Bool { context_after(text) is :plain }

// The position of the first separator, or the value's size if it has none.
pub spec fn separator_in(value: [u8], separator: u8) -> Int {
  claim 0 <= result <= value.size
  claim result == value.size or (value[result] == separator and is_balanced(value[..result]))
  claim every at in 0..result { value[at] != separator or not is_balanced(value[..at]) }

  c = value.last() else return 0
  before = value[..value.size - 1]
  if separator_in(before, separator) < before.size { return separator_in(before, separator) }
  if c == separator and is_balanced(before) { before.size } else { value.size }
}

// What comes before the first semicolon, and then each parameter.
pub spec fn parts_of(value: [u8]) -> [[u8]] {
  decreases value.size
  claim result.size > 0

  end = separator_in(value, ';')
  [value[..end]] + if end < value.size { parts_of(value[end + 1..]) } else { [] }
}

pub fn find_separator(value: [u8], separator: u8) -> Size {
  claim result <= value.size
  claim result == separator_in(value, separator)

  var context = Context.plain
  for at, c in value {
    invariant context == context_after(value[..at]) and separator_in(value[..at], separator) == at

    if context is :plain and c == separator { return at }
    context = context.after(c)
  }

  value.size
}

pub fn is_left_open(value: [u8]) -> Bool {
  claim result == not is_balanced(value)

  var context = Context.plain
  for at, c in value {
    invariant context == context_after(value[..at])

    context = context.after(c)
  }

  context is not :plain
}

// Returns what comes before the parameters, and each of them as it was written.
pub fn split(value: [u8]) -> ([u8], List<[u8]>) {
  claim [result.0] + result.1 == parts_of(value)

  first = find_separator(value, ';')
  var parameters = List<[u8]>(), rest = value[first..]
  while not rest.is_empty() {
    invariant [value[..first]]
        + parameters
        + (if rest.is_empty() { [] } else { parts_of(rest[1..]) })
      == parts_of(value)

    after = rest[1..]
    end = find_separator(after, ';')
    parameters.push(after[..end])
    rest = after[end..]
  }

  (value[..first], parameters)
}

pub spec fn has_name(parameter: [u8], name: [u8]) -> Bool {
  parameter.cut('=').0.trim().equals_no_case_ascii(name)
}

pub fn is_named(parameter: [u8], name: Str) -> Bool {
  claim result == has_name(parameter, name)

  parameter.cut('=').0.trim().equals_no_case_ascii(name)
}
