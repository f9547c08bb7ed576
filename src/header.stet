// The headers that this server reads or copies. It ignores all others.

// `letter` is the short form of the name, or is empty if there isn't one.
pub table Field  | title: Str       | letter: Str | is_routing: Bool {
  via            | "Via"            | "v"         | true
  record_route   | "Record-Route"   | ""          | true
  from           | "From"           | "f"         | false
  to             | "To"             | "t"         | false
  call_id        | "Call-ID"        | "i"         | false
  cseq           | "CSeq"           | ""          | false
  content_length | "Content-Length" | "l"         | false
}

// A request has exactly one of each of these, and its response repeats them.
pub const identifying_fields: [Field; 4] = [:from, :to, :call_id, :cseq]

// The value is bytes, since older phones don't always write a caller's name in UTF-8.
pub data Header { field: Field, value: List<u8> }

const token_symbols = ascii_set("-.!%*_+`'~")

// Methods and the names of headers are tokens (RFC 3261, section 25.1).
pub fn is_token(word: [u8]) -> Bool {
  not word.is_empty() and word.all(c => c.is_letter() or c.is_digit() or token_symbols.has(c))
}

pub fn field_named(name: [u8]) -> Field? {
  if name.is_empty() { return none }
  Field.all.first_where(field => {
    name.equals_no_case_ascii(field.title) or name.equals_no_case_ascii(field.letter)
  })
}
