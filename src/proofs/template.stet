// Why filling in a name changes nothing but the marks.
part of template

// A separator that's in neither a mark nor the name cuts the text into the same two parts.
proof fn filling_keeps_cut(text: [u8], name: [u8], separator: u8) {
  require not mark.bytes.has(separator), not name.has(separator)
  claim text.replace(mark, name).cut(separator).0 == text.cut(separator).0.replace(mark, name)
  claim if text.cut(separator).1 is some(rest) {
    text.replace(mark, name).cut(separator).1 == some(rest.replace(mark, name))
  } else {
    text.replace(mark, name).cut(separator).1 is none
  }

  (left, right) = text.cut(separator)
  filling_adds_only_name(left, name, separator)
  if right is some(rest) { filling_splits(left, separator, rest, name) }
}

proof fn filling_splits(left: [u8], separator: u8, right: [u8], name: [u8]) {
  require not mark.bytes.has(separator)
  decreases left.size
  claim (left + [separator] + right).replace(mark, name)
    == left.replace(mark, name) + [separator] + right.replace(mark, name)

  no_mark_spans(left, separator, right)
  if left.find_bytes(mark) is some(at) {
    filling_splits(left[at + mark.size..], separator, right, name)
  }
}

proof fn no_mark_spans(left: [u8], separator: u8, right: [u8]) {
  require not mark.bytes.has(separator)
  claim (left + [separator] + right).find_bytes(mark)
    == if left.find_bytes(mark) is some(at) {
      some(at)
    } else if right.find_bytes(mark) is some(later) {
      some(left.size + 1 + later)
    } else {
      none
    }

  if left.find_bytes(mark) is some(at) { mark_is_on_one_side(left, separator, right, at) }
  if right.find_bytes(mark) is some(at) {
    mark_is_on_one_side(left, separator, right, left.size + 1 + at)
  }
}

proof fn mark_is_on_one_side(left: [u8], separator: u8, right: [u8], at: Int) {
  require not mark.bytes.has(separator)
  claim appears_at(left + [separator] + right, mark, at)
    == (appears_at(left, mark, at) or appears_at(right, mark, at - left.size - 1))
}

proof fn filling_adds_only_name(text: [u8], name: [u8], c: u8) {
  require not text.has(c), not name.has(c)
  decreases text.size
  claim not text.replace(mark, name).has(c)

  if text.find_bytes(mark) is some(at) { filling_adds_only_name(text[at + mark.size..], name, c) }
}

proof fn filling_leaves_no_brace(text: [u8], name: [u8]) {
  require not text.replace(mark, "x").has('{'), not name.has('{')
  decreases text.size
  claim not text.replace(mark, name).has('{')

  if text.find_bytes(mark) is some(at) { filling_leaves_no_brace(text[at + mark.size..], name) }
}
