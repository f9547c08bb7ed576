// Why a value that's put together from parts is read as those same parts.
part of parameters

// Whether the text can stand between two separators of this kind, and be read as one item.
pub spec fn is_one_item(text: [u8], separator: u8) -> Bool {
  is_balanced(text) and separator_in(text, separator) == text.size
}

pub spec fn is_one_part(text: [u8]) -> Bool { is_one_item(text, ',') and is_one_item(text, ';') }

pub proof fn joined(front: [u8], back: [u8], separator: u8) {
  require is_balanced(front)
  decreases back.size
  claim context_after(front + back) == context_after(back)
  claim separator_in(front + back, separator)
    == if separator_in(front, separator) < front.size {
      separator_in(front, separator)
    } else {
      front.size + separator_in(back, separator)
    }

  if not back.is_empty() { joined(front, back[..back.size - 1], separator) }
}

pub proof fn cut_short(value: [u8], size: Int, separator: u8) {
  require 0 <= size <= value.size
  decreases value.size
  claim separator_in(value[..size], separator) == min(separator_in(value, separator), size)

  if size < value.size { cut_short(value[..value.size - 1], size, separator) }
}

pub proof fn plain_text_is_one_part(text: [u8]) {
  require every c in text { c is not '"' | '<' | ',' | ';' }
  decreases text.size
  claim is_one_part(text)

  if not text.is_empty() { plain_text_is_one_part(text[..text.size - 1]) }
}

pub proof fn each_is_one_part(value: [u8]) {
  require is_one_item(value, ',')
  decreases value.size
  claim every part in parts_of(value) { is_one_part(part) }

  end = separator_in(value, ';')
  if end < value.size {
    joined(value[..end + 1], value[end + 1..], ',')
    each_is_one_part(value[end + 1..])
  }
}

pub proof fn one_more_part(value: [u8], part: [u8]) {
  require is_one_item(value, ','), is_one_part(part)
  decreases value.size
  claim is_one_item(value + ";" + part, ',')
  claim parts_of(value + ";" + part) == parts_of(value) + [part]

  joined(value + ";", part, ',')
  joined(value + ";", part, ';')
  end = separator_in(value, ';')
  if end < value.size {
    joined(value[..end + 1], value[end + 1..], ',')
    one_more_part(value[end + 1..], part)
  }
}
