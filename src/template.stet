// An address as the directory lists it, in which `{dialed}` stands for the name that was dialed.
part proofs/template

import ./address { Address, parse_address, user_keeps_destination }
import ./destination { Destination, may_go_to }
import ./uri { Uri }

const mark = `{dialed}`

// None of these separates the parts of an address, or begins an escape.
const unescaped =
  ascii_set_where(c => c is 'a'..='z' | 'A'..='Z' | '0'..='9' | '-' | '_' | '.' | '+' | '*')

// A call copies every template that it meets, so the large part is shared.
pub type Template {
  marked: Text?,            // as it's written, if it has a mark
  sample: Frozen<Address>,  // with `x` in each mark's place
}
  claim if @marked is some(text) {
    has_marks_only_in_user(text) and @sample.text == text.bytes.replace(mark, "x")
  }

spec fn has_marks_only_in_user(text: [u8]) -> Bool {
  not text.cut(':').0.contains(mark) and text.cut('@').1 is some(rest) and not rest.contains(mark)
}

pub spec fn Template.written(self) -> [u8] { @marked else @sample.text }

// Whether the address is this one as it's written, with the escaped name in each mark's place.
pub spec fn Template.gives(self, address: Address, name: [u8]) -> Bool {
  address.text == @written().replace(mark, name.percent_encoded(unescaped, false))
}

pub type Mistake = misplaced_mark | not_an_address

pub fn parse(text: Str) -> Template fails Mistake {
  claim if succeeds { result.written() == text }

  if has_misplaced_mark(text) { fail :misplaced_mark }
  sample = parse_address(text.replace(mark, "x")) else fail :not_an_address
  Template { marked: if text.contains(mark) { text } else { none }, sample: Frozen.of(sample) }
}

// With no `@`, there's no place for a mark.
fn has_misplaced_mark(text: Str) -> Bool {
  text.cut(':').0.contains(mark) or (text.cut('@').1 else text).contains(mark)
}

// The address that's offered to someone who dialed this name, which can't be empty.
pub fn Template.filled(self, name: Str) -> Address {
  claim @gives(result, name)

  text = @marked else return @sample
  proof name_stays_in_user(self, name)
  proof name_stays_in_user(self, "x")
  @sample.with_user_of(text.replace(mark, name.percent_encode(unescaped)))
    else panic("an escaped name can go wherever an x can")
}

// No name can send a call elsewhere, or leave a mark behind. This is about the text that's made, so
// it doesn't rest on `filled` reading that again.
pub proof fn name_stays_in_user(template: Template, name: [u8]) {
  spec before = template.written()
  spec after = before.replace(mark, name.percent_encoded(unescaped, false))
  claim after.cut(':').0 == before.cut(':').0 and after.cut('@').1 == before.cut('@').1
  claim not after.has('{')
  claim if not before.contains(mark) { after == before }

  escaped = name.percent_encoded(unescaped, false)
  filling_keeps_cut(before, escaped, ':')
  filling_keeps_cut(before, escaped, '@')
  filling_leaves_no_brace(before, escaped)
}

pub proof fn name_keeps_destination(template: Template, address: Address, name: [u8]) {
  require template.gives(address, name)
  claim every place: Destination { may_go_to(address.uri, place) == template.may_go_to(place) }

  name_stays_in_user(template, name)
  name_stays_in_user(template, "x")
  if template.marked is not none { user_keeps_destination(address, template.sample) }
}

// This is the same whatever is dialed.
pub spec fn Template.may_go_to(self, place: Destination) -> Bool { may_go_to(@sample.uri, place) }

pub fn Template.points_at(self, places: Set<Destination>) -> Bool {
  claim result == any place in places { @may_go_to(place) }

  destination.points_at(@sample.uri, places)
}

// Two templates have the same key if they give the same address whatever is dialed. It takes two
// names to tell that, since one of them could be written out where the other template has a mark.
pub fn Template.key(self) -> (Uri, Uri?) {
  (@sample.uri, if @marked is none { none } else { @filled("y").uri })
}
