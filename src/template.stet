// An address as the directory lists it, in which `{dialed}` stands for the name that was dialed.
import ./uri { Address, Destination, Uri }

const mark = `{dialed}`

// None of these separates the parts of an address, or begins an escape.
const unescaped =
  ascii_set_where(c => c is 'a'..='z' | 'A'..='Z' | '0'..='9' | '-' | '_' | '.' | '+' | '*')

// A call copies every template that it meets, so the large part is shared.
pub type Template {
  marked: Text?,            // as it's written, if it has a mark
  sample: Frozen<Address>,  // with `x` in each mark's place
}

pub spec fn Template.written(self) -> [u8] { @marked else @sample.text }

// Whether the address is this one as it's written, with the escaped name in each mark's place.
pub spec fn Template.gives(self, address: Address, name: [u8]) -> Bool {
  address.text == @written().replace(mark, name.percent_encoded(unescaped, false))
}

pub type Mistake = misplaced_mark | not_an_address

pub fn parse(text: Str) -> Template fails Mistake {
  if has_misplaced_mark(text) { fail :misplaced_mark }
  sample = uri.parse_address(text.replace(mark, "x")) else fail :not_an_address
  Template { marked: if text.contains(mark) { text } else { none }, sample: Frozen.of(sample) }
}

// With no `@`, there's no place for a mark.
fn has_misplaced_mark(text: Str) -> Bool {
  text.cut(':').0.contains(mark) or (text.cut('@').1 else text).contains(mark)
}

// The address that's offered to someone who dialed this name, which can't be empty.
pub fn Template.filled(self, name: Str) -> Address {
  text = @marked else return @sample
  uri.parse_address(text.replace(mark, name.percent_encode(unescaped)))
    else panic("an escaped name can go wherever an x can")
}

// This is the same whatever is dialed.
pub fn Template.destination(self) -> Destination { @sample.uri.destination() }

// Two templates have the same key if they give the same address whatever is dialed. It takes two
// names to tell that, since one of them could be written out where the other template has a mark.
pub fn Template.key(self) -> (Uri, Uri?) {
  (@sample.uri, if @marked is none { none } else { @filled("y").uri })
}
