// The office's names, and where the calls to each should go.
import unicode
import ./uri { Address }

// A person, a team, or any other name that can be dialed.
pub data Entry { ring: List<Address> = [] }

// `positions` has the place in `entries` of each name, under its `unicode.name_key`.
pub data Directory { entries: List<Entry>, positions: Map<Text, Size> }
  where every _, position in positions { position < entries.size }

pub fn Directory.find(self, name: [u8]) -> Size? {
  @positions.get(unicode.name_key(try name.utf8()))
}
