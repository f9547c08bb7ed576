// The office's names, and where the calls to each should go.
import unicode
import ./uri { Address }

// A name is given by its place in the directory's entries.
pub type Target = name(Size) | address(Address)

// A person, a team, or any other name that can be dialed.
pub data Entry {
  ring: List<Target> = [],     // a person's phones, or a team's members
  forward: List<Target> = [],  // replaces `ring`, unless it's empty
  backup: List<Target> = [],   // for when nobody answers
  is_away: Bool = false,
}

// Where an entry sends its calls at the moment.
pub data Route { first: [Target], fallbacks: [Target] }

pub fn Entry.route(self) -> Route {
  if not @forward.is_empty() { return Route { first: @forward, fallbacks: @backup } }
  Route { first: if @is_away { [] } else { @ring[..] }, fallbacks: @backup }
}

// `positions` has the place in `entries` of each name, under its `unicode.name_key`.
pub data Directory { entries: List<Entry>, positions: Map<Text, Size> }
  where every _, position in positions { position < entries.size }

pub fn Directory.find(self, name: [u8]) -> Size? {
  @positions.get(unicode.name_key(try name.utf8()))
}
