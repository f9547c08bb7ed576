// Reads the directory from its JSON file, and checks all of it before any call relies on it.
import json { Json }
import settings
import unicode
import ./directory { Directory, Entry, Target }
import ./uri

data FileEntry is Json {
  ring: List<Text> = [],
  forward: List<Text> = [],
  backup: List<Text> = [],
  away: Bool = false,
}

pub data File is Json { names: Map<Text, FileEntry> }

pub fn load(path: Path) -> Directory fails settings.Invalid {
  to_directory(settings.json_file<File>(path))
}

fn invalid(reason: LogLine) -> settings.Invalid { settings.invalid("--directory", reason) }

pub fn to_directory(file: File) -> Directory fails settings.Invalid {
  positions = number_names(file.names.keys())
  entries = file.names.map((name, entry) => Entry {
    ring: to_targets(name, entry.ring, positions),
    forward: to_targets(name, entry.forward, positions),
    backup: to_targets(name, entry.backup, positions),
    is_away: entry.away,
  })

  Directory { entries, positions }
}

fn number_names(names: [Text]) -> Map<Text, Size> {
  var positions = Map<Text, Size>()
  for position, name in names {
    key = unicode.name_key(name)
    if key.is_empty() or key.find_in(uri.name_ends) is not none {
      fail invalid("the name {name} is blank, or has a colon or a semicolon")
    }

    if positions.get(key) is some(earlier) {
      fail invalid("the names {names[earlier]} and {name} are dialed the same way")
    }

    positions[key] = position
  }

  positions
}

// An address has a colon, and a name never does.
fn to_targets(owner: Str, texts: [Text], positions: Map<Text, Size>) -> List<Target> {
  texts.map(text => {
    if text.has(':') {
      :address(uri.parse_address(text) else fail invalid("in {owner}, {text} isn't a SIP address"))
    } else {
      position = positions.get(unicode.name_key(text))
      :name(position else fail invalid("in {owner}, {text} isn't a known name"))
    }
  })
}
