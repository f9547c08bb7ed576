// Reads the directory from its JSON file, and checks all of it before any call relies on it.
import io
import json { Json }
import settings
import time { Date }
import tzdata
import unicode
import zone { Zone }
import ./destination { Destination, parse_destination }
import ./directory { Directory, Entry, Style, Target }
import ./hours { Hours, Period, line_includes, parse_periods, periods_include }
import ./lottery { Share }
import ./response { Limits }
import ./sharing { tickets_for }
import ./template { Template }

data FileEntry is Json {
  ring: List<Text> = [],
  forward: List<Text> = [],
  backup: List<Text> = [],
  away: Bool = false,
  hours: Text? = none,
  after_hours: List<Text> = [],
  style: Text = "in_order",
  shares: Map<Text, Int> = Map(),
}

data FileHours is Json { open: List<Text>, holidays: List<Date> = [] }

pub data File is Json {
  time_zone: Text? = none,
  hours: Map<Text, FileHours> = Map(),
  reply_limits: Limits = Limits {},
  own_hosts: List<Text> = [],
  names: Map<Text, FileEntry>,
}

// Whether these hours are open just when the file says.
spec fn are_hours_of(hours: Hours, written: FileHours) -> Bool {
  hours.holidays == written.holidays and every day in 0..7 {
    every minute in 0..24 * 60 {
      periods_include(hours.periods, day, minute)
        == any line in written.open { line_includes(line, day, minute) }
    }
  }
}

// Whether these are the listed addresses and names, in their order.
spec fn are_targets_of(targets: [Target], written: [Text], positions: Map<Text, Size>) -> Bool {
  targets.size == written.size and every at in 0..written.size {
    match targets[at] {
      :template(template) => template.written() == written[at]
      :name(position) => positions.get(unicode.name_key(written[at])) == position
    }
  }
}

spec fn is_entry_of(
  entry: Entry,
  written: FileEntry,
  positions: Map<Text, Size>,
  hours: Map<Text, FileHours>,
) -> Bool {
  are_targets_of(entry.ring, written.ring, positions)
    and are_targets_of(entry.forward, written.forward, positions)
    and are_targets_of(entry.backup, written.backup, positions)
    and are_targets_of(entry.after_hours, written.after_hours, positions)
    and entry.is_away == written.away
    and entry.style.name == written.style
    and if written.hours is some(name) {
      entry.hours is some(own) and hours.get(name) is some(named) and are_hours_of(own, named)
    } else {
      entry.hours is none
    }
}

// Whether each of the names can be looked up, and nothing else can.
spec fn are_positions_of(positions: Map<Text, Size>, names: [Text]) -> Bool {
  (every at, name in names { positions.get(unicode.name_key(name)) == at })
    and every key, at in positions { at < names.size and unicode.name_key(names[at]) == key }
}

pub fn load(path: Path, listening_at: Destination) -> Directory fails settings.Invalid {
  to_directory(read_file(path), listening_at)
}

fn read_file(path: Path) -> File fails settings.Invalid {
  settings.json_file<File>(path) catch by_line {
    if bad_field_in(path) is some((field, error)) and must_name_its_entry(field) {
      fail invalid("the field {field} {error.reason}")
    }

    fail by_line
  }
}

// NOTES.md promises that every mistake in a style or its shares names the entry, even one that the
// JSON reader finds, such as a share of 1.5. For other fields, it promises the line.
fn must_name_its_entry(field: Str) -> Bool {
  field.ends_with(".style") or field.ends_with(".shares") or field.contains(".shares.")
}

// Finds the entry's field that `json_file` refused, such as `sales.shares.ann`. That takes a second
// reading of the file, which a pipe doesn't allow.
fn bad_field_in(path: Path) -> (Text, json.Error)? {
  if (io.stat(path) catch _ { none })?.kind != :file { return none }
  _ = json.decode_strict<File>(io.read(path) catch _ { return none }) catch error {
    field: Text = try error.path.strip_prefix("names.")
    return (field, error)
  }

  none
}

fn invalid(reason: LogLine) -> settings.Invalid { settings.invalid("--directory", reason) }

pub fn to_directory(file: File, listening_at: Destination) -> Directory fails settings.Invalid {
  // Each name has the lists, the absence, the style and the hours that the file gives it.
  claim if succeeds {
    result.entries.size == file.names.size and every at, name in file.names.keys() {
      is_entry_of(result.entries[at], file.names[name], result.positions, file.hours)
    }
  }

  claim if succeeds { result.entries.map(entry => entry.name) == file.names.keys() }
  claim if succeeds { are_positions_of(result.positions, file.names.keys()) }
  claim if succeeds { result.reply_limits == file.reply_limits }
  claim if succeeds {
    result.own_hosts.has(listening_at) and every text in file.own_hosts {
      parse_destination(text) is some(own) and result.own_hosts.has(own)
    }
  }

  own_hosts = own_hosts_of(file, listening_at)
  names = file.names.keys()
  positions = number_names(names)
  var schedules = Map<Text, Frozen<Hours>>()
  for name, hours in file.hours {
    invariant every done, own in schedules {
      file.hours.get(done) is some(named) and are_hours_of(own, named)
    }

    schedules[name] = Frozen.of(to_hours(name, hours))
  }

  var entries = List<Entry>()
  for at, name in names {
    invariant entries.size == at and every done in 0..at {
      is_entry_of(entries[done], file.names[names[done]], positions, file.hours)
    }

    entries.push(to_entry(name, file.names[name], positions, schedules, own_hosts))
  }

  Directory {
    entries,
    positions,
    time_zone: time_zone_of(file),
    reply_limits: file.reply_limits,
    own_hosts,
  }
}

fn to_entry(
  name: Str,
  entry: FileEntry,
  positions: Map<Text, Size>,
  schedules: Map<Text, Frozen<Hours>>,
  own_hosts: Set<Destination>,
) -> Entry {
  proved require every _, position in positions { position < positions.size }
  claim if succeeds {
    result.only_names_below(positions.size) and result.avoids(own_hosts)
  }

  reader = ListReader { owner: name, positions, own_hosts }
  ring = reader.to_targets(entry.ring)
  style = style_of(name, entry)
  Entry {
    name,
    ring,
    forward: reader.to_targets(entry.forward),
    backup: reader.to_targets(entry.backup),
    is_away: entry.away,
    hours: hours_of(name, entry, schedules),
    after_hours: reader.to_targets(entry.after_hours),
    style,
    tickets: if style is :shared {
      tickets_for(name, ring, shares_of(name, entry, ring, positions))
    } else {
      []
    },
  }
}

fn own_hosts_of(file: File, listening_at: Destination) -> Set<Destination> {
  claim if succeeds {
    result.has(listening_at)
      and every text in file.own_hosts { parse_destination(text) is some(own) and result.has(own) }
  }

  var hosts = Set.of([listening_at])
  for text in file.own_hosts {
    host = parse_destination(text)
      else fail invalid("in own_hosts, {text} isn't a host with an optional port from 1 to 65535")
    hosts.add(host)
  }

  hosts
}

fn time_zone_of(file: File) -> Zone {
  if file.time_zone is some(name) {
    return tzdata.load(name) else fail invalid("the time zone {name} isn't known")
  }

  if not file.hours.is_empty() {
    fail invalid("hours need a time_zone, such as Europe/London")
  }

  Zone.new_utc()
}

fn to_hours(name: Str, hours: FileHours) -> Hours {
  claim if succeeds { are_hours_of(result, hours) }

  var periods = List<Period>()
  for line in hours.open {
    periods += parse_periods(line)
      else fail invalid("in the hours {name}, {line} isn't like mon-fri 09:00-17:30")
  }

  Hours { periods, holidays: hours.holidays }
}

fn hours_of(owner: Str, entry: FileEntry, schedules: Map<Text, Frozen<Hours>>) -> Frozen<Hours>? {
  if entry.hours is some(name) {
    return schedules.get(name) else fail invalid("in {owner}, the hours {name} aren't known")
  }

  if not entry.after_hours.is_empty() { fail invalid("in {owner}, after_hours needs hours") }
  none
}

fn style_of(owner: Str, entry: FileEntry) -> Style {
  style = Style.from_name(entry.style)
    else fail invalid("in {owner}, the style {entry.style} isn't in_order, together or shared")
  if style is not :shared and not entry.shares.is_empty() {
    fail invalid("in {owner}, shares need the style shared")
  }

  style
}

// Returns the shares that are given, each under its name's position.
fn shares_of(
  owner: Str,
  entry: FileEntry,
  ring: [Target],
  positions: Map<Text, Size>,
) -> Map<Size, Share> {
  members =
    Set.of(ring.filter_map(target => if target is :name(position) { position } else { none }))
  var shares = Map<Size, Share>()
  for name, share in entry.shares {
    position = positions.get(unicode.name_key(name))
    if position is not some(member) or not members.has(member) {
      fail invalid("in {owner}, {name} has a share, but isn't a name in its ring")
    }

    if shares.has(member) { fail invalid("in {owner}, {name} has two shares") }
    shares[member] =
      Share.of(share) else fail invalid("in {owner}, the share of {name} isn't from 1 to 10")
  }

  shares
}

fn number_names(names: [Text]) -> Map<Text, Size> {
  claim if succeeds {
    result.size == names.size and every _, position in result { position < result.size }
  }

  claim if succeeds { are_positions_of(result, names) }

  var positions = Map<Text, Size>()
  for position, name in names {
    key = unicode.name_key(name)
    if key.is_empty() or key.has(':') or key.has(';') {
      fail invalid("the name {name} is blank, or has a colon or a semicolon")
    }

    if positions.get(key) is some(earlier) {
      fail invalid("the names {names[earlier]} and {name} are dialed the same way")
    }

    positions[key] = position
  }

  positions
}

// Reads the lists of one entry. A mistake in any of them names `owner`.
data ListReader { owner: Str, positions: read Map<Text, Size>, own_hosts: read Set<Destination> }

// An address has a colon, and a name never does.
fn ListReader.to_targets(self, texts: [Text]) -> List<Target> {
  proved require every _, position in @positions { position < @positions.size }
  claim if succeeds {
    every target in result {
      target.is_below(@positions.size) and target.avoids(@own_hosts)
    }
  }

  claim if succeeds { are_targets_of(result, texts, @positions) }

  texts.map(text => {
    if text.has(':') {
      :template(@to_template(text))
    } else {
      position = @positions.get(unicode.name_key(text))
      :name(position else fail invalid("in {@owner}, {text} isn't a known name"))
    }
  })
}

// A loop through this server's own address would never end, since each request starts afresh.
fn ListReader.to_template(self, text: Str) -> Template {
  listed = template.parse(text) catch mistake {
    fail match mistake {
      :misplaced_mark =>
        invalid("in {@owner}, {text} can only have \{dialed} between its scheme's colon and an @")
      :not_an_address => invalid("in {@owner}, {text} isn't a SIP address")
    }
  }

  if listed.points_at(@own_hosts) {
    fail invalid("in {@owner}, {text} points at this server, so list the person by name")
  }

  listed
}
