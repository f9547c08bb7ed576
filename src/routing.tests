import zone { Zone }
import ./directory { Entry, Style }
import ./hours { Hours }
import ./lottery { Ticket }
import ./samples { directory_of, file_with, local_time }

const monday_noon = "2027-01-04 12:00:00"
const draw = Draw("call-1")

fn contacts_at(office: Directory, start: Size, now: Str) -> List<Contact> {
  dialed = uri.parse("sip:a@office") else panic("not a URI")
  ranked_addresses(office, start, local_time(now), draw, dialed)
}

// Returns the addresses without their "sip:", and with a plus sign between those of one rank.
fn ranked_at(office: Directory, start: Size, now: Str) -> Text {
  var ranks = List<Text>()
  for contact in contacts_at(office, start, now) {
    text = contact.address.text.trim_prefix("sip:")
    expect ranks.size - 1 <= contact.rank <= ranks.size
    if contact.rank == ranks.size { ranks.push(text) } else { ranks[contact.rank] += "+{text}" }
  }

  ranks.join(" ")
}

// Dials "a".
fn dial_at(names: Str, now: Str) -> Text {
  office = directory_of(file_with(names))
  ranked_at(office, office.find("a") else panic("there's no a"), now)
}

fn dial(names: Str) -> Text { dial_at(names, monday_noon) }

fn dial_first(entries: [Entry]) -> Text {
  ranked_at(Directory { entries, positions: Map(), time_zone: Zone.new_utc() }, 0, monday_noon)
}

test "a team expands in its order, through the teams inside it" {
  names = `
    "a": {"ring": ["B", "sip:x", "c"]},
    "b": {"ring": ["c", "sip:b"]},
    "c": {"ring": ["sip:c"]}
    `
  expect dial(names) == "c b x"
}

test "backups come after every first choice, and a team's after its members'" {
  names = `
    "a": {"ring": ["b", "c"], "backup": ["d", "sip:voicemail"]},
    "b": {"ring": ["sip:b"], "backup": ["sip:b-mobile"]},
    "c": {"ring": ["sip:c"]},
    "d": {"ring": ["sip:d"], "backup": ["sip:d-mobile"]}
    `
  expect dial(names) == "b c b-mobile d voicemail d-mobile"
}

test "a name that's both a backup and a first choice ranks as a first choice" {
  names = `
    "a": {"ring": ["b", "c"]},
    "b": {"ring": ["sip:b"], "backup": ["sip:b-mobile", "c"]},
    "c": {"ring": ["sip:c"]}
    `
  expect dial(names) == "b c b-mobile"
}

test "forwarding takes the place of a person's own phones, even while they're away" {
  names = `
    "a": {"ring": ["sip:a"], "forward": ["b"], "away": false, "backup": ["sip:mail"]},
    "b": {"ring": ["sip:b"]}
    `
  expect dial(names) == "b mail"
  expect dial(names.replace("false", "true")) == "b mail"
}

test "the backup of someone who's away doesn't jump ahead of the rest of the team" {
  names = `
    "a": {"ring": ["b", "sip:c"]},
    "b": {"ring": ["sip:b"], "away": true, "backup": ["sip:mail"]}
    `
  expect dial(names) == "c mail"
}

test "outside someone's hours only after_hours counts, and it follows the rest of the team" {
  names = `
    "a": {"ring": ["b", "sip:c"]},
    "b": {"hours": "days", "forward": ["sip:b"], "backup": ["sip:x"], "after_hours": ["sip:mail"]}
    `
  expect dial_at(names, monday_noon) == "b c x"
  expect dial_at(names, "2027-01-04 17:00:00") == "c mail"
}

test dial {
  `"a": {"forward": ["a"]}`                       => ""
  `"a": {"ring": ["sip:a"], "forward": ["b"]}, "b": {"ring": ["sip:b"], "forward": ["a"]}` => ""
  `"a": {"forward": ["b"]}, "b": {"forward": ["a"], "backup": ["sip:mail"]}` => "mail"
  `"a": {"ring": ["sip:a"], "backup": ["b"]}, "b": {"ring": ["sip:b"], "backup": ["a"]}` => "a b"
  `"a": {"ring": ["sip:a@OFFICE", "sip:a@desk"]}` => "a@desk"
  `"a": {"ring": ["sip:10.0.0.1", "sip:y", "sip:10.0.0.1:5060"], "backup": ["sip:Y"]}` => "10.0.0.1 y"
}

test "an address that comes up again keeps its best place, and the spelling that it has there" {
  names = `
    "a": {"ring": ["b", "sip:Y", "sip:z", "sip:x"], "backup": ["sip:y", "sip:mail"]},
    "b": {"ring": ["sip:X"], "backup": ["sip:Z"]}
    `
  expect dial(names) == "X Y z mail"
}

test "a team that rings together has one rank where it stands, and its backups don't" {
  names = `
    "a": {"ring": ["sip:x", "b", "e", "sip:y"]},
    "b": {"style": "together", "ring": ["c", "d"], "backup": ["sip:mail1", "sip:mail2"]},
    "c": {"forward": ["sip:c1", "sip:c2"], "backup": ["sip:c3", "sip:c4"]},
    "d": {"style": "together", "ring": ["sip:d1", "sip:d2"]},
    "e": {"style": "together", "ring": ["sip:e1", "sip:e2"]}
    `
  expect dial(names) == "x c1+c2+d1+d2 e1+e2 y c3 c4 mail1 mail2"
}

test "a style doesn't govern forward or after_hours" {
  names = `
    "a": {
      "style": "together", "ring": ["sip:a"], "forward": ["sip:b", "sip:c"],
      "hours": "days", "after_hours": ["sip:d", "sip:e"]
    }
    `
  expect dial_at(names, monday_noon) == "b c"
  expect dial_at(names, "2027-01-04 17:00:00") == "d e"
}

test "a team keeps a rank of its own when its first addresses are left out" {
  names = `
    "a": {"ring": ["sip:x", "b", "sip:w"]},
    "b": {"style": "together", "ring": ["sip:X", "sip:a@office", "sip:y", "sip:x", "sip:z"]}
    `
  expect dial(names) == "x y+z w"
}

test "an address is left out if filling it in makes it a repeat, or the dialed URI" {
  names = `
    "A": {"ring": ["sip:{dialed}@h", "sip:A@H", "sip:x@h", "sip:%41@g", "sip:{dialed}@g", "sip:z"]}
    `
  expect dial(names) == "A@h x@h %41@g z"
  expect dial(`"a": {"ring": ["sip:{dialed}@office", "sip:z"]}`) == "z"
}

test "a filled address has the rank of its place, even in a team that rings together" {
  names = `
    "a": {"ring": ["sip:x", "b", "sip:z"]},
    "b": {"style": "together", "ring": ["sip:y", "sip:{dialed}@h"], "backup": ["sip:{dialed}@g"]}
    `
  expect dial(names) == "x y+a@h z a@g"
}

fn target_of(text: Str) -> Target { :template(template.parse(text)) }

test "a long chain in which every name is reached twice is followed to its end" {
  count = 20_000
  var entries = List.filled_by(count, at => Entry {
    name: "{at}",
    ring: [:name(at + 1), :name(at + 1), :name(0)],
  })

  entries.push(Entry { name: "last", ring: [target_of("sip:last")] })
  expect dial_first(entries) == "last"
}

// Targets 0 to 4 are names, and the others are phones. With so few, loops and repeats are common.
type SmallTarget = Int where 0 <= it <= 9

data SmallEntry {
  ring: List<SmallTarget>,
  forward: List<SmallTarget>,
  backup: List<SmallTarget>,
  after_hours: List<SmallTarget>,
  is_closed: Bool,
  is_forwarded: Bool,
  is_away: Bool,
  style: Style,
}

fn SmallEntry.tickets(self, name: Int) -> List<Ticket> {
  if @style is not :shared { return [] }
  @ring.map(next => Ticket("{name}", @ring.find(next) else panic("it's listed"), share: next + 1))
}

// A shared team is ranked as if it had been written in the order that's drawn.
fn SmallEntry.ring_for_call(self, name: Int) -> List<SmallTarget> {
  if @style is :shared { draw.order(@tickets(name)).map(at => @ring[at]) } else { @ring }
}

// A plain, recursive version of the ranking, from README.md's words.
type Model { seen: List<Int> = [], ranks: List<Text> = [], next_round: List<Int> = [] }

fn Model.visit(edit self, entries: [SmallEntry], target: Int) {
  if @seen.has(target) { return }
  @seen.push(target)
  if target >= 5 { return @ranks.push("phone{target}") }
  entry = entries[target]
  if entry.is_closed {
    for next in entry.after_hours { @next_round.push(next) }
    return
  }

  if entry.is_forwarded and not entry.forward.is_empty() {
    for next in entry.forward { @visit(entries, next) }
  } else if not entry.is_away {
    earlier = @ranks.size
    for next in entry.ring_for_call(target) { @visit(entries, next) }
    if entry.style is :together and @ranks.size > earlier {
      members = @ranks.split_off(earlier)
      @ranks.push(members.join("+"))
    }
  }

  for next in entry.backup { @next_round.push(next) }
}

fn to_targets(targets: [SmallTarget]) -> List<Target> {
  targets.map(n => if n < 5 { :name(n) } else { target_of("sip:phone{n}") })
}

fn SmallEntry.to_entry(self, name: Int) -> Entry {
  Entry {
    name: "{name}",
    ring: to_targets(@ring),
    forward: if @is_forwarded { to_targets(@forward) } else { [] },
    backup: to_targets(@backup),
    is_away: @is_away,
    hours: if @is_closed { Frozen.of(Hours { periods: [], holidays: [] }) } else { none },
    after_hours: to_targets(@after_hours),
    style: @style,
    tickets: @tickets(name),
  }
}

test "the ranking agrees with a plain version" (small: [SmallEntry; 5]) {
  var model = Model { next_round: [0] }
  while not model.next_round.is_empty() {
    for target in replace(edit model.next_round, []) { model.visit(small, target) }
  }

  entries = List.filled_by(5, name => small[name].to_entry(name))
  expect dial_first(entries) == model.ranks.join(" ")
}

test "styles don't change which phones are reached, or let a backup ring with the rest" (
  small: [SmallEntry; 5],
) {
  styled = dial_first(List.filled_by(5, name => small[name].to_entry(name)))
  plain = List.filled_by(5, name => SmallEntry { ..small[name], style: :in_order }.to_entry(name))
  expect styled.replace("+", " ").words().list().sorted()
    == dial_first(plain).words().list().sorted()

  // The phones that need no fallback fill the first ranks exactly.
  first =
    dial_first(plain.map(entry => Entry { ..entry, backup: [], after_hours: [] })).words().count()
  var count = 0
  for rank in styled.words() {
    if count < first { count += rank.split('+').count() }
  }

  expect count == first
}
