// README.md's examples do what it says.
import json
import server/scenarios
import ../directory { Directory, Style }
import ../main { send, with_directory }
import ../redirector { dial, monday_night, offered_by }
import ../response { Limits }
import ../samples {
  contacts_in, directory_of, file_with, inserted_after, sample_file, sample_with, with_mailboxes,
}

const readme: [u8] = embed "../../README.md"

test "the call in README.md is answered, though bash sends it from any port" with scenarios {
  text = readme.utf8_lossy()
  script = text.cut_text("<<END\n").1 else panic("there's no example")
  invite = script.cut_text("END\n").0.replace("    ", "")
  with_directory(sample_file.utf8_lossy(), () => {
    offered = contacts_in(send("bash", invite))
    expect offered.size == 4 and offered == contacts_in(text.replace("    ", ""))
  })
}

test "the directory in README.md is the sample" {
  expect readme.contains(sample_with().lines().map(line => "    {line}\n").join(""))
}

// The `voicemail` entry that README.md tells an office to copy.
fn readme_voicemail() -> Text {
  text = readme.utf8_lossy()
  text.lines().first_where(line => line.starts_with(`    "voicemail": `))
    else panic("there's no example")
}

test "the voicemail in README.md answers after a team's human backup" {
  file = sample_with(names: `"boss": {"ring": ["sip:boss@10.0.0.20"]}`)
    .replace(`"backup": ["voicemail"]`, `"backup": ["boss", "voicemail"]`)
  office = directory_of(with_mailboxes(file, readme_voicemail()))
  expect offered_by(office, "sales") == [
    "sip:ann@10.0.0.11 1.000",
    "sip:bob@10.0.0.12 0.999",
    "sip:+447700900123@10.0.0.2 0.998",
    "sip:boss@10.0.0.20 0.997",
    "sip:sales@10.0.0.3 0.996",
  ]
  expect offered_by(office, "bob") == ["sip:bob@10.0.0.12 1.000", "sip:bob@10.0.0.3 0.999"]
  expect offered_by(office, "reception", monday_night) == ["sip:reception@10.0.0.3 1.000"]

  // This is the limit that README.md gives.
  with_home = inserted_after(file, `"boss": {`, `"backup": ["sip:home@h"]`)
  expect dial(directory_of(with_mailboxes(with_home, readme_voicemail())), "sales")
    .ends_with("boss 0.997, sales 0.996, home 0.995")
}

test "a closed boss's after_hours can come after the voicemail in README.md" {
  boss = `"boss": {"ring": ["sip:boss@h"], "hours": "never", "after_hours": ["sip:home@h"]}`
  file = inserted_after(sample_with(names: boss), `"hours": {`, `"never": {"open": []}`)
    .replace(`"backup": ["voicemail"]`, `"backup": ["boss", "voicemail"]`)
  expect offered_by(directory_of(with_mailboxes(file, readme_voicemail())), "sales") == [
    "sip:ann@10.0.0.11 1.000",
    "sip:bob@10.0.0.12 0.999",
    "sip:+447700900123@10.0.0.2 0.998",
    "sip:sales@10.0.0.3 0.997",
    "sip:home@h 0.996",
  ]
}

// What a list can have. None of these people has a backup, which could come after the mailbox.
table Cover | item: Str {
  mailbox   | "voicemail"
  phone     | "sip:mobile@h"
  person    | "boss"
  forwarded | "deputy"
  team      | "managers"
}

const covers = `
  "boss": {"ring": ["sip:boss@h"]},
  "deputy": {"forward": ["sip:home@h"]},
  "managers": {"ring": ["boss", "sip:manager@h"], "style": "together"}
  `

fn list_of(items: [Cover]) -> Text { json.encode(items.map(cover => copy cover.item)) }

test "the voicemail in README.md answers last, whichever backups in a team have it" (
  member_backups: List<List<Cover>>,
  team_backup: List<Cover>,
  style: Style,
) {
  members = List.filled_by(member_backups.size, at => "m{at}")
  var entries = "{covers}, {readme_voicemail()}, \"sales\": \{\"style\": \"{style.name}\", "
    + "\"ring\": {json.encode(members)}, \"backup\": {list_of(team_backup + [:mailbox])}}"
  for at, backup in member_backups {
    entries += ", \"m{at}\": \{\"ring\": [\"sip:m{at}@h\"], \"backup\": {list_of(backup)}}"
  }

  office = Directory { ..directory_of(file_with(entries)), reply_limits: Limits { bytes: 65_507 } }
  offered = offered_by(office, "sales")
  (last, q) = offered[offered.size - 1].cut(' ')
  expect last == "sip:sales@10.0.0.3" and offered.count(one => one.cut(' ').1 == q) == 1
}
