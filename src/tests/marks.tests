// How `{dialed}` is filled in. Its mistakes are in startup.tests, and its effect on a draw is in
// shared_teams.tests.
import net
import tasks
import server/scenarios { udp_listen_at }
import ../main { send, with_directory }
import ../redirector { answer, dial, monday_night, offered_by, reply_from }
import ../request as requests
import ../samples {
  contacts_in, directory_of, in_brief, sample_request, sample_with, source, with_mailboxes,
}

test "a call to a team ends in the team's mailbox, however it's dialed" {
  datagram = sample_request(each("INVITE", "OPTIONS"), "sip:{each("sales", "%53ALES;x=1")}@office")
  request = requests.parse(datagram) else panic("it wasn't read")
  reply = answer(directory_of(with_mailboxes(sample_with())), request, source, Moment.epoch())
    else panic("there's no reply")
  expect in_brief(contacts_in(reply.encode().utf8_lossy()))
    == "ann 1.000, bob 0.999, mobile 0.998, sales 0.997"
  expect reply.contacts[3].address.text == "sip:sales@10.0.0.3"

  together = directory_of(with_mailboxes(sample_with(sales: `"style": "together"`)))
  expect dial(together, "sales") == "ann 1.000, bob 1.000, mobile 0.999, sales 0.998"
}

test "each name gets its own mailbox, through any teams and forwards" {
  office = directory_of(with_mailboxes(sample_with()))
  expect offered_by(office, "bob") == ["sip:bob@10.0.0.12 1.000", "sip:bob@10.0.0.3 0.999"]
  expect offered_by(office, "cat") == ["sip:bob@10.0.0.12 1.000", "sip:cat@10.0.0.3 0.999"]
  expect offered_by(office, "reception", monday_night) == ["sip:reception@10.0.0.3 1.000"]
  expect offered_by(office, "voicemail") == ["sip:voicemail@10.0.0.3 1.000"]
  expect reply_from(office, "dev").starts_with("SIP/2.0 480 ")
  expect reply_from(office, "nobody").starts_with("SIP/2.0 404 ")
}

test "a name is filled in as its key spells it, with escapes" {
  (key, dialed, user) = each(
    ("Front Desk", "front%20desk", "Front%20Desk"),
    ("Zoë", "ZO%C3%8B", "Zo%C3%AB"),
    ("a@b", "a%40b", "a%40b"),
    ("50%", "50%25", "50%25"),
    (`{dialed}`, "%7bdialed%7d", "%7Bdialed%7D"),
    ("*8+4_1.2-3", "*8+4_1.2-3", "*8+4_1.2-3"),
    (" Zoe\u{308}", "zo%C3%AB", "%20Zoe%CC%88"),
  )
  office =
    directory_of(with_mailboxes(sample_with(names: "\"{key}\": \{\"ring\": [\"voicemail\"]}")))
  expect offered_by(office, dialed) == ["sip:{user}@10.0.0.3 1.000"]
}

test "a name that would be a malformed user or password is escaped" {
  (key, escaped) = each(("//a", "%2F%2Fa"), ("[b]", "%5Bb%5D"))
  office =
    directory_of(sample_with(names: "\"{key}\": " + `{"ring": ["sip:{dialed}:{dialed}@pbx"]}`))
  expect offered_by(office, escaped) == ["sip:{escaped}:{escaped}@pbx 1.000"]
}

test "marks are filled in every list, and the rest of an address is sent as it's written" {
  file = with_mailboxes(sample_with(names: `
    "help": {
      "forward": ["sip:vm-{dialed};box={dialed}@PBX:5070;transport=tcp"],
      "backup": ["sip:%7Bdialed%7D@pbx", "sips:*97{dialed}@pbx"]
    }
    `))
  office = directory_of(
    file.replace(`"after_hours": ["voicemail"]`, `"after_hours": ["sip:night-{dialed}@pbx"]`)
  )
  expect offered_by(office, "help") == [
    "sip:vm-help;box=help@PBX:5070;transport=tcp 1.000",
    "sip:%7Bdialed%7D@pbx 0.999",
    "sips:*97help@pbx 0.998",
  ]
  expect offered_by(office, "reception", monday_night) == ["sip:night-reception@pbx 1.000"]
}

test "phones that dial different names at once each get that name's mailbox" with scenarios {
  with_directory(with_mailboxes(sample_with()), () => {
    names: List<Text> = ["sales", "bob", "cat", "voicemail"]
    mailboxes = tasks.map_index(names.size, at => {
      udp_listen_at("phone-{at}", net.Port(7000 + at))
      invite = sample_request("INVITE", "sip:{names[at]}@office").replace(":5070", ":{7000 + at}")
      contacts_in(send("phone-{at}", invite)).filter(contact => contact.contains("@10.0.0.3 "))
    })

    for at, q in ["0.997", "0.999", "0.999", "1.000"] {
      expect mailboxes[at] == ["sip:{names[at]}@10.0.0.3 {q}"]
    }
  })
}
