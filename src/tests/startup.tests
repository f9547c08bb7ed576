// Mistakes that stop the server from starting. Addresses that point at the server itself are in
// own_address.tests.
import server/scenarios
import ../main { before_startup, office, refusal_of }
import ../samples { sample_with, with_bob_at, with_mailboxes }

with scenarios

test "the server doesn't start with a directory that's missing or has a mistake" {
  before_startup(() => {
    expect refusal_of(none)?.contains("office.json") == true
    expect refusal_of(office.replace("ring", "rnig"))?.contains("rnig") == true
  })
}

test "an entry with several mistakes is refused for its ring, style, forward and then hours" {
  (fields, problem) = each(
    (
      `"hours": "nights", "forward": ["sip:"], "style": "Shared", "ring": ["zoe"]`,
      "in bob, zoe isn't a known name",
    ),
    (
      `"hours": "nights", "forward": ["sip:"], "style": "Shared"`,
      "in bob, the style Shared isn't in_order, together or shared",
    ),
    (`"hours": "nights", "forward": ["sip:"]`, "in bob, sip: isn't a SIP address"),
    (`"hours": "nights"`, "in bob, the hours nights aren't known"),
  )
  file = sample_with().replace(`"ring": ["sip:bob@10.0.0.12"]`, fields)
  before_startup(() => { expect refusal_of(file)?.contains(problem) == true })
}

test "a mistake in a style or its shares stops the server from starting, and names the entry" {
  fields = each(
    `"style": "Together"`,
    `"shares": {"ann": 2}`,
    `"style": "shared", "shares": {"voicemail": 2}`,
    `"style": "shared", "shares": {"ann": 2, "Ann": 3}`,
    `"style": "shared", "shares": {"ann": 0}`,
    `"style": "shared", "shares": {"ann": 11}`,
  )
  before_startup(() => {
    expect refusal_of(sample_with(sales: fields))?.contains("in sales, ") == true
  })
}

test "a style or a share of the wrong type, or a repeated key, stops the server from starting" {
  (fields, problem) = each(
    (`"style": null`, "sales.style is null"),
    (`"style": 1`, "sales.style must be a string"),
    (`"style": "shared", "shares": ["ann"]`, "sales.shares must be an object"),
    (`"style": "shared", "shares": {"ann": 2, "ann": 3}`, "sales.shares.ann appears twice"),
    (`"style": "shared", "shares": {"ann": 0.5}`, "sales.shares.ann must be a whole number"),
    (`"style": "shared", "shares": {"ann": 2.0}`, "sales.shares.ann must be a whole number"),
    (`"style": "shared", "shares": {"ann": "2"}`, "sales.shares.ann must be a whole number"),
    (`"style": "shared", "shares": {"ann": 99999999999999999999}`, "sales.shares.ann is out of"),
  )
  before_startup(() => {
    expect refusal_of(sample_with(sales: fields))?.contains(problem) == true
  })
}

test "any other field of the wrong type is refused with the file's name and the line" {
  file = sample_with().replace(`"ring": ["sip:bob@10.0.0.12"]`, `"away": "yes"`)
  before_startup(() => {
    expect refusal_of(file) == "error: \"office.json\":8: away must be true or false\n"
  })
}

test "a malformed address stops the server from starting, and names the entry" {
  address = each(
    "sip:bob@10.0.0.12;sip:bob@10.0.0.22",
    "sip:[dialed]@10.0.0.3",
    "sip:bob@10.0.0.12;transport==tcp",
    "sip:bob@h?a=b=c",
    "sip:bob@h?to=a@b",
    "sip:a:b:c@h",
    "sip::bob@10.0.0.12",
    `sip::{dialed}@10.0.0.3`,
    "sip:;x@h",
    "sip:bob@10.0.0.12;=",
    "sip:bob@h;=tcp",
    "sip:bob@h?",
    "sip:bob@h?a=1&",
    "sip:bob@h?=1",
    "sip:bob@10.0.0.12:0",
    "sips:h:00",
    "sip://bob@10.0.0.12",
  )
  before_startup(() => {
    expect refusal_of(with_bob_at(address))?.contains("in bob, ") == true
  })
}

test "a mistake in a marked address stops the server from starting, and names the entry" {
  address = each(
    `sip:{dialed}`,
    `sip:m@{dialed}`,
    `sip:m@pbx;box={dialed}`,
    `sip:{Dialed}@pbx`,
    `sip:{dialed@pbx`,
    `sip:%4{dialed}@pbx`,
    `sip:{dialed}@10.0.0.1`,
  )
  file = with_mailboxes(sample_with()).replace(`sip:{dialed}@10.0.0.3`, address)
  before_startup(() => { expect refusal_of(file)?.contains("in voicemail, ") == true })
}
