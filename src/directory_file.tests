import ./samples { directory_of, file_with, sample_file }

// Returns what the operator is told about a file.
pub fn problem_in(file: Str) -> Text {
  _ = directory_of(file) catch e { return "{e}".trim_prefix("--directory: ") }
  "nothing"
}

fn problem_with_names(names: Str) -> Text { problem_in(file_with(names)) }

test problem_with_names {
  `"ann": {"ring": ["sip:ann@desk"]}, "bob": {}` => "nothing"
  `"ann": {"backup": ["BOB"]}, "bob": {"forward": ["ann"]}` => "nothing"
  `"ann": {"forward": ["bob"]}`                  => "in ann, bob isn't a known name"
  `"ann": {"hours": "nights"}`                   => "in ann, the hours nights aren't known"
  `"ann": {"after_hours": ["ann"]}`              => "in ann, after_hours needs hours"
  `"ann": {}, "Ann": {}`                         => "the names ann and Ann are dialed the same way"
  `" ": {}`                                      => `the name " " is blank, or has a colon or a semicolon`
  `"a:b": {}`                                    => "the name a:b is blank, or has a colon or a semicolon"
  `"ann": {"ring": ["tel:5550100"]}`             => "in ann, tel:5550100 isn't a SIP address"
  `"ann": {"ring": ["sip:a>@desk"]}`             => `in ann, "sip:a>@desk" isn't a SIP address`
}

test "a misplaced mark is a mistake in any of the lists" {
  names = `"ann": {"hours": "days", "LIST": ["sip:m@{dialed}"]}`
  expect problem_with_names(names.replace("LIST", each("ring", "forward", "backup", "after_hours")))
    == `in ann, "sip:m@{dialed}" can only have {dialed} between its scheme's colon and an @`
}

fn problem_with_team(fields: Str) -> Text {
  problem_with_names(
    "\"ann\": \{}, \"bob\": \{}, \"team\": \{\"ring\": [\"Ann\", \"sip:a@desk\"], {fields}}"
  )
}

test problem_with_team {
  `"style": "in_order"` => "nothing"
  `"style": "together"` => "nothing"
  `"style": "shared"`   => "nothing"
  `"style": "Together"` => "in team, the style Together isn't in_order, together or shared"
  `"style": ""`         => `in team, the style "" isn't in_order, together or shared`
}

test "shares need the style shared, unless they're empty" {
  style = each("", `"style": "in_order", `, `"style": "together", `)
  expect problem_with_team(style + `"shares": {}`) == "nothing"
  expect problem_with_team(style + `"shares": {"ann": 1}`)
    == "in team, shares need the style shared"
}

fn problem_with_shares(shares: Str) -> Text {
  problem_with_team(`"style": "shared", "forward": ["bob"], "shares": ` + shares)
}

test problem_with_shares {
  `{"ann": 1}`           => "nothing"
  `{"ANN": 10}`          => "nothing"
  `{"ann": 0}`           => "in team, the share of ann isn't from 1 to 10"
  `{"ann": 11}`          => "in team, the share of ann isn't from 1 to 10"
  `{"ann": 2, "Ann": 2}` => "in team, Ann has two shares"
  `{"bob": 2}`           => "in team, bob has a share, but isn't a name in its ring"
  `{"zoe": 2}`           => "in team, zoe has a share, but isn't a name in its ring"
  `{"sip:a@desk": 2}`    => `in team, "sip:a@desk" has a share, but isn't a name in its ring`
}

test problem_in {
  `{"names": {}}`                                    => "nothing"
  `{"time_zone": "Mars", "names": {}}`               => "the time zone Mars isn't known"
  `{"hours": {"h": {"open": []}}, "names": {}}`      => "hours need a time_zone, such as Europe/London"
  `{"hours": {"h": {"open": ["9-5"]}}, "names": {}}` => "in the hours h, 9-5 isn't like mon-fri 09:00-17:30"
}

test "a reply's limits are checked" {
  limits = each(`{"addresses": 0}`, `{"addresses": 1001}`, `{"bytes": 0}`, `{"bytes": 65508}`)
  expect problem_in("\{\"reply_limits\": {limits}, \"names\": \{}}").contains("must be 1 to")
}

expect problem_in(sample_file.utf8_lossy()) == "nothing"
