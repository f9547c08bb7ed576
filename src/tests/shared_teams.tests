// The order that a `shared` team is rung in.
import codec
import net
import random
import tasks
import server/scenarios { checkpoint, send_sigterm, udp_listen_at, write_file }
import ../main { call, send, with_directory }
import ../redirector { dial, reply_from }
import ../samples { contacts_in, directory_of, in_order, sample_request, sample_with }

// The other tests allow any fair draw. This one keeps an upgrade from changing a call's order.
test "each Call-ID gets the order that it always has" {
  office = directory_of(sample_with(names: `
    "all": {"style": "shared", "ring": ["ann", "bob", "sip:{dialed}@pbx"], "shares": {"ann": 2}}
    `))
  (ann, bob, pbx) = ("sip:ann@10.0.0.11", "sip:bob@10.0.0.12", "sip:all@pbx")
  (call_id, first, second, third) =
    each(("c0", ann, pbx, bob), ("c2", pbx, bob, ann), ("c3", pbx, ann, bob), ("c4", bob, pbx, ann))
  expect contacts_in(reply_from(office, "all", call_id: call_id))
    == in_order([first, second, third, "sip:+447700900123@10.0.0.2"])
}

// How many of 10,000 calls get each ranking.
type Tally { counts: Map<Text, Int> = Map() }

fn tally_of(file: Str, name: Str, call_id: fn(Int) -> Text) -> Tally {
  office = directory_of(file)
  var tally = Tally {}
  for at in 0..10_000 {
    tally.counts.increment(dial(office, name, call_id: call_id(at)))
  }

  tally
}

fn tally(file: Str, name: Str) -> Tally { tally_of(file, name, at => "c{at}") }

fn Tally.rankings(self) -> List<Text> { @counts.keys().sorted() }

// The calls whose ranking begins this way have to be within 3 points of the percentage.
fn Tally.expect_start(self, start: Str, percentage: Int) {
  calls =
    @counts.entry_list().sum(entry => if entry.key.starts_with(start) { entry.value } else { 0 })
  expect (calls - 100 * percentage).abs() <= 300
}

test "someone who's forwarded keeps their turn in a shared team, and backups come last" {
  calls = tally(sample_with(sales: `"style": "shared"`), "sales")
  expect calls.rankings() == [
    "ann 1.000, bob 0.999, mobile 0.998, mailbox 0.997",
    "bob 1.000, ann 0.999, mobile 0.998, mailbox 0.997",
  ]
  calls.expect_start("bob ", 67)
}

fn without_forwarding(file: Str) -> Text { file.replace(`, "forward": ["bob"]`, "") }

test "the calls of someone who's away are spread over the rest, in every order" {
  calls = tally(without_forwarding(sample_with(sales: `"style": "shared"`)), "sales")
  expect calls.rankings().size == 6
  for first in ["ann", "bob", "cat"] { calls.expect_start(first, 33) }
  for ranking in calls.rankings() {
    calls.expect_start(ranking, 17)
    expect ranking.ends_with(" 0.998, mobile 0.997, mailbox 0.996") and not ranking.contains("dev")
  }
}

test "shares hold among those who are in, whether Call-IDs count up or are random" {
  file =
    without_forwarding(sample_with(sales: `"style": "shared", "shares": {"ANN": 2, "dev": 10}`))
  kind = each(0..4)
  calls = tally_of(file, "sales", at => match kind {
    0 => "c{at}"
    1 => "{at.zero_pad(40)}@10.0.0.11"
    2 => "{at * 4096}"
    else => codec.hex(random.stream(1, at).bytes(16))
  })

  calls.expect_start("ann ", 50)
  calls.expect_start("bob ", 25)
  calls.expect_start("cat ", 25)

  // The second place follows the shares of those who are left.
  calls.expect_start("bob 1.000, ann ", 17)
  calls.expect_start("bob 1.000, cat ", 8)
}

test "a name that's listed twice has its share once, and an address has a share of 1" {
  team =
    `"all": {"style": "shared", "ring": ["bob", "sip:x@pbx", "BOB", "ann"], "shares": {"bob": 3}}`
  calls = tally(sample_with(names: team), "all")
  calls.expect_start("bob ", 60)
  calls.expect_start("x ", 20)
}

const regions = `
  "east": {"style": "shared", "ring": ["sip:a@pbx", "sip:b@pbx"]},
  "west": {"style": "shared", "ring": ["sip:c@pbx", "sip:d@pbx", "sip:c@PBX"]},
  "all": {"style": "shared", "ring": ["east", "west", "EAST"]}
  `

test "teams inside a shared team choose independently, and a repeated item counts once" {
  calls = tally(sample_with(names: regions), "all")
  for first in ["a ", "b ", "c ", "d "] { calls.expect_start(first, 25) }
  expect calls.rankings().size == 8
  for ranking in calls.rankings() {
    calls.expect_start(ranking, 12)
    users = ranking.bytes.filter(c => c.is_letter())
    expect users.contains("ab") or users.contains("ba")
  }
}

test "a team that rings together keeps its order and its one rank inside a shared team" {
  teams = regions.replace(`"east": {"style": "shared"`, `"east": {"style": "together"`)
  expect tally(sample_with(names: teams), "all").rankings() == [
    "a 1.000, b 1.000, c 0.999, d 0.998",
    "a 1.000, b 1.000, d 0.999, c 0.998",
    "c 1.000, d 0.999, a 0.998, b 0.998",
    "d 1.000, c 0.999, a 0.998, b 0.998",
  ]
}

test "members' own phones stay in their order, and their backups follow the chosen one" {
  file = sample_with(names: `
    "a": {"ring": ["sip:a1@pbx", "sip:a2@pbx"], "backup": ["sip:a3@pbx"]},
    "b": {"ring": ["sip:b1@pbx"], "backup": ["sip:b2@pbx"]},
    "all": {"style": "shared", "ring": ["a", "b"], "backup": ["sip:x@pbx", "sip:y@pbx"]}
    `)
  expect tally(file, "all").rankings() == [
    "a1 1.000, a2 0.999, b1 0.998, a3 0.997, b2 0.996, x 0.995, y 0.994",
    "b1 1.000, a1 0.999, a2 0.998, b2 0.997, a3 0.996, x 0.995, y 0.994",
  ]
}

test "an address that a shared ring lists twice is always sent in its first spelling" {
  office = directory_of(sample_with(names: regions))
  for at in 0..100 {
    expect reply_from(office, "west", call_id: "c{at}").contains("<sip:c@pbx>")
  }
}

fn rankings_of(file: Str, name: Str, prefix: Str = "c") -> List<Text> {
  office = directory_of(file)
  List.filled_by(100, at => dial(office, name, call_id: "{prefix}{at}"))
}

test "a team's order follows its own name and the exact Call-ID, and not the way that it's reached" {
  file = sample_with(sales: `"style": "shared"`)
  rankings = rankings_of(file, "sales")
  expect rankings_of(file, "reception") == rankings
  expect rankings_of(file.replace("sales", "SALES"), "sales") == rankings
  expect rankings_of(file.replace("sales", "shop"), "shop") != rankings
  expect rankings_of(file, "sales", prefix: "C") != rankings
}

test "a shared team's forward and after_hours stay in their order" {
  phones = `["sip:x@pbx", "sip:y@pbx"]`
  fields = each(`"forward": `, `"hours": "closed", "after_hours": `)
  file = sample_with(sales: `"style": "shared", ` + fields + phones)
    .replace(`"hours": {`, `"hours": {"closed": {"open": []}, `)
  expect rankings_of(file, "sales").all(ranking => ranking.starts_with("x 1.000, y 0.999"))
}

// A shared team, `all`, which can also be dialed as `other`.
fn sharing(ring: Str) -> Text {
  sample_with(names: `"other": {"ring": ["all"]}, "all": {"style": "shared", "ring": ` + ring + "}")
}

test "a marked address counts once in a shared ring, and isn't taken for a fixed one" {
  ring = `["sip:{dialed}@h", "sip:x@h", "sip:{dialed}@H", "sip:%7Bdialed%7D@h"]`
  calls = tally(sharing(ring), "all")
  for first in ["all ", "x ", "%7Bdialed%7D "] { calls.expect_start(first, 33) }
  office = directory_of(sharing(ring))
  for at in 0..100 {
    expect reply_from(office, "all", call_id: "c{at}").contains("<sip:all@h>")
  }
}

test "a shared team's order doesn't depend on what's filled in, even if that makes a repeat" {
  file = sharing(`["sip:{dialed}@h", "sip:all@h", "sip:z@h"]`)
  expected: List<Text> = rankings_of(file, "other").map(ranking => {
    if ranking.starts_with("z ") { "z 1.000, all 0.999" } else { "all 1.000, z 0.999" }
  })

  expect rankings_of(file, "all") == expected
}

fn shared_call(call: Int) -> Text {
  sample_request("INVITE", "sip:sales@office").replace("call-1", "c{call}")
}

test "a shared team's order follows the Call-ID alone, even after a restart and an unrelated edit"
    with scenarios {
  with_directory(sample_with(sales: `"style": "shared"`), () => {
    rankings = List.filled_by(100, at => contacts_in(send("phone", shared_call(at))))
    expect Set.of(rankings).size == 2

    udp_listen_at("other", 6181)
    for at, ranking in rankings {
      again = shared_call(at)
        .replace(":5070;branch=z9hG4bK1", ":6181;branch=z9hG4bK2")
        .replace("caller@office>;tag=1", "other@office>;tag=2")
        .replace("CSeq: 7", "CSeq: 8")
        .replace("Call-ID: ", "i:")
      expect contacts_in(send("other", again)) == ranking
    }

    since = checkpoint()
    send_sigterm()
    write_file("office.json", sample_with(sales: `"style": "shared"`, names: `"zoe": {}`))
    scenarios.start([])
    expect since.exit_codes() == [0] and call("zoe").starts_with("SIP/2.0 480 ")
    again = tasks.map_index(100, at => {
      udp_listen_at("phone-{at}", net.Port(7000 + at))
      contacts_in(send("phone-{at}", shared_call(at).replace(":5070", ":{7000 + at}")))
    })

    expect again == rankings
  })
}
