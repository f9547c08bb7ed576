// The ranks in and around a team that rings `together`.
import ../redirector { dial, reply_from }
import ../samples { directory_of, sample_with }

test "a sales team that rings together has one q-value, and its backups follow" {
  office = directory_of(sample_with(sales: `"style": "together"`))
  expect dial(office, each("sales", "reception"))
    == "ann 1.000, bob 1.000, mobile 0.999, mailbox 0.998"
  expect dial(office, "reception", "2027-01-04T20:00:00Z") == "mailbox 1.000"
  forwarded = directory_of(sample_with(sales: `"style": "together", "forward": ["bob", "ann"]`))
  expect dial(forwarded, "sales") == "bob 1.000, ann 0.999, mobile 0.998, mailbox 0.997"
}

test "a name that comes up again inside a team that rings together keeps its own ranks" {
  office = directory_of(sample_with(names: `
    "pair": {"style": "together", "ring": ["sip:x@pbx", "sip:y@pbx"]},
    "front": {"style": "together", "ring": ["ann", "cat", "help"]},
    "help": {"ring": ["bob", "front", "sip:z@pbx", "sip:w@pbx"], "backup": ["pair"]}
    `))
  expect dial(office, "help")
    == "bob 1.000, ann 0.999, z 0.998, w 0.997, mobile 0.996, x 0.995, y 0.995"
  expect dial(office, "front")
    == "ann 1.000, bob 1.000, z 1.000, w 1.000, mobile 0.999, x 0.998, y 0.998"
}

test "a team that adds no address takes no rank" {
  office = directory_of(sample_with(names: `
    "none": {"style": "together", "ring": ["dev", "sip:bob@10.0.0.12:5060"]},
    "gap": {"ring": ["bob", "none", "voicemail"]},
    "empty": {"style": "together", "ring": ["dev"]}
    `))
  expect dial(office, "gap") == "bob 1.000, mailbox 0.999"
  expect reply_from(office, "empty").starts_with("SIP/2.0 480 ")
}
