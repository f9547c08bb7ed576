// How a long list is shortened.
import server/scenarios
import ../main { call, office, with_directory }
import ../redirector { dial, reply_from }
import ../samples {
  contacts_in, directory_of, file_ringing, in_order, sample_with, with_mailboxes, with_setting,
}

with scenarios

test "a large team is cut down to its first members" {
  phones = List.filled_by(100, at => "sip:{at}@desk")
  file = file_ringing(phones)
  with_directory(file, () => {
    reply = call("all")
    expect contacts_in(reply) == in_order(phones[..34]) and 1300 - 32 < reply.size <= 1300
  })
}

test "the directory can limit a reply further" {
  with_directory(with_setting(office, "reply_limits", `{"addresses": 1}`), () => {
    expect contacts_in(call("ann")) == in_order(["sip:ann@10.0.0.11"])
  })
}

test "the limit counts addresses, and not ranks" {
  (limit, ranking) = each((1, "ann 1.000"), (3, "ann 1.000, bob 1.000, mobile 0.999"))
  file = sample_with(sales: `"style": "together"`)
  limited = with_setting(file, "reply_limits", "\{\"addresses\": {limit}}")
  expect dial(directory_of(limited), "sales") == ranking
}

test "the limit on bytes counts an address as it's sent" {
  name = each("s", "sales-and-marketing")
  file = with_mailboxes(sample_with(names: `
    "s": {"ring": ["sales"]}, "sales-and-marketing": {"ring": ["sales"]}
    `))
  size = reply_from(directory_of(file), name).size
  (limit, last) = each((size, ", {name} 0.997"), (size - 1, ""))
  limited = with_setting(file, "reply_limits", "\{\"bytes\": {limit}}")
  expect dial(directory_of(limited), name) == "ann 1.000, bob 0.999, mobile 0.998{last}"
}
