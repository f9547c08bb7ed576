// How the spelling of an address, or of the dialed URI, shows in a reply.
import server/scenarios
import ../main { call, send, with_directory, with_server }
import ../samples {
  bobs_desk, contacts_in, file_ringing, in_order, sample_request, sample_with, with_bob_at,
}

with scenarios

test "two spellings of one address are listed once, as the better ranked one spells it" {
  (better, worse) = each(
    ("sip:a@h?Subject=%61", "sip:a@h?Subject=a"),
    ("sips:a@10.0.0.1", "sips:a@10.0.0.1;transport=tcp"),
  )
  file = file_ringing([better, "sip:b@h", worse])
  with_directory(file, () => {
    expect contacts_in(call("all")) == in_order([better, "sip:b@h"])
  })
}

test "an address with an escaped separator isn't dropped as a repeat of one with a real one" {
  phones: List<Text> = ["sip:room:1@pbx", "sip:room%3A1@pbx"]
  file = file_ringing(phones)
  with_directory(file, () => { expect contacts_in(call("all")) == in_order(phones) })
}

test "addresses whose users differ only in a suffix or a password are all offered" {
  users = each("room;ext=1 room;ext=2 room:1 room:2 room", "room;ext room;ext=")
  phones = users.words().map(user => "sip:{user}@pbx")
  file = file_ringing(phones)
  with_directory(file, () => { expect contacts_in(call("all")) == in_order(phones) })
}

test "an address that's unusual but well formed is offered as it's written" {
  address = each(
    "sip:10.0.0.12",
    "sip:a/b@front_desk:1",
    "sip:bob@[fd00::12]:65535;maddr=[fd00::13]",
    "sip:bob@h;lr=?Subject",
    "sip:%5Bdialed%5D@pbx",
    "sip:vm@pbx;target=sip:bob%40pbx;cause=486",
    "sip:+44123;phone-context=office:pin@pbx;user=phone?Subject=a%20b&Priority=urgent",
    "sip:sip:bob@h",
  )
  with_directory(with_bob_at(address), () => {
    expect contacts_in(call("bob")) == ["{address} 1.000"]
  })
}

test "a name's case follows Unicode's default rules, and an extra parameter makes another address" {
  phones: List<Text> = ["sip:i@h", "sip:i@h;ob", "sip:bob;@pbx"]
  with_directory(file_ringing(phones).replace(`"all"`, `"İpek"`), () => {
    expect contacts_in(call("%C4%B0PEK")) == in_order(phones)
    expect call("ipek").starts_with("SIP/2.0 404 ")
  })
}

test "an escaped colon or semicolon doesn't end the dialed name" {
  name = each("ann%3Bbob", "ann%3A2")
  with_server(() => { expect call(name).starts_with("SIP/2.0 404 Not Found\r\n") })
}

test "a dialed URI isn't held to the rules for the directory's addresses" {
  dialed = each("sip:bob@office?", "sip:bob@office;x==1", "sip:bob@office:0;maddr")
  with_directory(sample_with(), () => {
    expect contacts_in(send("phone", sample_request("INVITE", dialed))) == ["{bobs_desk} 1.000"]
  })
}
