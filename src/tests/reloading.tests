// Edits to the directory while the server runs.
import net
import tasks
import server/scenarios { checkpoint, reload_config, remove_file, udp_listen_at, wait, write_file }
import ../main {
  call, heard_after, office, on_office_network, request_via, send, wait_for_reload, with_directory,
  with_server,
}
import ../samples {
  bobs_desk, contacts_in, file_with, in_brief, in_order, inserted_after, loop_problem,
  loop_through_server, own_hosts, sample_request, sample_with, with_bob_at, with_setting,
}

with scenarios

test "an edit to the directory takes effect without a restart" {
  with_server(() => {
    write_file("office.json", office.replace(`"away": true`, `"forward": ["ann"]`))
    wait_for_reload()
    expect contacts_in(call("bob")) == in_order(["sip:ann@10.0.0.11", "sip:ann@10.0.0.21"])
  })
}

test "an edit with a mistake is logged, and the last good directory stays in use" {
  with_server(() => {
    since = checkpoint()
    reload_config([("office.json", file_with(`"ann": {"forward": ["zoe"]}`))])
    expect contacts_in(call("ann")) == in_order(["sip:ann@10.0.0.11", "sip:ann@10.0.0.21"])
    expect since.was_logged("in ann, zoe isn't a known name")
  })
}

test "an edit that mistypes an address is a mistake too" {
  mistyped = each(
    "sip:ann@10.0.0,11",
    "sip:ann@10.0..11",
    "sip:ann@10.0.0.1l",
    "sip:ann@1O.0.0.11",
    "sip:ann@desk&transport=tcp",
    "sip:ann@desk;lr,sip:bob@desk",
    "sip:ann@10.0.0.11;",
    "sip:@10.0.0.11",
  )
  with_server(() => {
    since = checkpoint()
    reload_config([("office.json", office.replace("sip:ann@10.0.0.11", mistyped))])
    expect contacts_in(call("ann")) == in_order(["sip:ann@10.0.0.11", "sip:ann@10.0.0.21"])
    expect since.was_logged("isn't a SIP address")
  })
}

test "an edit that forwards by the server's own address is logged, and isn't used" {
  on_office_network(() => {
    since = checkpoint()
    write_file("office.json", loop_through_server)
    wait_for_reload()
    expect heard_after(request_via("SIP/2.0/UDP 10.0.0.11;branch=b")) == "302 at 5060"
    expect since.was_logged(loop_problem)
  })
}

test "an edit that joins two addresses, or comes back by maddr, doesn't replace a good one" {
  with_directory(with_setting(sample_with(), "own_hosts", own_hosts), () => {
    for (address, is_mistake) in [
      ("sip:bob@10.0.0.12;sip:bob@10.0.0.22", true),
      ("sip:bob@pbx;maddr=10.0.0.1", true),
      ("sip:bob@10.0.0.22", false),
    ] {
      since = checkpoint()
      write_file("office.json", with_setting(with_bob_at(address), "own_hosts", own_hosts))
      wait_for_reload()
      expect contacts_in(call("bob")) == ["{if is_mistake { bobs_desk } else { address }} 1.000"]
      expect since.was_logged("in bob, ") == is_mistake
    }
  })
}

test "an edit can change a style, and one with a mistake in its shares isn't used" {
  together = "ann 1.000, bob 1.000, mobile 0.999, mailbox 0.998"
  with_directory(sample_with(), () => {
    reload_config([("office.json", sample_with(sales: `"style": "together"`))])
    expect in_brief(contacts_in(call("sales"))) == together
    since = checkpoint()
    reload_config([
      ("office.json", sample_with(sales: `"style": "shared", "shares": {"ann": 1.5}`)),
    ])
    expect in_brief(contacts_in(call("sales"))) == together
      and since.was_logged("sales.shares.ann must be")
  })
}

test "a file that's removed is logged, and is read again once it's back" {
  with_directory(sample_with(), () => {
    wait(each(0s, 10s))  // The server's first look at the file is a case of its own.
    since = checkpoint()
    remove_file("office.json")
    wait_for_reload()
    expect since.was_logged("office.json") and contacts_in(call("bob")) == ["{bobs_desk} 1.000"]

    write_file("office.json", inserted_after(sample_with(), `"bob": {`, `"away": true`))
    wait_for_reload()
    for name in ["bob", "cat"] { expect call(name).starts_with("SIP/2.0 480 ") }
  })
}

test "phones that call during a reload each get their own reply, from one directory or the other" {
  with_server(() => {
    simulate(only: [], () => {
      _ = tasks.map_index(4, at => {
        if at == 0 {
          return reload_config([("office.json", office.replace("ann@", "new@"))])
        }

        invite = sample_request("INVITE", "sip:ann@office").replace("call-1", "call-{at}")
        udp_listen_at("phone-{at}", net.Port(5070 + at))
        reply = send("phone-{at}", invite.replace(":5070", ":{5070 + at}"))
        expect reply.contains("\r\nCall-ID: call-{at}\r\n")
        expect contacts_in(reply) == in_order(["sip:ann@10.0.0.11", "sip:ann@10.0.0.21"])
          or contacts_in(reply) == in_order(["sip:new@10.0.0.11", "sip:new@10.0.0.21"])
      })
    })

    expect contacts_in(call("ann")) == in_order(["sip:new@10.0.0.11", "sip:new@10.0.0.21"])
  })
}
