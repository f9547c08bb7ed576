# Notes

## Open questions
None.

## Rules that must always hold
1. Forwarding loops always end, and a loop doesn't hide anyone who could take the call.
2. No address appears twice in a reply.
3. My routing headers come back in their original order.
4. When the list must be shortened, only the lowest ranked addresses are dropped, and never all.
5. A name that doesn't exist and a person who's unavailable get different refusals.
6. I'm not rung outside my hours, while I'm away, or while my calls are forwarded.
7. Nothing that's sent to the server stops it, or changes its answer to anyone else.
8. A reply is sent once, and only to the IP address that its request came from, whatever the request
   says.
9. No reply offers an address that points at this server, by its host or by `maddr`, as README.md
   defines that.
10. Two different addresses never count as one.
11. A style changes only order and rank. Before shortening, a call reaches just the addresses that
    it would with no styles.
12. An address that can only be reached through a `backup` or `after_hours` always has a lower q
    than one that can be reached without.
13. While the directory and who's open stay the same, the same Call-ID gets the same ranking.
14. Whatever is in a name, filling it in never changes an address's scheme or anything after its
    `@`.
15. No offered address has a `{dialed}` mark left in it.
16. A directory without the mark gets the replies that it would if there were no marks, as quickly.
17. No reply offers an address that's malformed, as README.md defines that, whatever name is filled
    into it.

Rule 6 depends on the directory listing people by name. So does rule 1, for a loop that goes through
another server, or through a host that this one doesn't know as its own.

## Other rules
The owner has decided these:
- The routing headers are Via and Record-Route. Route doesn't come back.
- Hours, absence and forwarding belong to a name, and not to a phone. A team that lists a phone by
  its address rings it even while its owner is away.
- This server isn't an outbound proxy, and MESSAGE and SUBSCRIBE get 405.
- A To that leaves a quote or a bracket open still gets its tag at the end, even if it has one
  inside that. A reply that's too large for any datagram is logged and not sent.
- Addresses tie only under the `ring` of a `together` team. Every other list is ranked one after
  another.
- A `shared` team's order depends only on the Call-ID's value and on that team's own name, `ring`
  and `shares`. Over 10,000 calls, each item comes first within 3 percentage points of its due, even
  if the Call-IDs only count upwards.
- A Call-ID's case matters to a `shared` team's order. The case of the team's name doesn't.
- An address that a `shared` ring lists twice is sent in the first of those spellings. Two names are
  two items, each with its own share, even if they lead to the same phone.
- A share is written as a plain whole number, so `2.0` and `"2"` are mistakes. So is a `style` of
  `null`. `style` and `shares` are checked even while their name is away or forwarded.
- An address in any list can have the mark `{dialed}` between its scheme's colon and its `@`. It
  stands for the name that the caller dialed, spelled as its key in `names` is, with every byte but
  ASCII letters, digits and `-_.+*` escaped. It's a mistake anywhere else, and so is an address that
  would be one with `x` in each mark's place.
- The ranking makes no exception for an address that always answers, such as a mailbox.
- An extension has its own mailbox: a call to `101` fills in `101`, and not `ann`.
- Nothing warns of a list that's shortened, of a forwarding loop, or of hours that look mistaken,
  such as `09:00-05:30` or the zone `EST`.
- `localhost` and `0.0.0.0` point at this server only if `--listen` or `own_hosts` has them.
- A name's case follows Unicode's default rules, so `ipek` doesn't dial `İpek`.
- An extra parameter, such as `;ob`, makes another address. Callers can be offered their own phones.
- An edit that keeps the file's size and modification time needs SIGHUP. A SIGHUP while the
  directory is first being read ends the server.

And also:
- Only INVITE and OPTIONS are served, and other methods get 405, including REGISTER. OPTIONS gets
  200 if it has no name, and otherwise what a call would get.
- ACK, CANCEL, responses, keep-alives, and requests with no SIP version, no Via or a lone carriage
  return among their headers get no reply.
- A malformed request gets 400, a dialed URI that isn't `sip:` gets 416, and another version of SIP
  gets 505. Require, Max-Forwards, unknown headers and the body are ignored.
- Via, Record-Route, From, To and Call-ID can have any value that isn't empty.
- A reply uses the headers' full names.
- The first Via is given `received` if its host isn't the sender's address, or if it asks for
  `rport`. If its first hop leaves a quote or a bracket open, it comes back as it was.
- A first hop is broken, so that its reply goes to the sending port, if its host is missing or is
  neither an IP address nor a name, if its port isn't a number from 1 to 65535, or if it leaves open
  a quote, an angle bracket or its host's square bracket. `rport` counts with or without a value.
  `maddr`, `received` and later hops never choose where a reply goes.
- The dialed host doesn't matter, and nor does a name's case. A name in the directory can't be
  blank, or have a colon or a semicolon.
- A loop that leads to no address gets 480.
- The dialed URI itself is never offered.
- Two addresses are the same if they differ only in escapes, the order of their parameters or of
  headers with different names, the case of their scheme, host, parameters or headers' names, or an
  IP address's spelling, default port or default transport. That transport is `udp` for `sip:`, and
  `tcp` or `tls` for `sips:`. The best ranked spelling is the one that's sent.
- After the host, an empty value is the same as none, so `;lr=` is `;lr`. But users that differ in
  anything but escapes are different, even if it's only in a suffix or a password.
- A URI with a broken escape, such as `%zz`, is malformed, wherever the escape is. An escaped
  separator is an ordinary character, so `ann;2` dials `ann`, but `ann%3B2` is another name.
- Only parameters after the host need a name. Before it, `;` and `=` are characters of the user, so
  `sip:bob;@pbx` is accepted.
- A `maddr`'s escapes are decoded, and then it's judged as an address's host is, so an IPv6 address
  needs its brackets.
- A host's name with a final dot is another host, so `own_hosts` has to list it separately. With
  `--listen localhost:5060`, that name points at this server, and `127.0.0.1` has to be listed.
- Marks are filled in before addresses are compared. So one that then repeats a better ranked
  address, or is the dialed URI, is left out and takes no rank.
- An address's user runs up to its `@`, so `sip:pbx?to=a@b` has the host `b`.
- In a `shared` ring, two addresses count as one item only if they're the same whatever is dialed,
  since the order can't depend on that. So `sip:{dialed}@pbx` and `sip:sales@pbx` are two items. A
  call to `sales` gets that address once, as the one that's drawn first spells it.
- Hours include their opening minute and not their closing one. A holiday runs from midnight to
  midnight, even in the middle of a night shift.
