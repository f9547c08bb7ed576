# Notes

## Open questions
None.

## Rules that must always hold
1. Forwarding loops always end, and a loop doesn't hide anyone who could take the call.
2. No address appears twice in a reply, and two different addresses never count as one.
3. A caller's routing headers come back in their original order.
4. When the list must be shortened, only the lowest ranked addresses are dropped, and never all.
5. A name that doesn't exist and a person who's unavailable get different refusals.
6. Nobody is rung outside their hours, while they're away, or while their calls are forwarded.
7. Nothing that's sent to the server stops it, or changes its answer to anyone else.
8. A reply is sent once, and only to the IP address that its request came from, whatever the request
   says.
9. No reply offers an address that points at this server, by its host or by `maddr`.
10. Whatever is in a name, no offered address is malformed or has a `{dialed}` mark left in it, and
    each keeps its scheme and everything after its `@`.
11. A style changes only order and rank. Before shortening, a call reaches just the addresses that
    it would with no styles.
12. An address that can only be reached through a `backup` or `after_hours` always has a lower q
    than one that can be reached without.
13. While the directory and who's open stay the same, the same Call-ID gets the same ranking.

README.md defines "points at this server" and "malformed". Rule 6 depends on the directory listing
people by name. So does rule 1, for a loop that goes through another server, or through a host that
this one doesn't know as its own.

## Other rules

### Requests
- Only INVITE and OPTIONS are served. Other methods get 405, including REGISTER, MESSAGE and
  SUBSCRIBE. OPTIONS gets 200 if it has no name, and otherwise what a call would get.
- ACK, CANCEL, responses, keep-alives, and requests with no SIP version, no Via or a lone carriage
  return among their headers get no reply.
- A request gets the first of these refusals that applies: 505 for another version of SIP, 400 for a
  malformed line or header, 405 for its method, 416 for a dialed URI that isn't `sip:`, and 400 for
  one that can't be read.
- Require, Max-Forwards, unknown headers and the body are ignored. Via, Record-Route, From, To and
  Call-ID can have any value that isn't empty.

### Replies
- The routing headers are Via and Record-Route. Route doesn't come back.
- A reply uses the headers' full names.
- The first Via is given `received` if its host isn't the sender's address, or if it has an `rport`
  with no value, which is filled in. Here `[::ffff:10.0.0.11]` isn't `10.0.0.11`, though it is when
  the reply's port is chosen. If the first hop leaves a quote or an angle bracket open, that Via
  comes back as it was.
- A first hop is broken, so that its reply goes to the sending port, if its host is missing or is
  neither an IP address nor a name, if its port isn't a number from 1 to 65535, or if it leaves open
  a quote, an angle bracket or its host's square bracket. For the reply's port, `rport` counts with
  or without a value. `maddr`, `received` and later hops never choose where a reply goes.
- A To that leaves a quote or a bracket open still gets its tag at the end, even if it has one
  inside that.
- A reply that's too large for any datagram is logged and not sent.

### Names
- The dialed host doesn't matter, and nor does a name's case. Case follows Unicode's default rules,
  so `ipek` doesn't dial `İpek`.
- A name in the directory can't be blank, or have a colon or a semicolon.
- An escaped separator is an ordinary character, so `ann;2` dials `ann`, but `ann%3B2` is another
  name.

### Addresses
- Two addresses are the same if they differ only in escapes, the order of their parameters or of
  headers with different names, the case of their scheme, host, parameters or headers' names, or an
  IP address's spelling, default port or default transport. That transport is `udp` for `sip:`, and
  `tcp` or `tls` for `sips:`. After the host, an empty value is the same as none, so `;lr=` is
  `;lr`.
- An extra parameter, such as `;ob`, makes another address. So does a user that differs in anything
  but escapes, even if it's only in a suffix or a password.
- A URI with a broken escape, such as `%zz`, is malformed, wherever the escape is.
- An address's user runs up to its `@`, so `sip:pbx?to=a@b` has the host `b`. In a user, `;` and `=`
  are just characters, so `sip:bob;@pbx` is accepted.
- A `maddr`'s escapes are decoded, and then it's judged as an address's host is, so an IPv6 address
  needs its brackets.
- `localhost` and `0.0.0.0` point at this server only if `--listen` or `own_hosts` has them. With
  `--listen localhost:5060`, `127.0.0.1` has to be listed. A host's name with a final dot is another
  host, so it has to be listed separately.

### Who is offered
- The dialed URI itself is never offered, but callers can be offered their own phones.
- A loop that leads to no address gets 480.
- An extension has its own mailbox: a call to `101` fills in `101`, and not `ann`.
- Hours include their opening minute and not their closing one. A holiday runs from midnight to
  midnight, even in the middle of a night shift.

### Shared teams
- A Call-ID's case matters to a `shared` team's order. The case of the team's name doesn't.
- Two names are two items, each with its own share, even if they lead to the same phone.
- Two addresses are one item, which is sent in the first one's spelling, only if they're the same
  whatever is dialed. So `sip:{dialed}@pbx` and `sip:sales@pbx` are two items. A call to `sales`
  gets that address once, as the one that's drawn first spells it.

### Mistakes in the directory
- A share is written as a plain whole number, so `2.0` and `"2"` are mistakes. So is a `style` of
  `null`. `style` and `shares` are checked even while their name is away or forwarded.
- Every mistake in `style` or `shares` names its entry, unless the file can't be read twice. For any
  other field of the wrong JSON type, the message gives the file and the line.
- Nothing warns of a list that's shortened, of a forwarding loop, or of hours that look mistaken,
  such as `09:00-05:30` or the zone `EST`.
