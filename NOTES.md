# Notes

## Open questions
- **Which headers are the "routing headers"?** Via certainly is. RFC 3261 doesn't ask for
  Record-Route in a redirect, but phones ignore it there, so both come back. Route doesn't.
- **May a reply always go to the port that the request came from?** It does, as if every phone had
  asked for `rport`, so the server needs no right to send anywhere else. A phone that sends from one
  port and only listens on another, which RFC 3261 allows, won't hear it.
- **Should a team's phones ring together?** They're ranked one after another, with no ties, so it's
  always clear which address is the lowest.

## Rules that must always hold
1. Forwarding loops always end, and a loop doesn't hide anyone who could take the call.
2. No address appears twice in a reply.
3. My routing headers come back in their original order.
4. When the list must be shortened, only the lowest ranked addresses are dropped, and never all.
5. A name that doesn't exist and a person who's unavailable get different refusals.
6. I'm not rung outside my hours, while I'm away, or while my calls are forwarded.
7. Nothing that's sent to the server stops it, or changes its answer to anyone else.
