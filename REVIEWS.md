# Reviews

## 2027-01-07, of dfc8619

One small bug was found. All of this was run against the built server, on loopback.

### What was tried
- 9,000 calls to 1,500 random directories, with loops, styles, marks, hours, holidays and limits,
  against a separate model written from README.md. They agreed, except in Africa/Casablanca, where
  the model's time zone rules (2025b) are older than the program's (2026f).
- Shares of 10, 3 and 1, beside a member who's away, over 1,260,000 calls.
- Mistyped addresses, misplaced marks and broken JSON. Names with accents, controls and separators.
- Odd Vias and dialed URIs, IPv6, replies aimed at a closed port or at the server itself, the
  largest datagrams, and 100,000 damaged requests among good ones.
- A directory that's cut short, removed, renamed over, or reached through a link that's swapped.
- A shared team of 200,000 with a mark in every address. It loads in 0.8 s and answers in 0.2 s.

Not tried: a real phone, listening on `0.0.0.0` or `[::]`, or the moment that the clocks change.

### Bugs
**1. An address with a doubled colon, and so an empty user, is accepted and sent to phones.**
- Input: the sample directory, with `bob` ringing `sip::bob@10.0.0.12`. Call `bob`.
- Right answer: exit code 2 at startup, naming `bob`. As an edit, it should be logged, and the last
  good directory kept. NOTES.md says that an address "can't have an empty user", and this one has an
  empty user and the password `bob`, which RFC 3261 doesn't allow either. `sip:@10.0.0.12` and
  `sip:bob:@10.0.0.12` are both refused.
- What it did: it started, and replied 302 with only `Contact: <sip::bob@10.0.0.12>;q=1.000`. As an
  edit, it logged `reload: done` and replaced Bob's good address. With `voicemail` ringing
  `sip::{dialed}@10.0.0.3`, a call to `sales` is offered `sip::sales@10.0.0.3`.
- Likewise, `sip:bob@10.0.0.12;=` is accepted and sent, though its parameter has neither a name nor
  a value, and NOTES.md rules out an empty parameter. `sip:bob@10.0.0.12;` is refused.

### For the owner to decide
Each of these was seen, and could hurt a user, but may be what's wanted.
1. **Should `maddr` count as pointing at this server?** README.md says that parameters don't matter.
   With `--listen 127.0.0.1:P`, let `a` forward to `sip:b@pbx:P;maddr=127.0.0.1`, and `b` likewise
   to `a`. That's accepted, and each gets a 302 to the other, so a phone that obeys `maddr` has to
   end the loop itself. Unlisted `localhost` and `0.0.0.0` are accepted on that port too.
2. **Should an extension share its person's mailbox?** With Ann's backup leading to
   `sip:{dialed}@10.0.0.3`, a call to `101` gets `sip:101@10.0.0.3`, as the ticket asks. Ann won't
   hear the message unless the voicemail server knows `101` as hers.
3. **Should the directory warn when a team can't fit its backup?** A `together` team of 30 phones
   was cut to 27 by the default 1,300 bytes, and lost its voicemail. That follows the spec, but it
   happens on every call, and nothing says so.
4. **Should port 0 and `sip://` be mistakes?** `sip:bob@10.0.0.12:0` and `sip://bob@10.0.0.12` are
   accepted and sent. No phone listens on the first, and the second's user is `//bob`.
5. **Should Turkish names match in either case?** NOTES.md says that a name's case doesn't matter,
   but `İpek` dialed as `ipek`, and `Işık` as `IŞIK`, get 404, by Unicode's default rules.
6. **Should README.md say that one kind of edit needs SIGHUP?** One that keeps the file's size and
   modification time, as `cp -p` can, was still unnoticed after 9 seconds. SIGHUP picked it up.
