# Reviews

The bugs in the two reviews below have been fixed, and the owner has decided their questions.
README.md and NOTES.md say what holds today.

## 2027-01-07, of dfc8619

One small bug was found. All of this was run against the built server, on loopback.

### What was tried
- 9,000 calls to 1,500 random directories, with loops, styles, marks, hours, holidays and limits,
  against a separate model written from README.md. They agreed, except in Africa/Casablanca, where
  the model's time zone rules (2025b) are older than the program's (2026f).
- Shares of 10, 3 and 1, beside a member who's away, over 1,260,000 calls.
- Mistyped addresses, misplaced marks and broken JSON. Names with accents, controls and separators.
- Odd Vias and dialed URIs, IPv6, replies aimed at a closed port or at the server itself, the
  largest datagrams, and 100,000 damaged requests among good ones.
- A directory that's cut short, removed, renamed over, or reached through a link that's swapped.
- A shared team of 200,000 with a mark in every address. It loads in 0.8 s and answers in 0.2 s.

Not tried: a real phone, listening on `0.0.0.0` or `[::]`, or the moment that the clocks change.

### Bugs
**1. An address with a doubled colon, and so an empty user, is accepted and sent to phones.**
- Input: the sample directory, with `bob` ringing `sip::bob@10.0.0.12`. Call `bob`.
- Right answer: exit code 2 at startup, naming `bob`. As an edit, it should be logged, and the last
  good directory kept. NOTES.md says that an address "can't have an empty user", and this one has an
  empty user and the password `bob`, which RFC 3261 doesn't allow either. `sip:@10.0.0.12` and
  `sip:bob:@10.0.0.12` are both refused.
- What it did: it started, and replied 302 with only `Contact: <sip::bob@10.0.0.12>;q=1.000`. As an
  edit, it logged `reload: done` and replaced Bob's good address. With `voicemail` ringing
  `sip::{dialed}@10.0.0.3`, a call to `sales` is offered `sip::sales@10.0.0.3`.
- Likewise, `sip:bob@10.0.0.12;=` is accepted and sent, though its parameter has neither a name nor
  a value, and NOTES.md rules out an empty parameter. `sip:bob@10.0.0.12;` is refused.

### For the owner to decide
Each of these was seen, and could hurt a user, but may be what's wanted.
1. **Should `maddr` count as pointing at this server?** README.md says that parameters don't matter.
   With `--listen 127.0.0.1:P`, let `a` forward to `sip:b@pbx:P;maddr=127.0.0.1`, and `b` likewise
   to `a`. That's accepted, and each gets a 302 to the other, so a phone that obeys `maddr` has to
   end the loop itself. Unlisted `localhost` and `0.0.0.0` are accepted on that port too.
2. **Should an extension share its person's mailbox?** With Ann's backup leading to
   `sip:{dialed}@10.0.0.3`, a call to `101` gets `sip:101@10.0.0.3`, as the ticket asks. Ann won't
   hear the message unless the voicemail server knows `101` as hers.
3. **Should the directory warn when a team can't fit its backup?** A `together` team of 30 phones
   was cut to 27 by the default 1,300 bytes, and lost its voicemail. That follows the spec, but it
   happens on every call, and nothing says so.
4. **Should port 0 and `sip://` be mistakes?** `sip:bob@10.0.0.12:0` and `sip://bob@10.0.0.12` are
   accepted and sent. No phone listens on the first, and the second's user is `//bob`.
5. **Should Turkish names match in either case?** NOTES.md says that a name's case doesn't matter,
   but `İpek` dialed as `ipek`, and `Işık` as `IŞIK`, get 404, by Unicode's default rules.
6. **Should README.md say that one kind of edit needs SIGHUP?** One that keeps the file's size and
   modification time, as `cp -p` can, was still unnoticed after 9 seconds. SIGHUP picked it up.

## 2027-01-08, of 975738f

This looked where the review above didn't, and found one more small bug. The code hasn't changed,
and that review's bug is still there.

### What was tried
Against the built server, on loopback:
- 8 phones making 236,000 calls to shared teams, during 600 edits and 10 restarts. No reply mixed
  two directories, went back to an older one, or changed a Call-ID's order. Memory stayed at 9 MB.
  Only one request from each phone at each restart went unanswered.
- An edit and a stop during a flood, a log that nobody reads, and a second server on the same port.
- A directory that's piped in, or replaced by a pipe or a folder, or whose own folder is swapped.
- Listening on `localhost`, `127.0.0.2`, `[::1]` and `[::ffff:127.0.0.1]`, with and without `rport`.
- Requests in the manner of RFC 4475's torture tests, one request inside another, and 64 KB of
  parameters, folded lines or accents. Closing time, by the real clock.
- Mistyped addresses, dates, hours and zones. Repeated keys, other encodings, and one directory
  inside another. Names with `#`, `?`, `ß` or Greek.

In tests that aren't committed, the hours were compared with Python's at 1,632 moments around 48
clock changes, in 12 zones. They differed only in America/Havana, where the program's rules (2026f)
keep summer time through this winter, and Python's (2025b) don't.

Still not tried: a real phone, or listening on `0.0.0.0` or `[::]`.

### Bugs
**1. Two addresses joined by a semicolon are sent as one malformed address, with no warning.**
- Input: the sample directory, with `bob` ringing the one item
  `sip:bob@10.0.0.12;sip:bob@10.0.0.22`. Call `bob` or `sales`.
- Right answer: exit code 2 at startup, naming `bob`. As an edit, it should be logged, and the last
  good directory kept, as it is if a comma joins them. README.md says that mistyped addresses "have
  to be refused, unless they're still well formed", and RFC 3261 allows no `@` in a parameter.
- What it did: it started, and `bob` got only
  `Contact: <sip:bob@10.0.0.12;sip:bob@10.0.0.22>;q=1.000`. So the second phone is never offered,
  and a strict caller may reject the first too. As an edit, it logged `reload: done` and replaced
  Bob's good address.
- These are malformed too, and are also accepted and sent as written: `sip:[dialed]@10.0.0.3`, which
  is an easy slip for the mark, `sip:bob@10.0.0.12;transport==tcp` and `sip:bob@h?`.

### For the owner to decide
Each of these was seen, and could hurt a user, but may be what's wanted.
1. **Should a member's voicemail outrank the team's human backup?** Set up as in the ticket's cases,
   and give `sales` the backup `["boss", "voicemail"]`. It gets `sip:sales@10.0.0.3` at 0.997 and
   the boss at 0.996, since Bob's backup reaches `voicemail` first. That follows "Ranking", but
   voicemail always answers, so the boss is never rung.
2. **Should hours that are probably mistaken get a warning?** With `09:00-05:30` for `09:00-17:30`,
   `reception` rings Ann's mobile at 03:00. With the zone `EST`, which has no summer time, it's
   closed at 09:30 on a July weekday in New York.
3. **Should a forwarding loop get a warning?** If `bob` forwards to `cat`, who already forwards to
   him, both get 480 and drop out of `sales`. That's as NOTES.md says, but nothing is logged.
4. **Should an extra parameter make another address?** `sip:bob@10.0.0.12` and
   `sip:bob@10.0.0.12;ob` are both offered, so one phone is tried twice. RFC 3261, section 19.1.4,
   counts them as the same.
5. **Should callers be offered their own phones?** A call to `sales` from `sip:ann@10.0.0.11` gets
   that very address first.
6. **Should README.md warn against SIGHUP during startup?** One that's sent while the directory is
   first being read ends the server, with nothing logged. After `listening on`, it's safe.
