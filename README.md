# Office call redirector

This server lets a small office's desk phones find the right person without a telephone exchange. A
phone sends it a SIP invitation over UDP. It expands the dialed name through teams, forwarding and
opening hours, and replies with a ranked list of addresses for the phone to try. It never carries
the call, and it remembers nothing from one request to the next.

## Running it

Build the server, and start it with the sample directory:

    stet build
    tmp/main --listen 127.0.0.1:5060 --directory office.json

Once it prints `listening on`, call the sales team from bash in another terminal:

    exec 3<>/dev/udp/127.0.0.1/5060
    cat >&3 <<END
    INVITE sip:sales@office SIP/2.0
    v: SIP/2.0/UDP 127.0.0.1;branch=z9hG4bK1;rport
    f: <sip:me@office>;tag=1
    t: <sip:sales@office>
    i: first-call
    CSeq: 1 INVITE

    END
    dd bs=65536 count=1 status=none <&3

The reply is `302 Moved Temporarily`, with Ann's desk, Bob's desk, Ann's mobile and voicemail:

    Contact: <sip:ann@10.0.0.11>;q=1.000
    Contact: <sip:bob@10.0.0.12>;q=0.999
    Contact: <sip:+447700900123@10.0.0.2>;q=0.998
    Contact: <sip:mailbox@10.0.0.3>;q=0.997

An unknown name gets `404 Not Found`. A name that leads to no address at the moment, such as `dev`,
gets `480 Temporarily Unavailable`.

For real use, listen on the office network's address, and make that the phones' SIP server, with
registration turned off and no outbound proxy. Keep the port away from the internet: nobody signs
in, so anyone who can reach it can look up addresses, or aim its replies at a forged sender.

## The directory

The directory is one JSON file. This is the sample, [office.json](office.json):

    {
      "time_zone": "Europe/London",
      "hours": {
        "office": {"open": ["mon-fri 09:00-17:30", "sat 10:00-13:00"], "holidays": ["2027-12-25"]}
      },
      "names": {
        "ann": {"ring": ["sip:ann@10.0.0.11"], "backup": ["sip:+447700900123@10.0.0.2"]},
        "bob": {"ring": ["sip:bob@10.0.0.12"]},
        "cat": {"ring": ["sip:cat@10.0.0.13"], "forward": ["bob"]},
        "dev": {"ring": ["sip:dev@10.0.0.14"], "away": true},
        "101": {"ring": ["ann"]},
        "sales": {"ring": ["ann", "bob", "cat", "dev"], "backup": ["voicemail"]},
        "reception": {"ring": ["sales"], "hours": "office", "after_hours": ["voicemail"]},
        "voicemail": {"ring": ["sip:mailbox@10.0.0.3"]}
      }
    }

**If you copy the sample, move its mailbox from `ring` to `backup`.** Otherwise it can answer before
a person whom you add as a backup, as [Voicemail](#voicemail) explains.

People, teams and extensions all go in `names`, and each of their fields is optional. The four lists
hold SIP addresses and other names.

| Field | Meaning |
|-|-|
| `ring` | A person's phones or a team's members, with the best first |
| `style` | How `ring` is ranked: `"in_order"`, which is the default, `"together"` or `"shared"` |
| `shares` | For a `shared` ring, how often each name comes first, as in `{"ann": 3}` |
| `forward` | Takes the place of `ring`, unless it's empty |
| `away` | If it's true, `ring` is skipped |
| `backup` | Where to try after those |
| `hours` | The name of one of the file's `hours`. Outside them, only `after_hours` counts |
| `after_hours` | Where to try then, ranked as a backup is |

**List other people by name,** as `bob`. An address is handed to the phone as it stands, so it skips
its owner's hours, absence and forwarding, and the server can't end a loop that goes through it.

### Ranking

First come the `ring` and `forward` lists, in order, with each name expanded where it stands. Then
come the backups of all the names that were met, a team's after its members', then the backups' own
backups, and so on. So one member's voicemail doesn't answer before the rest of the team has rung. A
name or an address that comes up again keeps its first place and rank. The first rank has a q of
1.000, and each later one has 0.001 less.

### Hours

Each of the file's `hours` has `open` lines, such as `mon-fri 09:00-17:30` or
`tue,sat-sun 22:00-06:00`, and may have `holidays`. They're in the file's `time_zone`, whose rules
are built into the program, so build it again with a newer toolchain if your country changes its
clocks.

### Edits

An edit normally takes effect within a few seconds, and SIGHUP makes the server read the file at
once. An edit in place that keeps the file's size and modification time, as `cp -p` can, needs
SIGHUP. Wait for `listening on` before you send one, since an earlier SIGHUP can end the server.

If an edit has a mistake, or the file is removed, that's logged, and the last good directory stays
in use. At startup, a mistake makes the server exit with code 2.

### Voicemail

One `voicemail` entry can serve everyone, since the mark `{dialed}` stands for the name that the
caller dialed:

    "voicemail": {"backup": ["sip:{dialed}@10.0.0.3"]}

Put the mailbox in `backup`, as here. It always answers, so nobody who's ranked after it is rung,
and the server can't tell which address does that. Say that Bob's backup is `["voicemail"]`, and his
team's is `["boss", "voicemail"]`. A call to the team meets Bob's backup first, so a mailbox in
`ring` would answer before the boss. In `backup`, it comes after the boss's phones. That only goes
one step: the boss's own backup can still come after the mailbox, and so can the boss's
`after_hours` while the boss is closed.

Each mark is filled in with that same name, however many teams and forwards the call goes through.
So a call to `sales` gets `sip:sales@10.0.0.3`, even through Bob's backup.

### Teams that ring together or share their calls

A `style` governs its name's `ring` alone. To use one in `forward`, `backup` or `after_hours`,
list a team there. It changes only order and rank, and never who's reached.

- **`together`** gives one rank to all the addresses that the `ring` leads to, through any depth of
  `ring` and `forward` lists. They're listed in the order that they'd otherwise have. Backups and
  `after_hours` don't join that rank. It's up to the calling phone whether equal ranks ring at once.
- **`shared`** puts the items of `ring` in an order that's chosen for each call, and ranks them as
  if they'd been written that way. Each place goes to one of the remaining items in proportion to
  its share, so the calls of someone who's away or closed are spread over the rest. Someone who's
  forwarded keeps their turn. This evens out over many calls, and isn't strict turn-taking: one
  person can come first several times running. The order depends only on the Call-ID and on the
  team's own name, `ring` and `shares`, so a request that's sent again gets the same list.

`shares` can give each name in a `shared` ring a whole number from 1 to 10. Other items have 1, and
one that's listed twice counts once.

    "sales": {"ring": ["ann", "bob", "cat"], "style": "shared", "shares": {"ann": 2}}

Any other `style` is a mistake. So are `shares` without `"style": "shared"`, unless they're empty, a
key that isn't a name in that `ring`, two keys for one name, and a share outside 1 to 10.

### Long lists

A long list loses its last addresses, even in the middle of a rank, until the reply fits in 1,300
bytes, but it always keeps the first one. To change that, add
`"reply_limits": {"bytes": 4000, "addresses": 5}` at the top of the file, or just one of the two
limits. They can be up to 65,507 and 1,000.

## Details

### Malformed addresses

A malformed address is a mistake. An address's host has to be an IP address or a name, and any port
is from 1 to 65535. Besides ASCII letters, digits, `%` escapes, `-_.!~*'()` and `{dialed}` marks,
its other parts may have only these:

| Part | Also allowed |
|-|-|
| User, up to any colon | `&=+$,;?/` |
| Password, after that colon | `&=+$,` |
| A parameter's name or value, after the host | `[]/:&+$` |
| A header's name or value | `[]/?:+$` |

A user or a password can be left out, but can't be empty, and a user can't begin, as written, with
`;` or `//`. Every parameter and header needs a name, but needs no value. A slip that fits these
rules isn't caught: `sip:sip:bob@h` has the user `sip` and the password `bob`.

### The `{dialed}` mark

An address in any of the four lists can have the mark, once or more, between its scheme's colon and
its `@`. The name is filled in as its key in `names` spells it, with a `%` escape for each byte but
ASCII letters, digits and `-_.+*`, as in `Front%20Desk`. The address has the rank of its place, and
the limit on bytes counts it as it's sent. If filling it in makes it a repeat, or the dialed URI,
it's left out and takes no rank.

The mark is a mistake anywhere else, or in an address with no `@`. So is an address that would be a
mistake with `x` in each mark's place, and so are other braces, as in `{Dialed}`. `%7Bdialed%7D`
isn't a mark.

### Addresses that point at this server

An address that points at this server is a mistake, in any of the four lists. It points here if its
host and port are those of `--listen`, or of an item in an optional list at the top of the file:

    "own_hosts": ["office.example", "10.0.0.1:5070"]

An item with no port means 5060. A host's case and an IP address's spelling don't matter. Nor do an
address's user and headers. An address with no port means 5060, or 5061 with `sips:` or
`transport=tls`. Nothing is looked up, so host names, and the addresses behind `0.0.0.0` or `[::]`,
count only if they're listed.

An address also points here if it would with the value of any of its `maddr` parameters in its
host's place, as in `sip:bob@pbx;maddr=office.example`. Only parameters after the host count, and
their case and escapes don't matter. A `maddr` whose value isn't just a host is a mistake. An
address whose own host points here is refused whatever its `maddr`.

### Where a reply goes

A reply leaves from the listening port, for the IP address that the request came from. It goes to
the port in the first hop of the first Via, or 5060 if that has none. But it goes to the sending
port if the hop has `rport`, or has another IP address, as it does behind NAT, or is broken.

On a machine with several addresses, listen on the one that the phones call. With `0.0.0.0` or
`[::]`, a reply that isn't for the sending port leaves from whichever the system picks.

## What's proved

`stet prove --thorough` proves these rules for every directory, time and request. The proofs start
from the file's JSON and the datagram's headers as they've been read. They also take a few other
jobs as given, such as matching the dialed name, and [the next section](#whats-only-tested) lists
those.

**Who is rung**
- Working out an answer always ends, whatever loops the directory has.
- Each name has the spelling, the lists, the absence, the style, the hours and the holidays that the
  file gives it.
- The host of every address has the form of an IP address or a name, and its port isn't 0. Its other
  parts have passed the server's check for a malformed address.
- Hours are open for just the minutes that their lines name, including overnight and past the end of
  the week, and never on a holiday.
- The ranked list has every address that the rules lead to from the dialed name, apart from the URI
  that was dialed, and no others. So it never goes through the `ring` of someone who's closed, away
  or forwarded.
- Before shortening, the list has the same addresses whatever the styles, the shares and the
  Call-ID.
- No reply offers an address whose host or any `maddr`, with its port, is on the server's list of
  its own. That list has every item of `own_hosts`.

**Filling in `{dialed}`**
- Each offered address is as the file writes it, with the dialed name's key, escaped, in each mark's
  place. One without a mark is unchanged.
- Whatever is in a name, filling it in never changes an address's scheme or anything after its `@`,
  and leaves no mark.
- The other rules here are about the filled addresses, including those on repeats, on the server's
  own address and on the limit on bytes.

**In what order**
- The list is in the order that [Ranking](#ranking) gives, with each `shared` ring in the order
  that's drawn for the call. That draw neither loses nor adds an item.
- The q-values go down from 1.000 with no gaps. Neighbors have the same q just if they're first met
  under the `ring` of one `together` team, so a directory with no such team has no ties.
- An address that can only be reached through a `backup` or `after_hours` always has a lower q than
  one that can be reached without.
- While the directory and who's open stay the same, the same Call-ID and dialed URI get the same
  ranking.
- No address appears twice in a reply, and a repeated one keeps its best place and the spelling that
  it has there.
- Two `sip:user@host` addresses with no escapes never count as one if their users differ, even if
  it's only in a suffix or a password.
- A 302 for an invitation has the top of the list, with at least one address. Shortening keeps as
  many as fit the limits.

**Which reply**
- Every valid invitation gets 404 if its name isn't found, 480 if its list is empty, and otherwise
  302. No invalid one gets any of those.
- A valid invitation is SIP/2.0, and dials a `sip:` URI that can be read. It has a Via, and one each
  of From, To, Call-ID and CSeq. It has no malformed line, no wrong CSeq or length, and no empty
  value in a header that the server uses.
- `sip:user@host` can always be read if it's ASCII with no escapes, and its host and any port are
  valid. It may have parameters and headers. The dialed name is its user, up to any colon or
  semicolon.

**What comes back**
- Via and Record-Route headers come back in their order, and unchanged apart from the first Via.
  That one keeps its host, its branch and its other parameters, and the later hops on its line, all
  in order. Only its first hop's `received` and `rport` may differ.
- From, To, Call-ID and CSeq come back unchanged, except that a To with no tag is given one.
- Between its status line and its closing lines, a reply has just those headers and addresses, in
  that order. No header that's read, and no address, has a line break in it.
- Each answer is worked out from its own datagram, with the current directory and time, and is
  handed to the socket once, for the IP address that the datagram came from. The socket refuses one
  that's too large for a datagram. No request changes the directory, and nothing else is ever sent.
- If the first hop has `rport`, the reply goes to the sending port.

It's also proved that reading a datagram ends, and that no index or sum in this project's code can
fail. That doesn't cover the libraries, so each datagram is handled separately, and a crash there
would lose only its own reply.

## What's only tested

`stet test --thorough --scripts` tests the rest. None of it is proved, and the proofs above take it
as given wherever they rely on it.

- **Reading a request.** This covers which datagrams are requests, their headers and the order of
  those, URIs other than the plain ones above, and matching the dialed name to one in the directory.
  Besides examples, generated invitations are shuffled, shortened and folded, and their whole
  replies are checked. Others are damaged.
- **Reading the file.** Examples cover its JSON, which files are accepted, and each name's shares.
- **Which spellings count as one address, or as one host.** 8,192 different addresses are spelled at
  random, and no two may count as one. Nor may any two short users, with escaped separators or real
  ones. Generated spellings of the same address have to.
- **Which addresses are malformed.** Every one-key slip in each part of an address, and 66,000 short
  addresses, have to be accepted just if a plain version of the rules accepts them.
- **Which addresses are the server's own.** This covers putting `--listen` on that list, reading an
  item of `own_hosts` and an address's parameters, and the default ports. The server is started with
  generated spellings of its address, as a host or a `maddr`, in each list.
- **Which bytes of a name are escaped.** Generated names are filled into short users of every shape,
  and compared with a plain version. Each filled user and password is also checked on every call, as
  the file's are, and the call would get no reply if one failed. Only tests show that none does.
- **That a draw is fair, follows the shares, and isn't changed by an unrelated edit.** Over 10,000
  calls, each item has to come first within 3 percentage points of its due, for generated teams and
  shares, even if the Call-IDs only count upwards. Examples cover random Call-IDs, later places,
  repeated items, marks, and teams inside teams.
- **The rest of a reply.** This covers the values of `received` and `rport`, that a repeated request
  gets the same tag, each status's number, the headers' names and the closing lines. It also covers
  the status and the list for any method but INVITE, such as OPTIONS.
- **Finding the first Via, and choosing the port when it has no `rport`.** Generated Vias are sent
  over a simulated network.
- **Turning the clock into the office's time, reloading and the socket.** The real server is run on
  a simulated clock and network.
- **Size.** A script runs the built server with 10,000 people, 100 phones at once, and the largest
  datagrams and addresses. A team of 10,000 has to be answered within half a second, whether it's
  `together`, is `shared` or has a mark in every address.

The ranking and the hours are also compared with plain versions. The server hasn't been tried with a
real phone.

## Reading the code

Start with src/redirector.stet, which decides each answer, and then src/routing.stet, which ranks
the addresses. The longer proofs are in src/proofs/. A module's own tests are beside it, those that
span several modules are in src/tests/ by subject, and test/run.stet runs the built server.
