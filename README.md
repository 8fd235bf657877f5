# Unit load custody handshake

A TCP server that keeps track of which crew is answerable for each sealed cargo container. Custody
moves only when the sender's and the receiver's scans agree, with each other and with any seal on
record, and the receiver confirms. Scanners can drop off and send their requests again, and get the
original replies.

## Running it

    stet build
    export TOKENS=warehouse:example-token-warehouse,ramp:example-token-ramp
    tmp/main --listen 127.0.0.1:7400

| Setting | Meaning |
|-|-|
| `TOKENS` | `crew:token` pairs. List a crew once for each of its scanners, and use 16 random bytes, in hex, for each real token. The server exits with code 2 if a token has a space or is over 1,019 bytes, since it could never sign in. To revoke one, remove it and restart |
| `DATA` | The folder for the records, `data` by default. After the first run, set `DATA_THERE=1`, and the server won't start without them |
| `--expire-after` | How long a new handover may stay open, `15m` by default |
| `--writes-per-hour` | Each crew's quota of new writes, `100000` by default |

Connections aren't encrypted, so keep the server on a private network or behind a TLS proxy. Records
are kept for good, and take about 300 MB of disk for a million writes.

Records from before seals were followed still open, and their containers have no seal on record until
their next transfer or `RESEAL`. Back them up first, since the older program refuses records that
have seals. The first start on records from before `TRACE` indexes their handovers by seal, which
took under 3 seconds for 300,000.

### Backing up
Stop the server with Ctrl-C or SIGTERM, and wait until it has exited with code 0. If it crashed, start
it and stop it again first. Then run this in the folder that you start it from, with the same `DATA`:

    (umask 077 && tar -czf backup.part -C "${DATA:-data}" .) &&
    sync && mv backup.part backup.tgz && sync && echo "backed up"

Once that prints `backed up`, start the server again. Copy backup.tgz to another machine, since the
next backup replaces it.

### Restoring
**A restore forgets every write since the backup, and its reply, and the server then reuses handover
and entry numbers.** It can't know what the backup lacks. So an old `CONFIRM` that's sent again runs
as a new one, and can move a different container.

Stop the server, and wait until it has exited. **Have every scanner drop its unanswered lines before
it reconnects.** Put backup.tgz in the folder that you start the server from, and run this there,
with the same `DATA`:

    mkdir -p "${DATA:-data}" && folder=$(realpath "${DATA:-data}") &&
    aside=$(mktemp -d "$folder.XXXXXX") && mkdir -m 700 "$aside/new" &&
    tar -xzf backup.tgz -C "$aside/new" && sync &&
    mv "$folder" "$aside/old" && mv "$aside/new" "$folder" && sync &&
    echo "restored, and the replaced records are in $aside/old"

It refuses a backup that's cut short. Once it prints `restored`, start the server again. **Crews must
then check who holds what,** with `HOLDER` and `SEALS`, against the real containers and their seals.

## A handover
Connect twice, as with `nc 127.0.0.1 7400`.

| Session | Request | Reply |
|-|-|-|
| first | `AUTH example-token-warehouse` | `OK warehouse` |
| first | `REGISTER w1 AKE12345BA` | `OK` |
| first | `OPEN w2 AKE12345BA ramp` | `OK 1` |
| first | `SCAN w3 1 AKE12345BA S-0042` | `OK awaiting_scans` |
| second | `AUTH example-token-ramp` | `OK ramp` |
| second | `HOLDER AKE12345BA` | `OK warehouse 1` |
| second | `SCAN r1 1 AKE12345BA S-0042` | `OK awaiting_confirmation` |
| second | `CONFIRM r2 1` | `OK transferred` |
| first | `OPEN w2 AKE12345BA ramp` (a repeat) | `OK 1` |
| first | `HOLDER AKE12345BA` | `OK ramp -` |

## The protocol
A request is a line of words, of up to 1,024 bytes, that ends in LF or CR LF. Replies come in the
same order, and are `OK …` or `ERR reason`. The first line has to be `AUTH`, within 10 seconds. A
session that's silent for 5 minutes is closed, or sooner if the server is full.

| Request | Who may | After `OK` |
|-|-|-|
| `AUTH token` | anyone | the crew |
| `REGISTER id container` | any crew, which becomes the first holder | |
| `OPEN id container receiver` | the holder | the handover's number |
| `SCAN id handover container seal` | each side, once, in either order | the status |
| `CONFIRM id handover` | the receiver, after both scans | `transferred` |
| `CANCEL id handover` | either side | the status |
| `RESEAL id container seal reason` | the holder, between handovers | the new entry's number |
| `HOLDER container` | any crew | the holder, and the open handover's number or `-` |
| `STATUS handover` | any crew | a record |
| `HISTORY container [before]` | any crew | a count, and then a line for each record |
| `SEALS container [before]` | any crew | a count, and then a line for each entry |
| `TRACE seal [before]` | any crew | a count, and then a line for each record |

A container's number is 1 to 32 of `A-Z 0-9`, and a crew's name is 1 to 64 of `a-z 0-9 - _`. A seal
or an id is 1 to 64 visible ASCII characters.

**Statuses.** An open handover is `awaiting_scans` or `awaiting_confirmation`. It ends as
`transferred`, `seal_mismatch` (the sides scanned different seals), `seal_changed` (they scanned the
same one, but another is on record), `container_mismatch` (a side scanned another container),
`canceled` (by the sender), `declined` (by the receiver) or `expired`. Only `transferred` moves
custody. After `seal_changed`, the holder records the new seal and opens another handover. A scan of
the wrong container ends the handover even if it was a slip, and the holder opens a new one.
A scan that arrives after a `CANCEL` is refused and isn't recorded, so no record or `TRACE` shows it.

**The clock.** A new `SCAN`, `CONFIRM` or `CANCEL` of an open handover, or `OPEN` or `RESEAL` of its
container, may find the clock earlier than the handover's opening time. The handover then expires,
with its deadline as its end time. Until such a write comes, reads may still show it as open.
Setting the clock back can still lengthen a handover that no write catches in this way.
An older record that ends before it opens stays as it is.

**Records.** A record is `handover container sender receiver status opened ended sender-scan
receiver-scan`, with times in RFC 3339 and `-` for what hasn't happened. A scan reads `scanned` while
the handover is open, and `container/seal` afterward. `HISTORY` gives the newest 100. For the next
page, pass the last number that you got.

**Seals.** Each container has a log of seals, with entries numbered from 1, and the newest gives its
seal on record. When a container with none is transferred, the agreed seal becomes entry 1, in the
sender's name, with the reason `transfer`. Every other entry comes from the holder's `RESEAL`, whose
reason is `packed`, `inspected`, `damaged`, `correction` or `unexplained`. An entry is `number seal
crew reason time handover`, where `handover` is the container's latest at that time, or `-`. `SEALS`
gives the newest 100, and has pages as `HISTORY` does.

The seal on record is no secret, since any crew can read it. So crews must scan the real seal on the
container, and never copy the number from `SEALS` or from an ended handover.

**Finding a seal.** `TRACE` lists the handovers in which either side scanned exactly that seal, on any
container, even the wrong one. Each comes once, with the highest number first, in pages of 100 as for
`HISTORY`. A seal that nobody has scanned gets `OK 0`, even if a `RESEAL` put it on record. **While a
handover is open, only a crew that has itself scanned the seal for it finds it,** or one side could
guess at the other's scan. Every crew finds it once it has ended.

**Repeats.** The scanner chooses an `id` for each write, which no scanner of its crew has used, such
as a UUID. If it gets no reply, it reconnects, signs in and sends the same line. A repeat gets the
original reply, even a refusal, so use a new id to really try again, and `HOLDER` or `STATUS` to see
how things stand now.

**Backlogs.** A scanner may send many lines together. If a write gets `try_again` or `over_quota`,
that's the last reply: the server closes the connection, and runs no later line on it. The scanner
reconnects and resends in order from that line, as after a drop. Repeats and reads work on a new
connection, even while the disk is full or the quota is used up.

| Error | Meaning |
|-|-|
| `already_registered` | The container has a holder |
| `unknown_container`, `unknown_handover`, `unknown_crew` | There's no such thing |
| `not_holder`, `not_party`, `not_receiver` | Your crew may not do that |
| `own_crew` | The receiver is the sender |
| `already_open N` | Handover N of this container has to end first |
| `already_scanned` | Your side's first scan stands |
| `scans_missing` | It's too early to confirm |
| `ended STATUS` | The handover is over |
| `same_seal` | That's already the seal on record |

The errors below are never kept as an id's reply.

| Error | Meaning |
|-|-|
| `try_again` | The server is full or its disk failed. A write may have been saved, so send the same line again. The connection is closed after a write, but not after a read |
| `over_quota` | Your crew has used up its quota, so send the same line later. The connection is closed |
| `id_reused` | Your crew used that id for a different request |
| `bad_arguments`, `already_signed_in` | Nothing was done |
| `not_signed_in`, `bad_token`, `unknown_command`, `too_long` | Nothing was done, and the connection is closed |

## What's proved
These rules are proved of the code that decides each change and each reply, starting from empty
records. **That the change is then saved, and that the scanner is sent that reply, is only tested.**
A "first" reply is the reply to a write whose id is new.

**Custody**
- A registered container always has one holder, starting with the crew that registered it.
- The holder changes only when the receiver that it named sends `CONFIRM` for the container's open
  handover. A handover that's recorded as `transferred` has moved custody.
- In a transfer, both sides scanned the handover's container and the same seal, and the receiver
  confirmed before the deadline. A side's scan comes only from its own `SCAN`.
- If the two sides' recorded scans of the container have different seals, the handover has ended as
  `seal_mismatch`.
- Only the holder can open a handover, to a crew that the server knows, and a container never has two
  that are open.
- A handover changes only by a request from one of its sides that names it, or by expiring. Its
  container, its crews and its deadline never change.
- Expiry ends only a handover that's overdue, which means that the time is at or after its deadline,
  or before its opening. It never moves custody or changes a log of seals.
- A new write expires an overdue handover if it names that handover, or is an `OPEN` or a `RESEAL` of
  its container.
- Any other ending is recorded with the true cause and time: the receiver's confirmation, a scan that
  disagreed, or a `CANCEL` from the side that the status names.
- No change records a handover as ending before it opened.

**The seal on record**
- A container that has a seal on record changes hands only under that seal. After any transfer, the
  seal on record is the one that both sides scanned.
- A handover ends as `seal_changed` only if both sides scanned its container and the same seal, and
  another was on record. Such scans never leave it open.
- An entry is never changed or removed, and a repeat or a refusal adds none. A new one has the next
  number, the holder's name and the request's time.
- An entry with the reason `transfer` is its log's first, and has the seal and the number of the
  handover that was just confirmed. Any other has the seal and the reason from the holder's own
  `RESEAL`.
- A `RESEAL` adds an entry only if its seal differs from the one on record, and any handover has ended
  or is overdue.

**Replies**
- A repeat changes nothing, and gets the reply that was saved with the original. Any other request
  with that id changes nothing, and gets `ERR id_reused`. Saved replies and ended handovers are never
  changed or removed.
- A first `OK` is true: what was asked for is on record, and any number or status in the reply is
  the right one.
- A first reply is `OK transferred` exactly when custody has just passed to that crew by a handover,
  and it's `OK awaiting_confirmation` only if both sides' scans agree with the one just sent.
- A write that's run for the first time is refused only for a true reason from the first table of
  errors. That changes no holder or handover, except that an overdue handover may expire.
- `HOLDER` gives the holder and the open handover that are on record.
- `STATUS` is built from the handover that it names, `HISTORY` only from stored handovers, and `SEALS`
  only from that container's entries.

**Finding a seal**
- A `TRACE` finds only stored handovers, and 100 at most. Like any read, it changes no record.
- A handover is filed for `TRACE` under just the seals that were scanned for it: for every crew once
  it has ended, and until then only for the crew that made the scan.
- What a `TRACE` finds there is **checked on every call,** before it replies. Each handover has a scan
  of exactly that seal, which is the asking crew's own if the handover is open. The highest number is
  first, and none is found twice.

**Hidden seals**
- While a handover is open, its record doesn't depend on what was scanned, and nor does the reply to
  any `HOLDER` or `STATUS`. A scan that leaves it open changes no log of seals.
- The reply to a write doesn't depend on the seals in an open handover either, except that a side's
  one scan is told whether it matches.
- This doesn't show that a crew looked at the seal. Either side can end a handover, read the other's
  seal in its record, and send that in the next one. And anyone can read the seal on record, which is
  the one that both sides scanned if the handover is `awaiting_confirmation`.

**Sessions**
- A connection runs no read or write until a token has been accepted. Each request is then run as it
  was parsed, in the name of that token's crew.
- Unless it's `over_quota` or `try_again`, a write's reply comes from a saved reply, or waits until
  the store has finished with the change and reported no failure.
- Once a write gets `over_quota` or `try_again`, its connection runs no other read or write.

### Where the proofs stop
They take the libraries' word for what the store saves and reads, and for whose token is whose. They
say nothing of a request that panics, which gets no `OK` and saves nothing, or of how long a reply
takes. Nor do they cover damaged files: if the records are cut short after a crash, as by an unfinished
copy, the server can start without its latest writes, and may give no warning.

**Also checked at run time,** on every change to the store:
- A holder changes only by a transfer, under the seal on record if there is one.
- Only the holder opens a handover.
- A handover doesn't end before it opened.
- A new seal on record is in the holder's name, and leaves no handover open.
- Ended handovers, saved replies and entries are never changed.

The records that the server finds when it starts aren't checked against these rules, or against each
other.

**Only tested:**
- Saving: that each change is really saved, that a read sees the latest records, that replies stay
  true through crashes, power failures and a full disk, that older records still open, and that the
  steps for backing up and restoring work.
- Connections: reading and parsing lines, that the token checked is the one that was sent, sending
  replies, closing, timeouts, and races between scanners.
- That a fair request gets run, and isn't wrongly told `bad_arguments`, `over_quota` or `try_again`.
  Also the settings, that every token can sign in, the quota's count, and which refusal is given if
  several are true.
- Pages: which handovers a `HISTORY` finds and which entries a `SEALS` finds, and their order. That a
  `TRACE` misses no handover and keeps to `before`, and that what it leaves out gives away no hidden
  scan.
- Wording: that a page has the right count and one line for each thing found, that a record or an
  entry shows the right fields, and which handover a `RESEAL`'s entry names.
- Time: that the server uses the right time, and expires a handover by itself.

The tests compare the replies in random conversations with a plain model's, word for word. They do
that for the whole server too, apart from the times.

**Only measured by hand:** that `RESEAL` and `SEALS` don't slow down, up to 300,000 entries and 100,000
handovers of one container, and that `TRACE` doesn't, up to 300,000 handovers, half with one seal.

## The code
In src/, main.stet starts the server, tokens.stet reads `TOKENS`, and talk.stet handles each
connection, with protocol.stet to parse its lines. A write goes through receipts.stet, which catches
repeats, to commands.stet, and a read goes to queries.stet. handover.stet has the rules for one
handover, seals.stet has a log's entries, and state.stet has the tables and the rules for every change
to them. replies.stet and privacy.stet are only for proofs, and model.tests is the plain model.
