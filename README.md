# Unit load custody handshake

When a sealed cargo container passes from a warehouse to a ramp crew, someone has to be answerable
for it at every moment. This TCP server keeps track of which crew that is, and calls it the
container's *holder*. The crews talk to it from their handheld scanners.

To pass a container on, its holder opens a *handover* to another crew. The sender and the receiver
each scan the container's number and the number on its tamper seal. Custody moves only if their
scans agree and the receiver then confirms. Otherwise the sender stays answerable, and the server
keeps what each side scanned.

The server also remembers which seal a container should have, which is called its *seal on record*.
A container gets one from its first transfer, or when its holder reports a new seal. From then on it
changes hands only under that seal, so a seal that's swapped between two handovers is noticed.

A scanner that loses its connection can send its requests again. It gets the original replies, and
nothing happens twice.

## Your first handover

### Starting the server
Build the server, give each of two crews a token to sign in with, and start it:

    stet build
    export TOKENS=warehouse:example-token-warehouse,ramp:example-token-ramp
    tmp/main --listen 127.0.0.1:7400

It saves its data in a new folder named `data`. The example below expects a server with no saved
data.

### Handing a container over
Paste these lines into bash, in a second terminal. The first three open a connection for each crew,
and define a command that sends a line on it and prints the reply. Each comment shows that reply.

    exec 3<>/dev/tcp/127.0.0.1/7400 4<>/dev/tcp/127.0.0.1/7400
    warehouse() { echo "$*" >&3 && read -r reply <&3 && echo "$reply"; }
    ramp() { echo "$*" >&4 && read -r reply <&4 && echo "$reply"; }

    warehouse AUTH example-token-warehouse  # OK warehouse
    ramp AUTH example-token-ramp            # OK ramp
    warehouse REGISTER w1 AKE12345BA        # OK
    warehouse OPEN w2 AKE12345BA ramp       # OK 1
    warehouse SCAN w3 1 AKE12345BA S-0042   # OK awaiting_scans
    ramp HOLDER AKE12345BA                  # OK warehouse 1
    ramp SCAN r1 1 AKE12345BA S-0042        # OK awaiting_confirmation
    ramp CONFIRM r2 1                       # OK transferred
    warehouse OPEN w2 AKE12345BA ramp       # OK 1
    warehouse HOLDER AKE12345BA             # OK ramp -

The warehouse registers the container AKE12345BA, and opens handover 1 to the ramp crew. Both scan
the seal S-0042, and the ramp crew confirms. Words such as `w2` are ids that the scanners choose. So
the second `OPEN` is a repeat, which gets the original reply and leaves the container with the ramp
crew.

## The protocol
A request is a line of words, of up to 1,024 bytes, that ends in LF or CR LF. Replies come in the
same order, and are `OK …` or `ERR reason`. The first line has to be `AUTH`, within 10 seconds. A
session that's silent for 5 minutes is closed, or sooner if the server is full.

### Requests
The requests that have an `id` are *writes*, and the last five are *reads*.

| Request | Who may | After `OK` |
|-|-|-|
| `AUTH token` | anyone | the crew |
| `REGISTER id container` | any crew, which becomes the first holder | |
| `OPEN id container receiver` | the holder | the handover's number |
| `SCAN id handover container seal` | each side, once, in either order | the status |
| `CONFIRM id handover` | the receiver, after both scans | `transferred` |
| `CANCEL id handover` | either side | the status |
| `RESEAL id container seal reason` | the holder, between handovers | the number of the new entry in the log of seals |
| `HOLDER container` | any crew | the holder, and the open handover's number or `-` |
| `STATUS handover` | any crew | the handover's record |
| `HISTORY container [before]` | any crew | a count, and then a line for each record |
| `SEALS container [before]` | any crew | a count, and then a line for each entry |
| `TRACE seal [before]` | any crew | a count, and then a line for each record |

A container's number is 1 to 32 of `A-Z 0-9`, and a crew's name is 1 to 64 of `a-z 0-9 - _`. A seal
or an id is 1 to 64 visible ASCII characters.

### How a handover ends
An open handover's status is `awaiting_scans` or `awaiting_confirmation`. It ends with one of these
statuses, and only the first moves custody.

| Status | What happened |
|-|-|
| `transferred` | The scans agreed, and the receiver confirmed |
| `seal_mismatch` | The two sides scanned different seals |
| `seal_changed` | They scanned the same seal, but another is the seal on record |
| `container_mismatch` | A side scanned another container, even if that was a slip |
| `canceled` | The sender sent `CANCEL` |
| `declined` | The receiver sent `CANCEL` |
| `expired` | Its deadline came first, which by default is 15 minutes after it opened |

If custody hasn't moved, the sender can open a new handover. After `seal_changed`, it first reports
the new seal with `RESEAL`. A scan that arrives after a `CANCEL` is refused, so no read shows it.

A handover also expires if the server's clock is set back too far. That happens when a new `SCAN`,
`CONFIRM` or `CANCEL` of it, or an `OPEN` or a `RESEAL` of its container, finds the clock earlier
than its opening time. Its end time is then its deadline. Until such a write comes, reads may still
show it as open. Setting the clock back can still lengthen a handover that no write catches in this
way.

### A handover's record
A *record* is the line that describes one handover. It has these words, with times in RFC 3339 and
`-` for what hasn't happened:

    handover container sender receiver status opened ended sender-scan receiver-scan

A scan reads `scanned` while the handover is open, and `container/seal` afterward. `HISTORY` gives a
container's newest 100 records. For the next page, pass the last number that you got as `before`.

### The log of seals
Each container has a log of seals, with *entries* numbered from 1, and the newest gives its seal on
record. When a container with none is transferred, the agreed seal becomes entry 1, in the sender's
name, with the reason `transfer`. Every other entry comes from the holder's `RESEAL`, whose reason is
`packed`, `inspected`, `damaged`, `correction` or `unexplained`. An entry has these words:

    number seal crew reason time handover

The last is the number of the container's latest handover at that time, or `-`. `SEALS` gives the
newest 100 entries, and has pages as `HISTORY` does.

The seal on record is no secret, since any crew can read it. So crews must scan the real seal on the
container, and never copy the number from `SEALS` or from an ended handover.

### Finding a seal
`TRACE` lists the handovers in which either side scanned exactly that seal, on any container, even
the wrong one. Each comes once, with the highest number first, in pages of 100 as for `HISTORY`. A
seal that nobody has scanned gets `OK 0`, even if a `RESEAL` put it on record. **While a handover is
open, only a crew that has itself scanned the seal for it finds it,** or one side could guess at the
other's scan. Every crew finds it once it has ended.

### Repeats
The scanner chooses an `id` for each write, which no scanner of its crew has used, such as a UUID.
If it gets no reply, it reconnects, signs in and sends the same line. A repeat gets the original
reply, even a refusal, so use a new id to really try again, and `HOLDER` or `STATUS` to see how
things stand now.

### Backlogs
A scanner may send many lines together. If a write gets `try_again` or `over_quota`, that's the last
reply: the server closes the connection, and runs no later line on it. The scanner reconnects and
resends in order from that line, as after a drop. Repeats and reads work on a new connection, even
while the disk is full or the crew's quota of writes is used up.

### Errors
When a write is refused for one of these reasons, that stays the reply for its id.

| Error | Meaning |
|-|-|
| `already_registered` | The container has a holder |
| `unknown_container`, `unknown_handover`, `unknown_crew` | There's no such thing |
| `not_holder`, `not_party`, `not_receiver` | Your crew may not do that |
| `own_crew` | The receiver is the sender |
| `already_open N` | Handover N of this container has to end first |
| `already_scanned` | Your side's first scan stands |
| `scans_missing` | It's too early to confirm |
| `ended STATUS` | The handover is over |
| `same_seal` | That's already the seal on record |

The errors below are never kept as an id's reply.

| Error | Meaning |
|-|-|
| `try_again` | The server is full or its disk failed. A write may have been saved, so send the same line again. The connection is closed after a write, but not after a read |
| `over_quota` | Your crew has used up its quota, so send the same line later. The connection is closed |
| `id_reused` | Your crew used that id for a different request |
| `bad_arguments`, `already_signed_in` | Nothing was done |
| `not_signed_in`, `bad_token`, `unknown_command`, `too_long` | Nothing was done, and the connection is closed |

## Running the server
Connections aren't encrypted, so keep the server on a private network or behind a TLS proxy. It keeps
its saved data for good, which takes about 300 MB of disk for a million writes.

### Settings
The first three are flags, and the others are environment variables.

| Setting | Meaning |
|-|-|
| `--listen` | The `HOST:PORT` where scanners connect, which is required |
| `--expire-after` | How long a new handover may stay open, which is `15m` by default and has to be more than `0s` |
| `--writes-per-hour` | Each crew's quota of new writes, which is `100000` by default and can be 1 to 2,147,483,647 |
| `TOKENS` | The scanners' tokens, which are required |
| `DATA` | The folder for the saved data, which is `data` by default |
| `DATA_THERE` | Set this to `1` after the first run, and the server won't start without its saved data |

`TOKENS` is either `crew:token` pairs with commas between them, or a JSON object that maps each token
to its crew. Only the JSON form can hold a token with a comma or a quote. These two mean the same:

    export TOKENS=warehouse:example-token-warehouse,ramp:example-token-ramp
    export TOKENS='{"example-token-warehouse": "warehouse", "example-token-ramp": "ramp"}'

List a crew once for each of its scanners, and use 16 random bytes, in hex, for each real token. The
server won't start if a token has a space or is over 1,019 bytes, since it could never sign in. To
revoke a token, remove it and restart.

### Exit codes
| Code | Meaning |
|-|-|
| 0 | The server stopped cleanly, after Ctrl-C or SIGTERM |
| 1 | It failed for a reason that isn't listed here, such as a port that's in use |
| 2 | A setting is missing or wrong, `DATA_THERE` is set and there's no saved data, or this version can't open the data |
| 3 | Another server has the saved data open |
| 4 | The saved data is damaged |
| 101 | A bug stopped the server |
| 102 | It ran out of memory |
| 143 | It was told to stop, and that interrupted a write |

### Backing up
Stop the server with Ctrl-C or SIGTERM, and wait until it has exited with code 0. If it crashed,
start it and stop it again first. Then run this in the folder that you start it from, with the same
`DATA`:

    (umask 077 && tar -czf backup.part -C "${DATA:-data}" .) &&
    sync && mv backup.part backup.tgz && sync && echo "backed up"

Once that prints `backed up`, start the server again. Copy backup.tgz to another machine, since the
next backup replaces it.

### Restoring
**A restore forgets every write since the backup, and its reply, and the server then reuses handover
and entry numbers.** It can't know what the backup lacks. So an old `CONFIRM` that's sent again runs
as a new one, and can move a different container.

Stop the server, and wait until it has exited. **Have every scanner drop its unanswered lines before
it reconnects.** Put backup.tgz in the folder that you start the server from, and run this there,
with the same `DATA`:

    mkdir -p "${DATA:-data}" && folder=$(realpath "${DATA:-data}") &&
    aside=$(mktemp -d "$folder.XXXXXX") && mkdir -m 700 "$aside/new" &&
    tar -xzf backup.tgz -C "$aside/new" && sync &&
    mv "$folder" "$aside/old" && mv "$aside/new" "$folder" && sync &&
    echo "restored, and the replaced data is in $aside/old"

It refuses a backup that's cut short. Once it prints `restored`, start the server again. **Crews must
then check who holds what,** with `HOLDER` and `SEALS`, against the real containers and their seals.

### Data from older versions
Data that was saved before the server kept logs of seals still opens. Its containers have no seal on
record until their next transfer or `RESEAL`. Back it up first, since the older program refuses data
that has logs of seals.

The first start on data from before `TRACE` indexes its handovers by seal, which took under 3
seconds for 300,000. If an older version saved a handover as ending before it opened, its record
stays as it is.

## What's proved and what's only tested
These rules are proved of the code that decides each change and each reply, starting with no saved
data. **That the change is then saved, and that the scanner is sent that reply, is only tested.**
A "first" reply is the reply to a write whose id is new.

### Proved
**Custody**
- A registered container always has one holder, starting with the crew that registered it.
- The holder changes only when the receiver that it named sends `CONFIRM` for the container's open
  handover. A handover that's recorded as `transferred` has moved custody.
- In a transfer, both sides scanned the handover's container and the same seal, and the receiver
  confirmed before the deadline. A side's scan comes only from its own `SCAN`.
- If the two sides' recorded scans of the container have different seals, the handover has ended as
  `seal_mismatch`.
- Only the holder can open a handover, to a crew that the server knows, and a container never has two
  that are open.
- A handover changes only by a request from one of its sides that names it, or by expiring. Its
  container, its crews and its deadline never change.
- Expiry ends only a handover that's overdue, which means that the time is at or after its deadline,
  or before its opening. It never moves custody or changes a log of seals.
- A new write expires an overdue handover if it names that handover, or is an `OPEN` or a `RESEAL` of
  its container.
- Any other ending is recorded with the true cause and time: the receiver's confirmation, a scan that
  disagreed, or a `CANCEL` from the side that the status names.
- No change records a handover as ending before it opened.

**The seal on record**
- A container that has a seal on record changes hands only under that seal. After any transfer, the
  seal on record is the one that both sides scanned.
- A handover ends as `seal_changed` only if both sides scanned its container and the same seal, and
  another was on record. Such scans never leave it open.
- An entry is never changed or removed, and a repeat or a refusal adds none. A new one has the next
  number, the holder's name and the request's time.
- An entry with the reason `transfer` is its log's first, and has the seal and the number of the
  handover that was just confirmed. Any other has the seal and the reason from the holder's own
  `RESEAL`.
- A `RESEAL` adds an entry only if its seal differs from the one on record, and any handover has
  ended or is overdue.

**Replies**
- A repeat changes nothing, and gets the reply that was saved with the original. Any other request
  with that id changes nothing, and gets `ERR id_reused`. Saved replies and ended handovers are never
  changed or removed.
- A first `OK` is true: what was asked for is on record, and any number or status in the reply is
  the right one.
- A first reply is `OK transferred` exactly when custody has just passed to that crew by a handover,
  and it's `OK awaiting_confirmation` only if both sides' scans agree with the one just sent.
- A write that's run for the first time is refused only for a true reason from the first table of
  errors. That changes no holder or handover, except that an overdue handover may expire.
- `HOLDER` gives the holder and the open handover that are on record.
- `STATUS` is built from the handover that it names, `HISTORY` only from stored handovers, and
  `SEALS` only from that container's entries.

**Finding a seal**
- A `TRACE` finds only stored handovers, and 100 at most. Like any read, it changes no saved data.
- A handover is filed for `TRACE` under just the seals that were scanned for it: for every crew once
  it has ended, and until then only for the crew that made the scan.
- What a `TRACE` finds there is **checked on every call,** before it replies. Each handover has a
  scan of exactly that seal, which is the asking crew's own if the handover is open. The highest
  number is first, and none is found twice.

**Hidden seals**
- While a handover is open, its record doesn't depend on what was scanned, and nor does the reply to
  any `HOLDER` or `STATUS`. A scan that leaves it open changes no log of seals.
- The reply to a write doesn't depend on the seals in an open handover either, except that a side's
  one scan is told whether it matches.
- This doesn't show that a crew looked at the seal. Either side can end a handover, read the other's
  seal in its record, and send that in the next one. And anyone can read the seal on record, which is
  the one that both sides scanned if the handover is `awaiting_confirmation`.

**Sessions**
- A connection runs no read or write until a token has been accepted. Each request is then run as it
  was parsed, in the name of that token's crew.
- Unless it's `over_quota` or `try_again`, a write's reply comes from a saved reply, or waits until
  the store has finished with the change and reported no failure.
- Once a write gets `over_quota` or `try_again`, its connection runs no other read or write.

### Where the proofs stop
They take the libraries' word for what the store saves and reads, and for whose token is whose. They
say nothing of a request that panics, which gets no `OK` and saves nothing, or of how long a reply
takes. Nor do they cover damaged files: if the saved data is cut short after a crash, as by an
unfinished copy, the server can start without its latest writes, and may give no warning.

### Also checked at run time
The server checks these rules at every change, and saves nothing that breaks one:
- A holder changes only by a transfer, under the seal on record if there is one.
- Only the holder opens a handover.
- A handover doesn't end before it opened.
- A new seal on record is in the holder's name, and leaves no handover open.
- Ended handovers, saved replies and entries are never changed.

The data that the server finds when it starts isn't checked against these rules, and nor are its
parts checked against each other.

### Only tested
- **Saving.** Tests check that each change is really saved, that a read sees the latest data, and
  that replies stay true through crashes, power failures and a full disk. They also check that older
  data still opens, and they run this page's example and its steps for backing up and restoring.
- **Connections.** Tests cover reading and parsing lines, sending replies, closing, timeouts and
  races between scanners, and check that the token that's verified is the one that was sent.
- **Fair requests.** Tests check that a fair request gets run, and isn't wrongly told
  `bad_arguments`, `over_quota` or `try_again`. They also cover the quota's count, and which refusal
  is given if several are true.
- **Settings.** Tests cover the settings, and check that every token can sign in. Of the exit codes,
  they check only 0, 2 and 3.
- **Pages.** Tests check which handovers a `HISTORY` finds and which entries a `SEALS` finds, and
  their order. They check that a `TRACE` misses no handover and keeps to `before`, and that what it
  leaves out gives away no hidden scan.
- **Wording.** Tests check that a page has the right count and one line for each thing found, that a
  record or an entry shows the right fields, and which handover a `RESEAL`'s entry names.
- **Time.** Tests check that the server uses the right time, and expires a handover by itself.

The tests also compare the replies in random conversations with a plain model's, word for word. They
do that for the whole server too, apart from the times.

Speed was only measured by hand. `RESEAL` and `SEALS` didn't slow down with up to 300,000 entries and
100,000 handovers of one container. Nor did `TRACE` with up to 300,000 handovers, half with one seal.

## The code
To check a change, run `stet prove --thorough` and then `stet test --thorough --scripts`.

In src/, main.stet starts the server, and options.stet reads its settings. talk.stet handles each
connection, with protocol.stet to parse its lines. A read goes to queries.stet. A write goes through
quota.stet, and then through writes.stet, which catches repeats, to commands.stet. handover.stet has
the life of one handover, seals.stet has a log's entries, and state.stet has the tables.

src/rules/ has a file of rules for each subject. `State.rules` in state.stet runs the `guard_`
functions there at every change, and `run_once` in writes.stet claims their spec functions of every
write.

src/scenes/ has a file of tests for each subject, which run the whole server on a simulated network,
disk and clock. The other .tests files test their modules without a server, and model.tests is the
plain model. The scripts in test/ run the built server.

### Where each rule is checked
The numbers are those in NOTES.md. A name with a dot is in the module that it starts with.

| Rule | Claims and guards | Tests in src/scenes/ |
|-|-|-|
| 1. One holder | `custody.guard_holders` | custody |
| 2. What moves custody | `custody.guard_holders`, `custody.moves_only_by_request`, `handovers.keep_their_terms_and_scans`, and the claims on `handover.Handover` | custody |
| 3. Seals that differ | The claims on `handover.Handover`, and `custody.guard_holders` | custody |
| 4. Who opens a handover | `handovers.guard_openings`, `handovers.are_opened_by_their_sender` and `state.State.is_valid` | custody |
| 5. Repeats | `repeats.id_is_used_once` and `repeats.guard_receipts` | repeats |
| 6. Endings are final | `handovers.guard_endings` | custody, expiry |
| 7. Crashes | The claims on `talk.write`, which only show that a reply waits for the store | failures |
| 8. True replies | All of rules/replies.stet, and `repeats.id_is_used_once` | conversations, repeats |
| 9. Hidden scans | All of rules/privacy.stet, and the claims on `queries.handovers_with_seal` | trace, conversations |
| 10. The seal on record | `sealing.guard_transfers` and `sealing.transfers_have_the_seal_on_record` | seals |
| 11. Who changes it | `sealing.guard_new_entries` and `sealing.new_entries_are_true` | seals |
| 12. Entries are final | `sealing.guard_old_entries` and `repeats.id_is_used_once` | seals |
| 13. What `TRACE` lists | The claims on `queries.handovers_with_seal` | trace |
| 14. `TRACE` only reads | `queries.answer` can't edit the state, and main.stet claims that only writes and expiry change it | quota |
| 15. Backlogs | The claims on `talk.handle_connection` | backlogs, quota |
| 16. End times | `handovers.guard_end_times` | expiry |
| 17. Tokens | `options.read_tokens` refuses the others, which is only tested | starts |
