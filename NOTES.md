# Notes

## Rules that must always hold
README.md ends with a table of where each is checked, and comments in src/rules/ use these numbers.

1. Every registered container has exactly one holder, at every moment.
2. A container stays mine until the receiver I named has confirmed, and we have both scanned that
   container and the same seal.
3. If our seal numbers differ, custody stays where it was, and both numbers are on record.
4. Only the holder can start a handover, and a container has one open handover at most.
5. If I send a request again, I get the original reply and nothing happens twice, however long ago
   it was and whoever holds the container now.
6. How a handover ended is never rewritten.
7. What the server has told me stays true through a crash or a power failure.
8. A first reply says what really happened. A different request under a used ID is refused.
9. While a handover is open, no reply tells me what the other side scanned for it, except whether my
   one scan matches.
10. A container that has a seal on record changes hands only under that seal.
11. Once a container has a seal on record, only its holder's own `RESEAL` changes it, and never
    during a handover.
12. An entry in a log of seals is never changed or removed, and a repeat never adds one.
13. Every handover that `TRACE` lists has a scan of exactly that seal, and is in the reply only once.
14. `TRACE` changes nothing.
15. No write overtakes an earlier one on its connection that I'm told to send again.
16. The server never records a handover as ending before it opened.
17. If the server starts, every token that it was given can sign in.

## Other rules
- Custody belongs to a crew, so any of its scanners can carry on with a handover that another began.
  Nobody can override it: a crew that loses its tokens keeps its containers, its scans and its
  replies, and the operator has to give its name a token again.
- A container can't be removed or renumbered.
- An `OPEN` or a `RESEAL` is refused for the first that's true of `unknown_container`, `not_holder`
  and `already_open`, before its receiver or its seal is looked at.
- Seals are compared exactly, so case and leading zeros matter. Only the second scan is compared with
  the seal on record, and only if the two scans agree.
- A `RESEAL` may bring back an earlier seal, or use another container's.
- An entry names the container's latest handover, however that ended, even one from before seals
  were followed. Its time is the server's clock, so only the entries' numbers give their order for
  certain.
- A `SCAN` that was refused doesn't count for `TRACE`, and an open handover that `TRACE` hides from a
  crew takes no place in its page or its count.
- `RESEAL`, `SEALS` and `TRACE` don't slow down as the saved data grows.
- A handover is in time from the millisecond of its opening until just before its deadline, by the
  server's clock. The deadline keeps running while the server is down, and a scan doesn't extend it.
  A new write that finds the handover out of time expires it, even if that write is refused or is
  another crew's, so it doesn't block an `OPEN` or a `RESEAL`. A repeat doesn't expire it, and nor
  does a write about something else. A read may show it as open until the expiry is saved. Its end
  time is then its deadline, and setting the clock back doesn't reopen it.
- A repeat may differ from its original in its spaces, and in leading zeros in the handover's number.
- A write counts toward the crew's quota once, when its reply is saved, even if that's a refusal. A
  repeat or a `try_again` doesn't count. A restart resets the count.
- A line that's cut off by a dropped connection isn't run. Nor is one that takes over 30 seconds to
  arrive, which closes the connection. An empty line is an unknown command.
- A reply that's ready doesn't wait for a later write on its connection to be saved.
- When the server is full, any new connection, even one with no token, can take the place of a
  scanner that's been silent for 5 seconds, which then has to reconnect.
