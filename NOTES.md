# Notes

## Open questions
None.

## Rules that must always hold
1. Every registered container has exactly one holder, at every moment.
2. A container stays mine until the receiver I named has confirmed, and we have both scanned that
   container and the same seal.
3. If our seal numbers differ, custody stays where it was, and both numbers are on record.
4. Only the holder can start a handover, and a container has one open handover at most.
5. If I send a request again, I get the original reply and nothing happens twice, however long ago
   it was and whoever holds the container now.
6. How a handover ended is never rewritten.
7. What the server has told me stays true through a crash or a power failure.
8. A first reply says what really happened. A different request under a used ID is refused.
9. While a handover is open, no reply tells me what the other side scanned for it, except whether my
   one scan matches.
10. A container that has a seal on record changes hands only under that seal.
11. Once a container has a seal on record, only its holder's own `RESEAL` changes it, and never
    during a handover.
12. An entry in a log of seals is never changed or removed, and a repeat never adds one.
13. Every handover that `TRACE` lists has a scan of exactly that seal, and is in the reply only once.
14. `TRACE` changes nothing.
15. No write overtakes an earlier one on its connection that I'm told to send again.
16. No handover is recorded as ending before it opened. Older records that do stay as they are.
17. If the server starts, every token that it was given can sign in.

## Other rules
- Nobody can override custody. If a holder's crew no longer exists, the operator has to give its name
  a token again.
- When the server is full, any new connection, even one with no token, can take the place of a scanner
  that's been silent for 5 seconds, which then has to reconnect.
- Only the second scan is compared with the seal on record, and only if the two scans agree.
- A `RESEAL` is refused for the first that's true of `unknown_container`, `not_holder`, `already_open`
  and `same_seal`. An earlier seal, or another container's, is allowed.
- A handover that has reached its deadline doesn't block a `RESEAL`, which saves its expiry.
- An entry names the container's latest handover, however that ended, even one from before seals were
  followed. Its time is the server's clock, so only the entries' numbers give their order for certain.
- `RESEAL` and `SEALS` don't slow down as a container's log or history grows.
- A `SCAN` that was refused doesn't count for `TRACE`.
- An open handover that `TRACE` hides from a crew takes no place in its page or its count.
- `TRACE` doesn't slow down as the records grow.
- Custody belongs to a crew, so any of its scanners can carry on with a handover that another began.
- A scan of the wrong container ends the handover even if it was a slip. The holder opens a new one.
- Seals are compared exactly, so case and leading zeros matter.
- A request that arrives exactly at the deadline is too late. An expired handover's end time is its
  deadline, though a query may still show it as open until the server has saved the expiry.
- A deadline goes by the server's clock, keeps running while the server is down, and isn't extended
  by a scan. Setting the clock back doesn't reopen a handover that has expired.
- A write that finds the clock earlier than a handover's opening, by even a millisecond, expires it
  even if that write is refused, or is another crew's. A repeat doesn't, and nor does a write about
  something else. Exactly at the opening time isn't too early.
- A line that's cut off by a dropped connection isn't run. Nor is one that takes over 30 seconds to
  arrive, which closes the connection.
- An empty line is an unknown command, so it closes the connection.
- A reply that's ready doesn't wait for a later write on its connection to be saved.
- A read that gets `try_again` leaves its connection open.
- A write counts toward the crew's quota once, when its reply is saved, even if that's a refusal. A
  repeat or a `try_again` doesn't count. A restart resets the count.
- A container can't be removed or renumbered.
