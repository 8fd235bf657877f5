# Notes

## Open questions
- **How does a container get its first holder?** The spec doesn't say. Here any signed-in crew may
  register a container that the server doesn't know, and becomes its holder.
- **Is the receiver's scan also its confirmation?** Here it isn't. The receiver confirms in a
  request of its own, once both scans are in, so no crew becomes answerable without asking to.
- **Should a seal be compared with the previous handover's?** Here it isn't, since containers are
  unpacked and sealed again. Only the two scans of one handover are compared.
- **What if a holder can't hand over,** because its crew no longer exists? Nobody can override
  custody. The operator has to give that crew's name a token again.
- **Should every ended handover show its seals?** Here it does, to any crew. So a side can copy a
  seal from the container's last handover without looking at it, or cancel a handover to read the
  other side's and then use it in the next. The canceled one stays in the history. The
  alternative is to show only a disagreement's seals, and only to its two sides.
- **When the server is full, may a stranger push out a scanner?** Here any new connection, even one
  with no token, can take the place of a scanner that's been silent for 5 seconds, which then has to
  reconnect. If scanners kept their places, ones that had vanished could fill the server for 5 minutes.

## Rules that must always hold
1. Every registered container has exactly one holder, at every moment.
2. A container stays mine until the receiver I named has confirmed, and we have both scanned that
   container and the same seal.
3. If our seal numbers differ, custody stays where it was, and both numbers are on record.
4. Only the holder can start a handover, and a container has one open handover at most.
5. If I send a request again, I get the original reply and nothing happens twice, however long ago
   it was and whoever holds the container now.
6. How a handover ended is never rewritten.
7. What the server has told me stays true through a crash or a power failure.
8. A first reply says what really happened. A different request under a used ID is refused.
9. While a handover is open, no reply tells me what the other side scanned for it, except whether my
   one scan matches.

## Other rules
- Custody belongs to a crew, so any of its scanners can carry on with a handover that another began.
- A scan of the wrong container ends the handover even if it was a slip. The holder opens a new one.
- Seals are compared exactly, so case and leading zeros matter.
- A request that arrives exactly at the deadline is too late. An expired handover's end time is its
  deadline, though a query may still show it as open until the server has saved the expiry.
- A deadline goes by the server's clock, keeps running while the server is down, and isn't extended
  by a scan. Setting the clock back doesn't reopen a handover that has expired.
- A line that's cut off by a dropped connection isn't run. Nor is one that takes over 30 seconds to
  arrive, which closes the connection.
- An empty line is an unknown command, so it closes the connection.
- A reply that's ready doesn't wait for a later write on its connection to be saved.
- A write counts toward the crew's quota once, when its reply is saved, even if that's a refusal. A
  repeat or a `try_again` doesn't count. A restart resets the count.
- A container can't be removed or renumbered.
