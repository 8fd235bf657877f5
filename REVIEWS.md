# Reviews

## 2027-01-06, at 6899aab (after `TRACE`)
**No bug found.** All of this was tried on the built server:
- 60,000 random requests from four crews, compared with a separate model, through 108 kills and
  restarts. The seals included `-`, `scanned`, `A/S`, 64 characters, and prefixes of one another.
- 24 scanners racing for four containers, with a 40 ms expiry and 25 kills. The chain of holders was
  unbroken, and all 57,494 writes got their original replies when sent again.
- The edges of lines, numbers, pages, settings, the quota and the 10 and 30 second limits. Strangers,
  cut-off lines, a full server, and 30,000 `TRACE`s sent at once, which held up another crew by 7 ms.
- 220,000 handovers with one seal: paging found each once, and a page took under 2 ms. 45,000
  handovers that were overdue at a start had all expired after 9 seconds.
- Records from before seals and from before `TRACE`: upgrading, with kills during the start, going
  back, writing, and upgrading again. `TRACE` missed nothing.
- Data files cut short, damaged, removed, replaced while in use, reached through a link, shared with
  a second server, and unable to grow. Only item 2 below gave a wrong answer. (Removing the whole
  folder starts it empty, with a warning, unless `DATA_THERE` is set.)

### For the owner to decide
1. **`TRACE` leaves out an open handover, even for a crew with no part in it.** ramp opens a handover
   to warehouse and scans `S-9`. A third crew's `TRACE S-9` gets `OK 0`, as if nobody had scanned it,
   until the handover ends. The ticket asks for all crews' scans. This is NOTES.md's open question.
2. **A journal that's cut short after a crash can undo a transfer with no warning.** Run the handover
   in README.md, `kill -9` the server, remove the last write from `state.1`, and start it with
   `DATA_THERE=1`. `HOLDER` gives `OK warehouse 1`, though ramp was told `OK transferred`, and nothing
   is logged. A cut inside a write is logged, and after a clean stop either cut is refused. A crash
   alone lost nothing, so this takes outside damage, such as an unfinished copy. README.md doesn't say
   how to back up or move the records safely.
3. **A sender can keep a wrong seal off the record by canceling first.** The sender scans `S-1` and
   cancels. The receiver's scan of `S-666` gets `ERR ended canceled`, the record has `-` for it, and
   `TRACE S-666` gives `OK 0`. Custody stays put, but nothing shows that the seal was seen. NOTES.md
   says that a refused scan doesn't count.

These were seen too, and the tickets have already settled them. A receiver can decline and then read
the sender's seal. Any crew can register a container before its real holder does. Strangers can push
an idle scanner off a full server. `TRACE` doesn't find a seal that only a `RESEAL` recorded.

## 2027-01-06, at 3e25339 (where the review above didn't look)
**No bug found.** All but the last of these were tried on the built server:
- 60 take-overs by a second server (`STET_TAKE_OVER`) and 30 clean restarts, while 12 containers
  changed hands and one write in 20 had its connection reset. All 333,000 writes kept their replies,
  and `HISTORY`, `SEALS` and `TRACE` agreed with them.
- 245 failed syncs, 288 writes that found the disk full, 19 failed reads and 115 failed starts,
  injected with strace, and then the same checks. Nothing was lost or done twice.
- A backlog of 3,000 writes: cut off and resent on five connections at once, and sent on a half-closed
  one. Backlogs with an empty or overlong line inside. 200 scanners that never read their replies.
- 2 million writes with UUIDs as ids, on 400,000 containers, in 128 MB of memory. The pace fell by a
  fifth, and the records took 243 MB. With 160 bits then flipped in the tables' files, 62 of 40,000
  `TRACE`s got `try_again`, and the rest were right. 40 copies of a busy folder all opened.
- A crew removed and put back during its handover, control bytes in a seal, odd tokens (one with a
  space is accepted at the start, but can't sign in), and the real 5 and 15 minute limits.
- In a simulation, a clock moved 55 years back and 100 ahead, and a deadline that passed on a full disk.

### For the owner to decide
1. **A backlog can be saved out of order after a `try_again`.** The holder sends `RESEAL a A S-1 packed`
   and `RESEAL b A S-2 inspected` together, and one sync fails. It gets `ERR try_again` and `OK 27`.
   It sends the first line again, as README.md says to, and gets `OK 28`. The seal on record is now the
   older `S-1`, so honest scans of `S-2` end as `seal_changed`, and that record is permanent. Likewise,
   a `CONFIRM` sent behind a `SCAN` that gets `try_again` keeps `ERR scans_missing` as its reply. Each
   reply is true, but README.md doesn't tell scanners to wait for a write that the next one depends on.
2. **After a backup is restored, a repeat can move a different container.** Back up while warehouse
   holds `A` and `B`. Hand `A` to ramp in handover 1, ending with `CONFIRM r2 1`, and restore the backup.
   warehouse opens a handover of `B` to ramp, which is number 1 again, and both scan it. If ramp's
   scanner now resends `CONFIRM r2 1`, it gets `OK transferred` as before, but ramp has taken `B`, and
   `A` is with warehouse. README.md advises a backup, but doesn't say that numbers are then reused, or
   that scanners have to drop their unanswered lines.
3. **A handover that's opened while the clock is fast outlives its 15 minutes.** In the simulation, one
   was opened and scanned with the clock a day ahead, and the clock was then put right. `CONFIRM` got
   `OK transferred` 76 minutes later, and the record ends 23 hours before it opens. NOTES.md says that
   a deadline goes by the server's clock.
