# Reviews

## 2027-01-06, at 6899aab (after `TRACE`)
**No bug found.** All of this was tried on the built server:
- 60,000 random requests from four crews, compared with a separate model, through 108 kills and
  restarts. The seals included `-`, `scanned`, `A/S`, 64 characters, and prefixes of one another.
- 24 scanners racing for four containers, with a 40 ms expiry and 25 kills. The chain of holders was
  unbroken, and all 57,494 writes got their original replies when sent again.
- The edges of lines, numbers, pages, settings, the quota and the 10 and 30 second limits. Strangers,
  cut-off lines, a full server, and 30,000 `TRACE`s sent at once, which held up another crew by 7 ms.
- 220,000 handovers with one seal: paging found each once, and a page took under 2 ms. 45,000
  handovers that were overdue at a start had all expired after 9 seconds.
- Records from before seals and from before `TRACE`: upgrading, with kills during the start, going
  back, writing, and upgrading again. `TRACE` missed nothing.
- Data files cut short, damaged, removed, replaced while in use, reached through a link, shared with
  a second server, and unable to grow. Only item 2 below gave a wrong answer. (Removing the whole
  folder starts it empty, with a warning, unless `DATA_THERE` is set.)

### For the owner to decide
1. **`TRACE` leaves out an open handover, even for a crew with no part in it.** ramp opens a handover
   to warehouse and scans `S-9`. A third crew's `TRACE S-9` gets `OK 0`, as if nobody had scanned it,
   until the handover ends. The ticket asks for all crews' scans. This is NOTES.md's open question.
2. **A journal that's cut short after a crash can undo a transfer with no warning.** Run the handover
   in README.md, `kill -9` the server, remove the last write from `state.1`, and start it with
   `DATA_THERE=1`. `HOLDER` gives `OK warehouse 1`, though ramp was told `OK transferred`, and nothing
   is logged. A cut inside a write is logged, and after a clean stop either cut is refused. A crash
   alone lost nothing, so this takes outside damage, such as an unfinished copy. README.md doesn't say
   how to back up or move the records safely.
3. **A sender can keep a wrong seal off the record by canceling first.** The sender scans `S-1` and
   cancels. The receiver's scan of `S-666` gets `ERR ended canceled`, the record has `-` for it, and
   `TRACE S-666` gives `OK 0`. Custody stays put, but nothing shows that the seal was seen. NOTES.md
   says that a refused scan doesn't count.

These were seen too, and the tickets have already settled them. A receiver can decline and then read
the sender's seal. Any crew can register a container before its real holder does. Strangers can push
an idle scanner off a full server. `TRACE` doesn't find a seal that only a `RESEAL` recorded.
