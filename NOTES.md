# Notes

## Open questions
- "Regions with more recent errors" can mean more errors or newer ones. Both count here: each error
  warms its region, and the warmth fades with every round.
- The spec doesn't say what a sample is, or what a full log does. Here a sample is a line of bytes,
  and a full log refuses new samples instead of dropping old ones.
- Can a reset garble a page, or only cut its write short? Rules 2 and 3 are built to survive both, but
  one chain of four resets with flips between them does beat them, if one of those garbles. The
  first tears the applying flag, the second the manifest's first bytes, and flips take the flag past 64
  bits. The third garbles the flag's repair, the fourth tears a log page, and a flip hits the manifest.
  That page's acknowledged samples are reported as lost. Ruling it out would take a different journal.
- Should the journal keep its manifest twice? If a reset tears the log's last page, and two flips hit
  one word of the manifest before the next boot, the samples already in that page are lost.
- Do rules 3 and 4 have to hold once both copies of the state are destroyed? The pages alone can't
  tell everything, so that would take a new format. Today the log keeps all the text that's found:
  - Part of an append that was never acknowledged comes back, if nothing has erased it yet. Stopping
    at the first short page would prevent that, but could silently drop acknowledged samples.
  - If the log's last pages are lost too, they count as one lost sample, however many they held, and
    later appends reuse the other numbers.
- Does every reset have to be reported? A second one, early in the next boot, can erase the news of
  the first, so that a recovered append shows only as an abandoned write. Keeping it would take a
  record in the journal.
- Should a memory file that has been cut short still be read? It's refused, in case it's a bad copy.
  Padding it with zeros to its old size makes the remaining samples readable.

## Rules that must always hold
1. One flipped bit per code word is always corrected, including in the journal.
2. A reset during a repair never makes the page worse.
3. An append that was acknowledged survives any reset. One that wasn't is stored whole or not at all.
4. I never get a wrong sample. If one is gone, I'm told which, and I still get the others.
5. A write that a reset interrupted isn't blamed on radiation, nor radiation on a reset.
6. Regions with more recent errors are patrolled sooner.
7. Every page is visited within a fixed number of rounds, however bad the other regions are.

## Other rules
- A reset is taken to damage only the pages that were being written, in any way at all, apart from
  the chain above and from turning a raised flag into a lowered one.
- Flips in a page that a reset may have torn aren't counted, since the page is rewritten anyway.
- In the journal's flags alone, the two causes can leave the same bits. More than 128 flips count as a
  reset, and so do flips that turn whole bytes into the other image's, if they're at an end of the
  flag or a reset has happened too. A write torn within 16 bytes of its start, or 8 of its end, can
  count as flips if radiation then hits it too.
- A reset during a boot's recovery can leave what that boot had found unreported and uncounted.
- `read` and `append` repair the log pages that they read, and those errors heat the region too. An
  append reads the pages that it fills and the next 59. Both check the whole region of a lost page.
- Every boot and every round checks the state and the journal, which belong to no region.
- A page that's too damaged to correct is "rebuilt" if nothing is lost by that: a free page, an idle
  scratch page, or one copy of the state. Any other is "beyond repair".
- A log page beyond repair is never overwritten. Appends go on in the next page, and the lost samples
  keep their numbers. It heats its region once, as much as 64 flips.
- `status` counts the log pages that were beyond repair when each region was last checked whole.
- If a scratch page is destroyed while a recovery needs it, that's reported, and the rest of the write
  is finished. The page that it was meant for stays as the reset left it, so its samples may be lost.
  If that was the state's first copy, the append may be dropped, though it's reported as recovered.
  Text that this leaves past the log's end is erased by the next append.
- If both copies of the state are destroyed, the log's end is found from its pages, and the totals
  start again from zero.
- A long append that's undone at the next boot counts as an abandoned write, on top of the commit
  that the reset interrupted.
- A last line with no newline is a sample, and so is an empty line. `append` holds its input in memory.
- `patrol` prints its findings on standard output, and the other commands on standard error.
- Commands on one store take turns, so each waits for the one before.
- `--reset-after` has no effect on `init`, `flip` or `irradiate`.
