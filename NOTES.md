# Notes

## Rules that must always hold
They hold however often the log has wrapped. The known exceptions are under Limits.

1. One flipped bit per code word is always corrected, including in the journal.
2. A reset during a repair never makes the page worse.
3. An append or a release happens whole or not at all, and one that was acknowledged survives any reset.
4. I never get a wrong sample. If one that I haven't released is gone, I'm told which, and I still get
   the others. `read --release` never gives it up before it has named it. Even with the state destroyed,
   if a destroyed page held such a sample and it was acknowledged, reading the whole log reports a loss
   and exits with 1. A release that follows the state's destruction can end that report in two ways,
   which are accepted limits, and are listed under "A destroyed state".
5. A write that a reset interrupted isn't blamed on radiation, nor radiation on a reset.
6. Regions with more recent errors are patrolled sooner, but every page is visited within a fixed number
   of rounds, however bad the other regions are.
7. A sample that I haven't released is never overwritten, dropped or renumbered, wherever resets fall.
   Old text in a reused page is never read as a newer sample.
8. Without `--release`, `read` releases nothing. With it, a `read` that succeeds has exactly the same
   standard output.
9. A file that's refused is left byte for byte as it was.

## Other rules

### Samples and room
- A sample is a line of bytes. A last line with no newline is one, and so is an empty line. `append`
  holds its input in memory.
- `release STORE N` gives up lost samples like any others, and works even on a full log. An N that's
  already released, or 0, succeeds. An N past the newest sample releases nothing.
- Numbers are never reused. `append`'s "in all" and `status`'s `samples` count released samples too.
- A page is free once no kept sample touches it. Appends go on from the log's last page into its
  first, and a sample may span that join. Once nothing is kept, the next append starts a new page.
- `bytes used` counts from the start of the oldest page that isn't free to the log's end, and is 0 when
  nothing is kept. An append that's no larger than the rest fits, except that the remainder of a lost
  last page is skipped. Any other is refused whole.
- `read`'s range includes both `--from` and `--to`. It names the released samples in that range on
  standard error, which isn't a failure. Only lost samples that are kept and in the range are reported.
- A `read --release` can't skip a lost sample any more than a readable one. If its range has no kept
  sample, as when it's past the newest, it releases nothing and succeeds.
- A failure of standard error only stops a `read` if it has `--release`, and lost samples to name.
- Reading or releasing a few samples, or both at once, doesn't read the whole log.

### Damage
- Both more errors and newer ones count: each error warms its region, and the warmth fades with every
  round. A region is a fixed set of pages, and its free pages are patrolled too.
- A reset is taken to damage only the pages that were being written, in any way at all, apart from
  the chain under Limits and from turning a raised flag into a lowered one.
- Flips in a page that a reset may have torn aren't counted, since the page is rewritten anyway.
- In the journal's flags alone, the two causes can leave the same bits. More than 128 flips count as a
  reset, and so do flips that turn whole bytes into the other image's, if they're at an end of the
  flag or a reset has happened too. A write torn within 16 bytes of its start, or 8 of its end, can
  count as flips if radiation then hits it too.
- A reset during a boot's recovery can leave what that boot had found unreported and uncounted.
- `read`, `release` and `append` repair the log pages that they read, and those errors heat the region
  too. The first two find a sample by bisection, so they may report pages far from it. An append reads
  the pages that it fills and the next 59 free ones. All three check the whole region of a lost page.
- Every boot and every round checks the state and the journal, which belong to no region.
- A page that's too damaged to correct is "rebuilt" if nothing is lost by that: a free page, an idle
  scratch page, or one copy of the state. Any other is "beyond repair".
- A log page beyond repair isn't overwritten until it's free. Appends go on in the next page, and the
  lost samples keep their numbers. It heats its region once, as much as 64 flips.
- Such a page is free once every sample that it may have held is released, going by the sound pages on
  either side. It's then rebuilt like any free page, which heats the region by as much again. A new
  loss that the same visit finds in that region is reported and counted, but adds no more heat.
- `status` counts the log pages that were beyond repair when each region was last checked whole.
- If a scratch page is destroyed while a recovery needs it, that's reported, and the rest of the write
  is finished. Text that this leaves past the log's end is erased by the next append.
- If both copies of the state are destroyed, the log's two ends are found from its pages, wherever it
  has wrapped. Every destroyed log page then counts as kept, and so as beyond repair. If there's one,
  one more sample is reported as lost, after the newest that the other pages show. The rest of the log's
  last page is then skipped, and only the longest run of free pages stays free.
- A long append that's undone at the next boot counts as an abandoned write, on top of the commit
  that the reset interrupted.

### Commands
- `patrol` prints its findings on standard output, and the other commands on standard error.
- Commands on one store take turns, so each waits for the one before.
- A file is a store if one of the journal's own pages is sound and in its place. Failing that, it needs
  a sound page outside the journal, and none there that's out of place. `flip` and `irradiate` don't ask.
- `--reset-after` has no effect on `init`, `flip` or `irradiate`.

### Limits
- **The garbled flag.** One chain of four resets with flips between them beats rules 2 and 3, if one of
  them garbles a page instead of cutting its write short. The first tears the applying flag, the second
  the manifest's first bytes, and flips take the flag past 64 bits. The third garbles the flag's repair,
  the fourth tears a log page, and a flip hits the manifest. That page's acknowledged samples are
  reported as lost.
- **The single manifest.** If a reset tears the log's last page, and two flips hit one word of the
  manifest before the next boot, the samples already in that page are lost.
- **A destroyed scratch page.** If a recovery needed it, the page that it was meant for stays as the
  reset left it, so its samples may be lost. If that was the state's first copy, the append or release
  may be dropped, though it's reported as recovered. Only `read` shows which samples were lost: if
  their page is still sound, `patrol` finds nothing, and `status` counts no page beyond repair.
- **A destroyed state.** Once both copies are gone, the pages alone can't tell everything:
  - The totals start again from zero. So does the patrol's sweep, so a region may miss 15 more rounds
    in a row.
  - Released samples may count as kept again, so `read --release` may send them twice.
  - Part of an append that was never acknowledged comes back, if nothing has erased it yet. Its first
    samples may then be reported as lost.
  - The extra lost sample that a destroyed log page brings is a guess. It may be a false alarm, which
    costs a number, and some room until it's released. Or it may stand for many samples, whose other
    numbers later appends reuse.
  - A release can end the report of that loss in two ways. Its number may be one that was released
    before, and repeating that release gives it up. Or, if the samples before it are released and the
    state is destroyed again, it may be forgotten. So read the whole log before releasing anything.
  - Lost pages between the newest text and the oldest could belong to either end. The samples before
    the oldest text are then reported as lost, even if they were released.
  - The oldest kept samples may count as released if they were lost before they ever reached a page,
    as a destroyed journal can cause.
  - A shortened file may be taken for a smaller store, and one that's too long for a larger one.
- **The unreported reset.** A second reset, early in the next boot, can erase the news of the first, so
  that a recovered append or release shows only as an abandoned write.
- **Output that's written but not received.** `read --release` can't see past its standard output. If
  a pipe takes the samples and its reader then dies, or a file takes them and the power fails before
  it's synced, they're still released. So on a small log, `read --release | head -1` shows one sample
  and gives up all of them.
- **A stalled reader.** `read` holds the store until its output is taken, and other commands wait.
- **A shortened file.** A memory file that has been cut short is refused, in case it's a bad copy, and
  so is one that's too long. Padding a short one with zeros to its old size makes the remaining samples
  readable.
