# Reviews

## 2027-01-09, of 15294c6

### What I tried
- Over 4,000 random missions of the built program against a model: wrapping, `read --release`, ranges,
  repeated resets, flips, and ruined log pages, journal pages and states. Bug 1 is all that they found.
- Odd options; closed, full and unread output; the program piped into itself; a store behind a link;
  three writers and two `read --release` loops at once; files cut short; stores from before `release`.
- A 200 MB log, with and without 100,000 flips, and one 200 MB sample. No command took 2 seconds.

### Bugs, worst first

**1. Kept samples vanish unreported, if their page is lost with the state after a release.**

    mend init p --pages 32
    seq 5 | mend append p
    mend release p 2                          # 3 kept
    mend flip p 80 300 364; mend patrol p     # a free page is rebuilt
    for n in 0 63 64; do mend flip p $n 300 364; done
    mend read p

- Right: page 64 is beyond repair, a sample is reported as lost, and the exit code is 1. That's rule 4,
  and even the limit on a destroyed state has lost last pages "count as one lost sample". It's what
  happens without the fourth line.
- Seen: exit code 0, with pages 0 and 63 named and "samples 1 to 2 were released". Nothing mentions
  samples 3 to 5. `status` says `samples: 2`, and the next append calls page 64 "rebuilt with nothing
  lost".
- A reset does it too. Use `--pages 256`, and for the fourth line
  `seq 20000 | mend append p --reset-after 130000; mend status p`.

**2. `read --release` gives up lost samples that it has failed to name.**

    mend init p --pages 32
    seq 1000 | mend append p
    mend flip p 65 300 364
    mend read p --release > out 2> /dev/full  # as with a log file on a full disk

- Right: nothing is released. NOTES.md says that it releases only once "its lost samples [are] named",
  and that "a failure to write before then releases nothing".
- Seen: exit code 1, 768 lines in `out`, and all 1,000 released. "samples 260 to 491 are lost" was never
  written, and `read` now says only "samples 1 to 1000 were released". Without `-n`, nothing shows where
  the gap in `out` is, against rule 4. A closed standard error does the same.

**3. A file that's cut short is taken as a smaller store, if its state is destroyed too.**

    mend init p --pages 64
    seq 10000 | mend append p
    mend flip p 0 300 364; mend flip p 63 300 364
    truncate -s 96K p/memory
    mend read p

- Right: it's refused, as NOTES.md says of any shortened file, and padding it to 128K makes it readable.
  If the size can't be known without the state, the limits have to say so.
- Seen: it prints 6,160 samples and "sample 6161 is lost", though 3,840 are gone. After that `read`, the
  file is refused at its old size, as having "the wrong size".

### For the owner to decide
I reproduced each of these. They're as NOTES.md describes them, but could hurt. The limits that the last
ticket accepted are left out.
- **Output that nobody received is released.** With three samples, `read p --release | head -1` shows
  one and gives up all three. So does a radio that exits without reading, if the pipe took them first.
- **A stalled radio stops the probe.** `read --release` holds the store until its output is taken. With
  2 MB to send, an `append` waited for as long as the reader slept. A patrol has to wait its turn too.
- **The single manifest.** One reset in an append, and then two flips in one word of page 3, lost the
  two acknowledged samples in the last page. So did the four resets of **the garbled flag**.
- **A destroyed state.** Three lost samples in the last page were reported as one, and the next append
  reused a number. Part of an unacknowledged append came back, with its first 41 samples called lost.
  `read --release` sent released samples again.
- **A destroyed scratch page** dropped an append that was reported as "recovered".
- **The wrong blame.** A second reset left both unreported, and 129 flips in a flag counted as a reset.

Not a bug: a closed output pipe gives exit code 141, which README.md's table doesn't have.

### What README.md calls proved
All 188 claims still held with these six slips planted together, so README.md now names those gaps:
- `append` drops a long input, and `release N` releases N + 1.
- `read --release` prints only the first sample of its range, and announces its release before it's saved.
- A boot counts every sample as released.
- The erasing of leftover text blanks the oldest kept page.

## 2027-01-09, a second review, of 4e347b1

The code hasn't changed since the review above, so its three bugs are still open.

### What I tried
- Blame and counts, in over 11,000 random missions with long runs of resets, correctable flips, or both.
  Resets alone never counted as flips. Flips alone were counted exactly, and starved no region.
- Every single flip of both flags, and bursts at their ends and middle. Only those that NOTES.md names
  counted as a reset.
- Over 10,000 missions that ruin pages, scratch pages and the state again and again. They gave no wrong
  sample and no panic. They found bug 4, and met bug 1 often.
- A real failure at each read, write, sync and lock of `append`, `release`, `read --release` and `patrol`,
  and a kill at each write to the store. Every change was whole or absent.
- 1,500 stores that the program from before `release` had left after a reset, most with ruined pages.
- A copy that's half done, a store inside an archive, a file replaced while in use, `init` killed or run
  four times at once, closed input, a non-blocking pipe, and the largest numbers.
- The slowest command took 10 seconds, to undo a 200 MB append after 100,000 flips.

### Bugs, worst first

**4. Acknowledged samples vanish unreported, if their page is lost with the state after a destroyed
scratch page.** It ends as bug 1 does, but takes no release and no rebuilt page.

    mend init p --pages 32
    seq 3 | mend append p
    echo 4 | mend append p --reset-after 7000
    mend flip p 4 300 364                     # the scratch page that the recovery needs
    seq 5 9 | mend append p                   # stored 5 samples, 9 in all
    for n in 0 63 65; do mend flip p $n 300 364; done
    mend read p

- Right: page 65 is beyond repair, a sample is reported as lost, and the exit code is 1. That's rule 4,
  and the limit on a destroyed state has lost last pages "count as one lost sample". The limit on samples
  that never reached a page covers sample 4, but 5 to 9 did reach one, and read back before the last flips.
- Seen: it prints 1 to 3, names pages 0 and 63, and exits with 0. Nothing mentions 5 to 9. `status` says
  `samples: 3`, and the next append calls page 65 "rebuilt with nothing lost".

**5. A file that's refused as cut short is written to first, which can lose acknowledged samples.**

    mend init p --pages 64
    seq 10000 | mend append p
    echo x | mend append p --reset-after 7500
    mkdir q; head -c 96K p/memory > q/memory  # a copy that has got this far
    mend status q                             # the memory file has the wrong size
    tail -c +98305 p/memory >> q/memory       # the copy finishes
    mend read q

- Right: all 10,001 samples, as `read p` gives. NOTES.md refuses a shortened file "in case it's a bad
  copy", so the refusal should leave it as it was. Rule 3 has the first 10,000 survive the reset.
- Seen: `status` exits with 2 and names no damage, but it has changed the file. `read` then says "page 116:
  beyond repair" and "samples 9873 to 10001 are lost", of which 128 were acknowledged. No bit was ever
  flipped, yet the reset goes unreported and the region is heated, against rule 5.
- Padding with zeros, as NOTES.md advises, brings back samples 9874 to 10001 if it's done first, but not
  after a command has been refused.

**6. A file that isn't a store is overwritten, if it has a store inside it.**

    mend init p --pages 32
    seq 1000 | mend append p
    mkdir q; tar cf q/memory p                # a backup that was put back without unpacking it
    mend status q

- Right: exit code 2, which README.md gives for "a file that isn't a store", and no change to the file.
  That's what a file of random bytes gets.
- Seen: exit code 0, `samples: 1`, a full log, and reports of a reset and 128 flips that never happened.
  The file has been written to, and `tar` says that it "does not look like a tar archive".

### For the owner to decide
I reproduced both of these.
- **A destroyed state starts the patrol's sweep again.** After 15 rounds and the loss of pages 0 and 63,
  regions 30 and 31 missed 30 rounds in a row. NOTES.md says only that the totals start again, and `--help`
  that "any 16 in a row visit every page".
- **Only `read` shows what a destroyed scratch page cost.** After the first five lines of bug 4, sample 4
  is lost, but `patrol` finds nothing and `status` has `samples: 9` and `pages beyond repair: 0`.
