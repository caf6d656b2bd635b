# mend

`mend` keeps the sample log of a simulated space probe, whose memory is hit by radiation and whose
computer resets without warning. You store samples in it, one on each line, until you can send them
home. Meanwhile it corrects flipped bits in place, recovers from writes that a reset interrupted, and
tells you which of the two happened. If a sample is beyond repair, it tells you that too.

## The everyday job

Run `stet build`, which writes the program to tmp/main, and then `cp tmp/main tmp/mend && cd tmp`. In
the examples, you type the lines that start with `$`, and the rest is what your terminal shows.

Make a store with 256 pages for its log, and append three samples. An append stores all of its lines or
none of them.

    $ ./mend init probe --pages 256
    $ printf 'ice -182.5\ndust 17\nflux 0.03\n' | ./mend append probe
    stored 3 samples, 3 in all

Patrol the store regularly, so that flipped bits are corrected before they pile up. Each round checks a
few of the log's 32 regions. Without `--rounds` it runs 16 rounds, which visit every page.

    $ ./mend patrol probe --rounds 2
    round 1: regions 0 1
    round 2: regions 2 3

To send samples home, read them. Once they have arrived, release them, so that later appends can reuse
their room. A sample keeps its number for good, and `-n` shows it.

    $ ./mend read probe -n --to 2
    1	ice -182.5
    2	dust 17
    $ ./mend release probe 2
    released 2 samples, 1 kept

You can also do both in one command.

    $ ./mend read probe --from 3 --release > outbox
    released 1 sample, 0 kept
    $ cat outbox
    flux 0.03

`read --release` prints what `read` would, and then gives up the samples in its range, lost ones
included. It releases nothing until it has written out the whole range and named the lost samples, and
its last line on standard error says how many it released. The log gives up its oldest samples first,
so the command is refused if `--from` would skip a kept sample to reach another. Samples count as sent
once standard output has taken them, so if the radio may fail after that, use `read` and then `release`.

`./mend status probe` prints the store's totals, and `./mend --help` lists the commands.

## Simulating damage

These examples go on with the same store. `flip` flips the bits that you name in one page, and
`irradiate` flips bits at random. The patrol corrects them, and so does any command that reads the page.

    $ echo 'gas 4' | ./mend append probe
    stored 1 sample, 4 in all
    $ ./mend flip probe 65 300 301 302
    $ ./mend irradiate probe --flips 2 --seed 1
    $ ./mend patrol probe | grep page
    page 183: corrected 1 bit
    page 224: corrected 1 bit
    page 65: corrected 3 bits

`--reset-after` resets the computer once a command has written that many bytes. Here it tears the page
that holds sample 4, and the next command recovers it.

    $ echo 'wind 12' | ./mend append probe --reset-after 7500
    mend: the computer reset
    $ ./mend read probe --from 4
    gas 4
    wind 12
    reset: recovered an interrupted write from the journal

Each run is one boot of the probe, and begins by recovering. `flip` and `irradiate` don't, so they can
strike between a reset and its recovery.

Two flips that are 64 bits apart fall in the same code word, which is more than it can correct. The
samples in that page are lost, and `read` names them.

    $ ./mend flip probe 65 300 364
    $ ./mend read probe --from 4
    page 65: beyond repair
    samples 4 to 5 are lost

## Exit codes

| Exit code | Meaning |
|-|-|
| 0 | The command is done, even if something had to be mended. |
| 1 | `read` found kept samples missing from its range, or `patrol` found a page beyond repair. |
| 2 | The command was refused or couldn't finish, for one of the reasons below. |
| 3 | The log is full, and nothing was appended. |
| 4 | The simulated reset happened. |
| 101 | The output of a command other than `read` couldn't be written, or there's a bug. |
| 141 | The output went to a pipe whose reader had left, as in `read \| head -1` on a large log. |

A command is refused for a wrong command line, a `release` past the newest sample, a `read --release`
that skips kept samples, or a file that isn't a store or has the wrong size. It can't finish if the disk
fails, if `read` can't write out its samples, or if `read --release` can't name the lost ones.

An `append` that ends with 2, 4, 101 or 141 may still have stored its samples. The count that `status`
prints tells whether it did, and the messages about resets don't. The same goes for a `release`, which
is safe to repeat. A `read --release` that ends with 2 or 4 may also have released its range, but only
after printing all of it, so keep that output.

## How it works

- **Pages** are 1 KiB. Each has 64 interleaved Hamming *code words*, which can each correct one flipped
  bit, and a CRC-64. Bit *n* belongs to word *n* mod 64, so even a burst of 64 neighboring flips is
  corrected.
- **The journal** carries every write and repair through a scratch area. A *commit* is a group of pages
  that it writes together. A page is *torn* if a reset came while it was being written. The journal's
  two *flags* are pages that are either raised or lowered. They say what a reset could have torn, and
  any other damage is radiation.
- **The patrol** visits two regions in each round by a fixed sweep, and up to two more where errors have
  been found lately.
- **The log** is a ring of pages, and a sample is *kept* until it's released.
- **The state** is the page that records where the log ends and what's released. If both of its copies
  are destroyed, the store works it out again from the log's pages. They can't tell everything, so read
  "A destroyed state" in NOTES.md before you release anything from such a store.

A store is a folder with one file, `memory`. Pages 0 and 63 are copies of the state, 1 and 2 are the
journal's flags, 3 to 62 are its scratch area, and the log starts at 64. Stores from before `release`
existed open as they are, but that older program refuses one that this has written to.

src/store.stet and its parts are the engine, and src/page.stet and src/journal.stet begin with the format
and the protocol. NOTES.md has the rules for room, and the known limits. `stet prove` checks the proofs,
and `stet test --scripts` runs the tests.

## What's proved

In short, the proofs cover the pages, the journal, what a command saves, and the patrol's schedule:
- One flipped bit in each code word is always corrected.
- However many resets come, the journal writes a group of pages whole or not at all.
- An append or a `release` is only acknowledged once the journal has saved the counts that record it.
  Appending, patrolling and a plain `read` release nothing.
- No region goes unvisited for 16 rounds in a row, and the extra visits go where errors have been found.

They rest on the assumptions at the end of this section, such as that radiation flips at most one bit in
each code word. **It's only tested that the samples which you append are the ones that you read back.**
Nearly all that happens after worse damage is only tested too. The rest of this section gives the
details.

**Flipped bits**
- A page with at most one flipped bit in each code word is mended to exactly the page that was
  written, wherever the flips are. That covers the log, the state and the journal's scratch area.
  What's put in a page reads back from its bytes.
- That many flips never change what either of the journal's flags says, and never go unnoticed.

**Resets**
- Wherever a reset or a failure of the disk stops a commit, recovery leaves all of its pages or none,
  and changes no other page outside the journal. A commit that finished is never taken back.
- That holds however many resets stop the recovery too, with flips in the journal between them. A
  recovery that finishes leaves no page outside the journal torn, and reports no scratch page as lost.
- So a reset never makes a page worse while the page is being rewritten with its correct contents.
- The engine writes only through the journal. An append is only acknowledged once a commit has saved
  a state that counts each of its lines.

**Releasing and reusing room**
- A release is saved whole or not at all, and changes neither the count of samples nor the log's end.
  Giving up the last kept sample brings `bytes used` to 0.
- `release` only answers once a commit has saved the release, unless it had nothing new to give up.
  For the last line of `read --release`, that's only tested.
- Appending, patrolling and a plain `read` release no sample and free no page.
- `read --release` releases nothing until standard output has been written without a failure, and no
  sample outside its range. If it's refused for skipping kept samples, it prints no sample and releases
  nothing. That the output has every sample that's given up is only tested.
- Nor does it release anything until standard error has taken a line for each run of lost samples that
  it found. That it finds them all, and that the line has the right numbers, is only tested.
- An append's text only goes in a free page or the one that the log ends in, however often the log has
  wrapped, and only free log pages are rebuilt. That's proved of the two functions that do those jobs,
  and takes the state's word for which pages are free. It's only tested that the state is right about
  that, and that erasing an interrupted append's leftover text spares the kept samples.

**A destroyed state**
- The state that's worked out from the pages counts no destroyed page as free. If there's any, it keeps
  a sample that's newer than all that end in a sound page. That a boot looks at every page for this,
  and that `read` then reports that sample as lost, is only tested.

**Refusing a file**
- A boot that refuses a file, for its size or because it isn't a store, has written nothing to it.
  Which files are refused is only tested.

**Telling resets from radiation**
- With no radiation, two resets in a row that cut writes of one flag short are never read as flips. If
  the second undoes a raising, that relies on the other flag showing a reset, which is only tested.
- If one reset cuts a flag's write short and radiation then hits it, no more bits are counted than
  were flipped, unless one flip per code word could have left the very same bits by itself.
- Bits that recovery reports as corrected in the scratch area were flipped, and are counted exactly.
- A recovery that finishes finds any reset that left a flag fully raised. It doesn't take flips in an
  idle journal for a reset, unless they've only turned whole bytes of a flag into a raised flag's.

**The patrol**
- The schedule never lets a region miss 16 rounds in a row, and every page of the log is in a region.
  A round that finishes has read every page of each region that it counts as visited, and has
  committed its repairs and the schedule. Only a round counts a region as visited.
- The flips that a round corrects in a log page add to the *heat* of that page's own region, up to a
  very high ceiling. Each round takes an eighth of the heat away.
- No region gets an extra visit ahead of a hotter one that has waited as long, and a region with any
  heat is only passed over when two others get extra visits.

**Where the proofs stop**
- They take the state as a boot found it. It's only tested that a boot reads back what was saved, or
  works it out again if both copies are destroyed.
- It's only tested that `append` and `release` hand the engine the input and the number that you gave.
- Most don't say that a command succeeds, or that it never panics.

The proofs about resets are of the journal's real code, on the memory that src/model.stet describes.
There a reset can leave every page that hasn't been synced in any state at all. They assume that:
- Radiation flips at most one bit in each code word of a page, until the page is next written whole.
- A reset in the rewriting of a raised flag doesn't leave it looking lowered.
- A reset doesn't garble a flag that an earlier reset and then flips have left barely lowered. That's
  "the garbled flag" in NOTES.md. `--reset-after` only cuts writes short, and never garbles.
- A sync that returns has saved the writes before it, and `init` writes the memory that it's given.

## What's only tested

The tests check each of these, and no proof does.

- The engine recovers as soon as it has accepted the file, and puts the right pages in its commits. So
  an append's text reads back, and one that takes several commits is undone whole.
- A release frees just the pages that no kept sample touches, an append which fits in the rest is taken,
  and old text in a reused page is never read. Random missions that wrap the log compare the store with
  a simple model, through resets and power cuts.
- `read` prints just the kept samples in its range, and it and `release` read few pages. test/wrap.sh
  runs them on a 200 MB log.
- `read --release` prints what `read` does, and goes on to release its whole range. test/run.sh runs it
  with standard output, and then standard error, full or closed.
- A recovery rewrites the journal's flipped pages, and `read`, `release` and `append` save their repairs.
- What's found is printed and added to the totals, though a reset in the same boot can prevent both.
- Three or more resets in a row aren't blamed on radiation.
- A page beyond repair heats its region, and so does the damage that `read`, `release` and `append`
  meet. The saved schedule is the next boot's.
- After damage beyond the model, a lost page costs only its own samples, and a ruined journal gives no
  wrong sample and takes back no finished write. The log outlives every page before it, wherever it has
  wrapped. NOTES.md says what can go wrong once both copies of the state are lost.
- The real file behaves as the model says. The tests simulate power cuts, kills, failing disks and two
  commands at once, and test/mission.sh kills the real program.

## What's checked at run time

Damage beyond the codes is caught by the checksum, which is checked whenever a page is decoded. Every
commit checks that its pages fit in the journal, belong outside it and have different addresses, and
that the state fits in a page.
