# mend

A store for a simulated space probe's sample log. It corrects flipped bits in place, and tells
radiation damage apart from a write that a reset interrupted.

- **Pages** are 1 KiB. Each has 64 interleaved Hamming code words and a CRC-64. Bit *n* belongs to
  word *n* mod 64, so even a burst of 64 neighboring flips is corrected.
- **The journal** carries every write and repair through a scratch area. Its two flags say what a
  reset could have torn, and any other damage is radiation.
- **The patrol** divides the log into 32 regions. Each round visits two in a fixed sweep, and up to
  two more where errors have been found lately.

## Try it

`stet build` writes the program to tmp/main.

    cp tmp/main tmp/mend && cd tmp
    ./mend init probe --pages 256
    printf 'ice -182.5\ndust 17\n' | ./mend append probe

    ./mend flip probe 64 300 301 302         # radiation hits the log's first page
    ./mend patrol probe --rounds 2           # page 64: corrected 3 bits

    echo 'flux 0.03' | ./mend append probe --reset-after 7500   # a reset tears that page
    ./mend read probe                        # reset: recovered an interrupted write from the journal

    ./mend irradiate probe --flips 40 --seed 1
    ./mend patrol probe                      # 16 rounds, which visit every page
    ./mend flip probe 64 300 364             # two flips in one code word
    ./mend patrol probe                      # page 64: beyond repair
    ./mend status probe

Each run is one boot of the probe, and begins by recovering. `flip` and `irradiate` don't, so they can
strike the journal between a reset and its recovery. `--help` lists the options.

| Exit code | Meaning |
|-|-|
| 0 | Done, even if something had to be mended |
| 1 | `read` found samples missing, or `patrol` found a page beyond repair |
| 2 | A wrong command line, a file that isn't a store, or a failure of the disk |
| 3 | The log is full, and nothing was appended |
| 4 | The simulated reset happened |

A store is a folder with one file, `memory`. Pages 0 and 63 are copies of the state, 1 and 2 are the
journal's flags, 3 to 62 are its scratch area, and the log starts at 64. src/store.stet is the engine,
and src/page.stet and src/journal.stet begin with the format and the protocol.

## What's proved

- A page with at most one flipped bit in each code word is mended to exactly the page that was
  written, wherever the flips are. That covers the log, the state and the journal's scratch area.
- The schedule never lets a region miss 16 rounds in a row, and every page of the log is in a region.
- No region gets an extra visit ahead of a hotter one that has waited as long, and a region with any
  heat is only passed over when two others get extra visits. Each error adds heat, up to a very high
  ceiling, and each round takes an eighth away.

## What's only tested

- That a payload reads back from a page's bytes, and that the engine mends what it reads, reports its
  errors to the schedule, and visits what the schedule says.
- That flips in the journal's two flags are corrected.
- That a reset never makes a page worse, that appends are all or nothing, and that resets and
  radiation are told apart. The tests cut each page of a commit at ten points, reset the recovery too,
  add a flip to every word of the journal, and simulate power cuts, kills and failing disks.
- That a lost page costs only its own samples, and that the log outlives both copies of the state.

Damage beyond the codes is caught by the checksum, which is checked whenever a page is decoded.
