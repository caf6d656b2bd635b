// Tests of what the store's commits leave when the journal is ruined too. Each part of the store
// has its own tests, and the rest are in salvage.tests and missions.tests.
import io
import random
import system { FakeDisk }
import ./faults
import ./probe {
  append, boot, contents, destroy_state, finishes, intact, line_of, log_image, patrol,
}

with Fs, Disk, FileInfo, FileControl = FakeDisk.new()

// An append of two pages writes them to their places with its 9th and 10th writes, and then the
// state.
test "what a ruined journal left past the log's end is never read as a later append's samples" {
  create("probe", 32)
  append("first\n")
  expect append("old\n".repeat(300), reset_after: 10 * page.size) fails memory.Reset {}
  faults.destroy(layout.manifest)
  expect boot() == [:recovered, :lost(layout.manifest)]

  // The reset comes just before the new samples are written to their places.
  addresses = faults.writes_of(() => append("new\n".repeat(300)))
  written =
    addresses.find_last_where(address => address == first_log_page + 1) else panic("it's written")
  expect append("new\n".repeat(300), reset_after: written * page.size) fails memory.Reset {}
  faults.destroy(layout.first_slot + each(0, 1))

  found = contents()
  expect found.text().starts_with("first\n")
    and not found.text().contains("old")
    and found.gaps != []
}

// The append repairs the page that it adds to. The ruined flag makes the next boot replay it.
test "a replay with a slot missing never takes an acknowledged sample out of a sound page" {
  create("probe", 32)
  append("a\n")
  faults.flip(first_log_page, 300)
  append("b\n")

  faults.overwrite(layout.applying_flag, random.new(1).bytes(page.size))
  faults.destroy(layout.first_slot + each(0..4))
  expect contents() == intact("a\nb\n")
}

// Flips make each command repair pages as well, and garbage in a flag may start a replay.
test "whatever then happens to the journal, a command that returned is never taken back" (
  seed: Int,
) {
  set_time_limit(120s)
  create("probe", 32)
  var rng = random.new(seed), text = ""
  for step in 0..4 {
    faults.flip_word_everywhere(step, seed +% step)
    if rng.chance(0.8) {
      line = line_of("{step}", 2 + rng.below(1000))
      append(line)
      text += line
    } else {
      _ = patrol(1)
    }

    before = log_image()
    for address in layout.staging_flag..layout.first_slot + 6 {
      if rng.chance(0.4) { faults.overwrite(address, rng.bytes(page.size)) }
    }

    _ = boot()
    expect log_image() == before
  }

  expect contents() == intact(text)
}

// The unfinished append has put its last four pages in their places when the reset comes.
test "text that a ruined journal left behind never hides a later append, once the state is lost" {
  create("probe", 32)
  append("first\n")
  expect append(line_of("x", 500).repeat(8), reset_after: 15 * page.size) fails memory.Reset {}
  faults.destroy(layout.manifest)
  append("a\n".repeat(100))

  destroy_state()
  append("precious\n")
  expect contents() == intact("first\n" + "a\n".repeat(100) + "precious\n")
}

// Runs a command that a reset may stop at any write, and then ruins a page that its recovery needs.
fn ruin_journal_in(
  edit rng: random.Rng,
  command: fn(Size?) fails memory.Reset | io.Error | memory.WrongSize | NotAStore | LogFull,
) {
  writes = faults.writes_of(() => command(none)).size
  _ = finishes(() => command(rng.below(writes + 1) * page.size))
  faults.destroy(if rng.chance(0.5) { layout.manifest } else { layout.first_slot + rng.below(8) })
}

// The append may take three commits, and so may the boot that undoes it.
test "once an append has returned, the log's pages alone tell where it ends" (seed: Int) {
  set_time_limit(120s)
  create("probe", 140)
  var rng = random.new(seed)
  append("first\n")
  long = line_of("x", 500).repeat(1 + rng.below(240))
  ruin_journal_in(edit rng, reset_after => append(long, reset_after))
  if rng.chance(0.5) {
    ruin_journal_in(edit rng, reset_after => { _ = patrol(0, reset_after) })
  }

  append("a\n".repeat(1 + rng.below(1000)))
  expected = contents()
  destroy_state()
  expect contents() == expected
}
