// Tests of the store.
import io
import random
import system { FakeDisk }
import ./faults
import ./probe {
  Contents, append, boot, contents, destroy_state, finishes, intact, line_of, lines_of, log_image,
  patrol, release, saved_state, up_to,
}

with Fs, Disk, FileInfo, FileControl = FakeDisk.new()

data Mission { has_radiation: Bool, has_resets: Bool, has_power_cuts: Bool }

// When a step's faults strike: after this many changes to the disk, and this many bytes.
data Timing { power_cut: Size, reset: Size }

// Runs a command through the mission's faults, and returns whether it finished. Each step flips a
// different word in every page, so no word ever has two flips.
fn Mission.attempt(
  self,
  edit rng: random.Rng,
  step: Int,
  timing: Timing,
  command: fn(
    Size?,
  ) fails memory.Reset | io.Error | memory.WrongSize | NotAStore | LogFull | NoSuchSample,
) -> Bool {
  Disk.garbles_torn_writes = true
  if @has_radiation {
    faults.flip_word_everywhere(step, rng.below(Int.max_value()))
  }

  if @has_power_cuts { Disk.power_loss_after = timing.power_cut }
  is_finished = finishes(() => command(if @has_resets { timing.reset } else { none }))
  if @has_power_cuts { Disk.restart(rng.below(1000)) }
  is_finished
}

// The totals blame only what happened.
fn Mission.check_blame(self) {
  totals = saved_state().totals
  expect totals.rebuilt_pages == 0
  expect (totals.corrected_bits > 0) == @has_radiation
  if not @has_resets and not @has_power_cuts {
    expect totals.recovered_writes == 0 and totals.abandoned_writes == 0
  }
}

// The model is each text that the samples could have.
test "a mission loses nothing, and blames only what happened" (mission: Mission, seed: Int) {
  set_time_limit(120s)
  create("probe", 32)
  var rng = random.new(seed), possible: List<Text> = [""]
  for step in 0..10 {
    reset = rng.below(24) * page.size + faults.cuts[rng.below(faults.cuts.size)]
    timing = Timing { power_cut: rng.below(40), reset }
    if rng.chance(0.6) {
      line = line_of("{step}", 2 + rng.below(2000))
      longer = possible.map(text => text + line)
      is_acknowledged = mission.attempt(edit rng, step, timing, cut => append(line, cut))
      possible = if is_acknowledged { longer } else { possible + longer }
    } else {
      _ = mission.attempt(edit rng, step, timing, cut => { _ = patrol(1, cut) })
    }
  }

  found = contents()
  expect found.gaps == [] and possible.has(found.text())
  mission.check_blame()
}

// Damage far beyond the codes: pages are ruined anywhere, even between a reset and its recovery.
// Each sample says which append it's from, so a wrong one can't pass for another.
test "whatever is ruined, a sample is right under its own number, or is reported as lost" (
  seed: Int,
) {
  set_time_limit(120s)
  create("probe", 32)
  var rng = random.new(seed), stored = List<Text>()
  for step in 0..8 {
    lines = List.filled_by(1 + rng.below(3), at => "{step}.{at};".repeat(1 + rng.below(250)))
    cut = rng.below(20) * page.size + rng.below(page.size)
    is_acknowledged = finishes(() => append(lines.join("\n") + "\n", reset_after: cut))

    // One copy of the state is spared, so that the log's end is known.
    for _ in 0..rng.below(3) {
      faults.destroy(
        rng.choice([0, layout.manifest, layout.first_slot, first_log_page + rng.below(12)]) else 0
      )
    }

    samples = saved_state().samples
    expect samples == stored.size + lines.size or (samples == stored.size and not is_acknowledged)
    if samples > stored.size { stored.append(lines) }

    found = contents()
    for (number, sample) in found.samples { expect sample == stored[number - 1] + "\n" }
    expect found.numbers() == List.filled_by(stored.size, at => at + 1)
  }
}

// An append of two pages writes them to their places with its 9th and 10th writes, and then the
// state.
test "what a ruined journal left past the log's end is never read as a later append's samples" {
  create("probe", 32)
  append("first\n")
  expect append("old\n".repeat(300), reset_after: 10 * page.size) fails memory.Reset {}
  faults.destroy(layout.manifest)
  expect boot() == [:recovered, :lost(layout.manifest)]

  // The reset comes just before the new samples are written to their places.
  addresses = faults.writes_of(() => append("new\n".repeat(300)))
  written =
    addresses.find_last_where(address => address == first_log_page + 1) else panic("it's written")
  expect append("new\n".repeat(300), reset_after: written * page.size) fails memory.Reset {}
  faults.destroy(layout.first_slot + each(0, 1))

  found = contents()
  expect found.text().starts_with("first\n")
    and not found.text().contains("old")
    and found.gaps != []
}

// The append repairs the page that it adds to. The ruined flag makes the next boot replay it.
test "a replay with a slot missing never takes an acknowledged sample out of a sound page" {
  create("probe", 32)
  append("a\n")
  faults.flip(first_log_page, 300)
  append("b\n")

  faults.overwrite(layout.applying_flag, random.new(1).bytes(page.size))
  faults.destroy(layout.first_slot + each(0..4))
  expect contents() == intact("a\nb\n")
}

// Flips make each command repair pages as well, and garbage in a flag may start a replay.
test "whatever then happens to the journal, a command that returned is never taken back" (
  seed: Int,
) {
  set_time_limit(120s)
  create("probe", 32)
  var rng = random.new(seed), text = ""
  for step in 0..4 {
    faults.flip_word_everywhere(step, seed +% step)
    if rng.chance(0.8) {
      line = line_of("{step}", 2 + rng.below(1000))
      append(line)
      text += line
    } else {
      _ = patrol(1)
    }

    before = log_image()
    for address in layout.staging_flag..layout.first_slot + 6 {
      if rng.chance(0.4) { faults.overwrite(address, rng.bytes(page.size)) }
    }

    _ = boot()
    expect log_image() == before
  }

  expect contents() == intact(text)
}

// The unfinished append has put its last four pages in their places when the reset comes.
test "text that a ruined journal left behind never hides a later append, once the state is lost" {
  create("probe", 32)
  append("first\n")
  expect append(line_of("x", 500).repeat(8), reset_after: 15 * page.size) fails memory.Reset {}
  faults.destroy(layout.manifest)
  append("a\n".repeat(100))

  destroy_state()
  append("precious\n")
  expect contents() == intact("first\n" + "a\n".repeat(100) + "precious\n")
}

// Runs a command that a reset may stop at any write, and then ruins a page that its recovery needs.
fn ruin_journal_in(
  edit rng: random.Rng,
  command: fn(Size?) fails memory.Reset | io.Error | memory.WrongSize | NotAStore | LogFull,
) {
  writes = faults.writes_of(() => command(none)).size
  _ = finishes(() => command(rng.below(writes + 1) * page.size))
  faults.destroy(if rng.chance(0.5) { layout.manifest } else { layout.first_slot + rng.below(8) })
}

// The append may take three commits, and so may the boot that undoes it.
test "once an append has returned, the log's pages alone tell where it ends" (seed: Int) {
  set_time_limit(120s)
  create("probe", 140)
  var rng = random.new(seed)
  append("first\n")
  long = line_of("x", 500).repeat(1 + rng.below(240))
  ruin_journal_in(edit rng, reset_after => append(long, reset_after))
  if rng.chance(0.5) {
    ruin_journal_in(edit rng, reset_after => { _ = patrol(0, reset_after) })
  }

  append("a\n".repeat(1 + rng.below(1000)))
  expected = contents()
  destroy_state()
  expect contents() == expected
}

// A slow model of NOTES.md's rules for room: a tape that never ends. Each sample has its start.
data Tape { samples: List<(Int, Text)> = [], end: Int = 0, released: Int = 0 }

fn Tape.bytes_used(self) -> Int {
  (start, _) = @samples.get(@released) else return 0
  @end - start / chunk_capacity * chunk_capacity
}

fn Tape.append(edit self, lines: [Text]) {
  if @released == @samples.size { @end = @end.round_up(chunk_capacity) }
  for line in lines {
    @samples.push((@end, line))
    @end += line.size
  }
}

fn Tape.range(self, from: Int, to: Int) -> Contents {
  numbered = List.filled_by(@samples.size, at => (at + 1, @samples[at].1))
  Contents {
    samples: numbered.filter(((number, _)) => number > @released and from <= number <= to),
  }
}

test "a mission that wraps keeps just what the tape does, and blames only what happened" (
  mission: Mission,
  seed: Int,
) {
  set_time_limit(120s)
  create("probe", 32)
  var rng = random.new(seed), tape = Tape {}
  for step in 0..12 {
    room = 32 * chunk_capacity - tape.bytes_used()
    expect append(line_of("x", room + 1)) fails LogFull { .. }

    reset = rng.below(if step % 2 == 0 { 150 } else { 16 }) * page.size + rng.below(page.size)
    timing = Timing { power_cut: rng.below(300), reset }
    var next = tape, is_acknowledged = false
    if step % 2 == 0 {
      lines = lines_of(edit rng, step, up_to(edit rng, room))
      next.append(lines)
      is_acknowledged = mission.attempt(edit rng, step, timing, cut => append(lines.join(""), cut))
    } else {
      next.released += up_to(edit rng, tape.samples.size - tape.released)
      is_acknowledged = mission.attempt(edit rng, step, timing, cut => release(next.released, cut))
    }

    state = saved_state()
    if is_acknowledged or (state.samples, state.released) != (tape.samples.size, tape.released) {
      tape = next
    }

    expect (state.samples, state.released) == (tape.samples.size, tape.released)
    expect state.bytes_used() == tape.bytes_used()
    from = 1 + rng.below(tape.samples.size + 1)
    expect contents(from, from + 3) == tape.range(from, from + 3)
  }

  mission.check_blame()
  expect contents(1, 9999) == tape.range(1, 9999)
  destroy_state()
  expect saved_state().released <= tape.released
  expect contents(1, 9999) == Tape { ..tape, released: saved_state().released }.range(1, 9999)
}

// Pages are ruined anywhere, even between a reset and its recovery. The state goes too, at times
// when no unacknowledged text is left and the log's last page is sound.
test "whatever is ruined as the log wraps, a kept sample is right or is reported as lost" (
  seed: Int,
) {
  set_time_limit(120s)
  create("probe", 32)
  var rng = random.new(seed), stored = List<Text>(), released = 0
  for step in 0..12 {
    before = saved_state()
    readable = contents(released + 1, 9999).samples
    room = max(before.capacity() - before.bytes_used() - chunk_capacity, 0)
    lines = lines_of(edit rng, step, up_to(edit rng, room))
    last = released + up_to(edit rng, stored.size - released)
    cut = rng.below(if step % 2 == 0 { 100 } else { 16 }) * page.size + rng.below(page.size)
    is_acknowledged =
      finishes(() => if step % 2 == 0 { append(lines.join(""), cut) } else { release(last, cut) })
    is_journal_ruined = rng.chance(0.5)
    if is_journal_ruined {
      faults.destroy(layout.manifest + rng.below(1 + rng.below(30)))
    }

    is_state_lost = is_acknowledged and step % 2 == 0 and not lines.is_empty() and rng.chance(0.3)
    if is_state_lost { destroy_state() }

    state = saved_state()
    if step % 2 == 0 and (is_acknowledged or state.samples > stored.size) { stored.append(lines) }
    if step % 2 == 1 and (is_acknowledged or state.released != before.released) { released = last }

    // Once the state is lost, a ruined page anywhere in the log counts as one more sample.
    if is_state_lost and state.samples == stored.size + 1 { stored.push("never read") }
    expect state.samples == stored.size
    expect state.released == released or (is_state_lost and state.released < released)

    found = contents(1, 9999)
    for (number, sample) in found.samples { expect sample == stored[number - 1] }
    expect found.numbers()
      == List.filled_by(stored.size - state.released, at => state.released + at + 1)
    if not is_journal_ruined {
      expect readable.all(sample => sample.0 <= released or found.samples.has(sample))
    }

    release(released)
    _ = patrol(1)
    for _ in 0..rng.below(3) { faults.destroy(first_log_page + rng.below(32)) }
  }
}
