// Long runs of random commands and faults, each compared with a model.
import io
import random
import system { FakeDisk }
import ./faults
import ./layout { first_log_page }
import ./memory
import ./page
import ./probe {
  Contents, append, contents, destroy_state, finishes, line_of, lines_of, patrol, release,
  saved_state, up_to,
}
import ./samples { chunk_capacity }
import ./store { LogFull, NoSuchSample, NotAStore, create }

with Fs, Disk, FileInfo, FileControl = FakeDisk.new()

// ---- Faults that the store has to survive whole ----

data Mission { has_radiation: Bool, has_resets: Bool, has_power_cuts: Bool }

// When a step's faults strike: after this many changes to the disk, and this many bytes.
data Timing { power_cut: Size, reset: Size }

// Runs a command through the mission's faults, and returns whether it finished. Each step flips a
// different word in every page, so no word ever has two flips.
fn Mission.attempt(
  self,
  edit rng: random.Rng,
  step: Int,
  timing: Timing,
  command: fn(
    Size?,
  ) fails memory.Reset | io.Error | memory.WrongSize | NotAStore | LogFull | NoSuchSample,
) -> Bool {
  Disk.garbles_torn_writes = true
  if @has_radiation {
    faults.flip_word_everywhere(step, rng.below(Int.max_value()))
  }

  if @has_power_cuts { Disk.power_loss_after = timing.power_cut }
  is_finished = finishes(() => command(if @has_resets { timing.reset } else { none }))
  if @has_power_cuts { Disk.restart(rng.below(1000)) }
  is_finished
}

// The totals blame only what happened.
fn Mission.check_blame(self) {
  totals = saved_state().totals
  expect totals.rebuilt_pages == 0
  expect (totals.corrected_bits > 0) == @has_radiation
  if not @has_resets and not @has_power_cuts {
    expect totals.recovered_writes == 0 and totals.abandoned_writes == 0
  }
}

// The model is each text that the samples could have.
test "a mission loses nothing, and blames only what happened" (mission: Mission, seed: Int) {
  set_time_limit(120s)
  create("probe", 32)
  var rng = random.new(seed), possible: List<Text> = [""]
  for step in 0..10 {
    reset = rng.below(24) * page.size + faults.cuts[rng.below(faults.cuts.size)]
    timing = Timing { power_cut: rng.below(40), reset }
    if rng.chance(0.6) {
      line = line_of("{step}", 2 + rng.below(2000))
      longer = possible.map(text => text + line)
      is_acknowledged = mission.attempt(edit rng, step, timing, cut => append(line, cut))
      possible = if is_acknowledged { longer } else { possible + longer }
    } else {
      _ = mission.attempt(edit rng, step, timing, cut => { _ = patrol(1, cut) })
    }
  }

  found = contents()
  expect found.gaps == [] and possible.has(found.text())
  mission.check_blame()
}

// A slow model of NOTES.md's rules for room: a tape that never ends. Each sample has its start.
data Tape { samples: List<(Int, Text)> = [], end: Int = 0, released: Int = 0 }

fn Tape.bytes_used(self) -> Int {
  (start, _) = @samples.get(@released) else return 0
  @end - start / chunk_capacity * chunk_capacity
}

fn Tape.append(edit self, lines: [Text]) {
  if @released == @samples.size { @end = @end.round_up(chunk_capacity) }
  for line in lines {
    @samples.push((@end, line))
    @end += line.size
  }
}

fn Tape.range(self, from: Int, to: Int) -> Contents {
  numbered = List.filled_by(@samples.size, at => (at + 1, @samples[at].1))
  Contents {
    samples: numbered.filter(((number, _)) => number > @released and from <= number <= to),
  }
}

test "a mission that wraps keeps just what the tape does, and blames only what happened" (
  mission: Mission,
  seed: Int,
) {
  set_time_limit(120s)
  create("probe", 32)
  var rng = random.new(seed), tape = Tape {}
  for step in 0..12 {
    room = 32 * chunk_capacity - tape.bytes_used()
    expect append(line_of("x", room + 1)) fails LogFull { .. }

    reset = rng.below(if step % 2 == 0 { 150 } else { 16 }) * page.size + rng.below(page.size)
    timing = Timing { power_cut: rng.below(300), reset }
    var next = tape, is_acknowledged = false
    if step % 2 == 0 {
      lines = lines_of(edit rng, step, up_to(edit rng, room))
      next.append(lines)
      is_acknowledged = mission.attempt(edit rng, step, timing, cut => append(lines.join(""), cut))
    } else {
      next.released += up_to(edit rng, tape.samples.size - tape.released)
      is_acknowledged = mission.attempt(edit rng, step, timing, cut => release(next.released, cut))
    }

    state = saved_state()
    if is_acknowledged or (state.samples, state.released) != (tape.samples.size, tape.released) {
      tape = next
    }

    expect (state.samples, state.released) == (tape.samples.size, tape.released)
    expect state.bytes_used() == tape.bytes_used()
    from = 1 + rng.below(tape.samples.size + 1)
    expect contents(from, from + 3) == tape.range(from, from + 3)
  }

  mission.check_blame()
  expect contents(1, 9999) == tape.range(1, 9999)
  destroy_state()
  expect saved_state().released <= tape.released
  expect contents(1, 9999) == Tape { ..tape, released: saved_state().released }.range(1, 9999)
}

// ---- Damage far beyond the codes ----

// Damage far beyond the codes: pages are ruined anywhere, even between a reset and its recovery.
// Each sample says which append it's from, so a wrong one can't pass for another.
test "whatever is ruined, a sample is right under its own number, or is reported as lost" (
  seed: Int,
) {
  set_time_limit(120s)
  create("probe", 32)
  var rng = random.new(seed), stored = List<Text>()
  for step in 0..8 {
    lines = List.filled_by(1 + rng.below(3), at => "{step}.{at};".repeat(1 + rng.below(250)))
    cut = rng.below(20) * page.size + rng.below(page.size)
    is_acknowledged = finishes(() => append(lines.join("\n") + "\n", reset_after: cut))

    // One copy of the state is spared, so that the log's end is known.
    for _ in 0..rng.below(3) {
      faults.destroy(
        rng.choice([0, layout.manifest, layout.first_slot, first_log_page + rng.below(12)]) else 0
      )
    }

    samples = saved_state().samples
    expect samples == stored.size + lines.size or (samples == stored.size and not is_acknowledged)
    if samples > stored.size { stored.append(lines) }

    found = contents()
    for (number, sample) in found.samples { expect sample == stored[number - 1] + "\n" }
    expect found.numbers() == List.filled_by(stored.size, at => at + 1)
  }
}

// Pages are ruined anywhere, even between a reset and its recovery. The state goes too, at times
// when no unacknowledged text is left and the log's last page is sound.
test "whatever is ruined as the log wraps, a kept sample is right or is reported as lost" (
  seed: Int,
) {
  set_time_limit(120s)
  create("probe", 32)
  var rng = random.new(seed), stored = List<Text>(), released = 0
  for step in 0..12 {
    before = saved_state()
    readable = contents(released + 1, 9999).samples
    room = max(before.capacity() - before.bytes_used() - chunk_capacity, 0)
    lines = lines_of(edit rng, step, up_to(edit rng, room))
    last = released + up_to(edit rng, stored.size - released)
    cut = rng.below(if step % 2 == 0 { 100 } else { 16 }) * page.size + rng.below(page.size)
    is_acknowledged =
      finishes(() => if step % 2 == 0 { append(lines.join(""), cut) } else { release(last, cut) })
    is_journal_ruined = rng.chance(0.5)
    if is_journal_ruined {
      faults.destroy(layout.manifest + rng.below(1 + rng.below(30)))
    }

    is_state_lost = is_acknowledged and step % 2 == 0 and not lines.is_empty() and rng.chance(0.3)
    if is_state_lost { destroy_state() }

    state = saved_state()
    if step % 2 == 0 and (is_acknowledged or state.samples > stored.size) { stored.append(lines) }
    if step % 2 == 1 and (is_acknowledged or state.released != before.released) { released = last }

    // Once the state is lost, a ruined page anywhere in the log counts as one more sample.
    if is_state_lost and state.samples == stored.size + 1 { stored.push("never read") }
    expect state.samples == stored.size
    expect state.released == released or (is_state_lost and state.released < released)

    found = contents(1, 9999)
    for (number, sample) in found.samples { expect sample == stored[number - 1] }
    expect found.numbers()
      == List.filled_by(stored.size - state.released, at => state.released + at + 1)
    if not is_journal_ruined {
      expect readable.all(sample => sample.0 <= released or found.samples.has(sample))
    }

    release(released)
    _ = patrol(1)
    for _ in 0..rng.below(3) { faults.destroy(first_log_page + rng.below(32)) }
  }
}
