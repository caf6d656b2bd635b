// Tests of the store.
import io
import random
import system { FakeDisk }
import ./faults
import ./probe {
  Contents, append, boot, contents, destroy_state, edge_sizes, finishes, full_page, gap, intact,
  line_of, lines_of, log_image, patrol, release, saved_state, up_to,
}

with Fs, Disk, FileInfo, FileControl = FakeDisk.new()

test "samples come back in order, whatever their sizes" (sizes: List<u16>) {
  create("probe", 32)
  var expected = ""
  for at, size in sizes.first_items(8) {
    line = line_of("{at}", 1 + Int(size) % 3000)
    append(line)
    expected += line
  }

  expect contents() == intact(expected)
}

test "the log fills to its last byte, and refuses whole appends that don't fit" {
  create("probe", 32)
  most = line_of("a", 32 * chunk_capacity - 4)
  append(most)
  expect append("b\ncd\n") fails LogFull { needed_bytes: 5, free_bytes: 4 }
  append("b\nc\n")
  expect append("\n") fails LogFull { needed_bytes: 1, free_bytes: 0 }
  expect contents() == intact(most + "b\nc\n")
}

test "reading corrects a flip in every word, in place" (seed: Int) {
  create("probe", 32)
  text = line_of("a", 2000) + "b\n"
  append(text)
  before = faults.image()
  faults.flip_every_word(0, first_log_page + 3, seed)

  expect contents() == intact(text)
  expect faults.image()[first_log_page * page.size..] == before[first_log_page * page.size..]
}

test "a lost page costs its own samples, and the log goes on after it" {
  create("probe", 32)
  whole_page = line_of("a", chunk_capacity)
  append(whole_page + "b\nc\n")
  faults.destroy(first_log_page + 1)
  append("d\n")
  expect contents() == Contents { samples: [(1, whole_page), (4, "d\n")], gaps: [gap(2, 3)] }
}

test "a sound page in the wrong place isn't read as samples" {
  create("probe", 32)
  append(line_of("a", chunk_capacity) + "b\n")
  faults.overwrite(first_log_page + 1, faults.image()[first_log_page * page.size..][..page.size])

  var store = open("probe")
  expect store.read((_, _) => {}) == [gap(2, 2)]
  expect store.take_findings() == [:lost(first_log_page + 1)]
}

test "a reset in an append of two commits leaves all of it or none" {
  create("probe", 64)
  append("first\n")
  blank_pages = copy faults.image()[(first_log_page + 1) * page.size..]
  long = line_of("a", 60 * chunk_capacity) + "last\n"

  // The first commit writes 124 pages, and the second raises its applying flag with its tenth.
  pages_written = each(1, 30, 63, 100, 123, 124, 128, 133, 134, 137, 141)
  expect append(long, reset_after: pages_written * page.size) fails memory.Reset {}

  found = boot()
  expect found.has(:undone) == (63 <= pages_written < 134)
  if pages_written < 134 {
    expect contents() == intact("first\n")
    expect faults.image()[(first_log_page + 1) * page.size..] == blank_pages
  } else {
    expect contents() == intact("first\n" + long)
  }
}

test "any 16 rounds restore every page to the bit, however the pages divide into regions" {
  log_pages = each(32, 33, 63, 100)
  create("probe", log_pages)
  append(line_of("a", 5000))
  _ = patrol(5)
  before = log_image()
  faults.flip_every_word(0, first_log_page + log_pages, 1)

  expect patrol(16).size == first_log_page + log_pages
  expect log_image() == before
  expect saved_state().totals.corrected_bits == 64 * (first_log_page + log_pages)
}

test "a round checks the journal and the state again, without a reboot" {
  create("probe", 32)
  var store = open("probe")
  faults.flip(0, 1)
  faults.flip(layout.first_slot + 9, 1)
  _ = store.patrol()
  expect store.take_findings() == [:corrected(layout.first_slot + 9, 1), :corrected(0, 1)]
}

test "errors that a read finds bring the patrol to their region" {
  create("probe", 64)
  append(line_of("a", 50 * chunk_capacity))
  faults.flip(first_log_page + 41, 0)
  _ = contents()

  var store = open("probe")
  expect store.patrol() == [0, 1, 20]
}

test "a ruined page is rebuilt if it's free, and otherwise reported and left alone" {
  create("probe", 32)
  append("a\n")
  faults.destroy(first_log_page)
  ruined = log_image()
  faults.destroy(first_log_page + 1)

  expect patrol(1) == [:lost(first_log_page), :rebuilt(first_log_page + 1)]
  expect log_image() == ruined
}

test "an old loss stays counted, and stops heating its region" {
  create("probe", 32)
  append("a\n")
  faults.destroy(first_log_page)
  _ = patrol(70)

  state = saved_state()
  expect state.lost_pages[0] == 1 and state.schedule.heat[0] == 0
}

// The round's commit writes 12 pages. The damaged page has no margin left, and after the reset the
// journal is left with none either.
test "a reset at any point of a repair never makes the page worse" {
  create("probe", 32)
  append("precious\n")
  sound = log_image()
  faults.flip_every_word(first_log_page, first_log_page + 1, 1)
  damaged = log_image()

  written = each(0..12) * page.size + each(faults.cuts)
  expect patrol(1, reset_after: written) fails memory.Reset {}
  faults.flip_every_word(layout.staging_flag, layout.first_slot + layout.slot_count, 2)

  _ = boot()
  state = saved_state()
  expect log_image() == if state.totals.rounds == 1 { sound } else { damaged }
  expect contents() == intact("precious\n") and log_image() == sound
}

test "a round that a reset interrupts is run again" {
  create("probe", 32 * 40)
  faults.flip_every_word(first_log_page, first_log_page + 80, 1)

  // The first 57 repairs fill a commit of 124 pages, and the reset comes in the next one.
  expect patrol(1, reset_after: 130 * page.size) fails memory.Reset {}
  var store = open("probe")
  expect store.patrol() == [0, 1]
  expect store.state.totals.corrected_bits == 64 * 80
}

data Mission { has_radiation: Bool, has_resets: Bool, has_power_cuts: Bool }

// When a step's faults strike: after this many changes to the disk, and this many bytes.
data Timing { power_cut: Size, reset: Size }

// Runs a command through the mission's faults, and returns whether it finished. Each step flips a
// different word in every page, so no word ever has two flips.
fn Mission.attempt(
  self,
  edit rng: random.Rng,
  step: Int,
  timing: Timing,
  command: fn(
    Size?,
  ) fails memory.Reset | io.Error | memory.WrongSize | NotAStore | LogFull | NoSuchSample,
) -> Bool {
  Disk.garbles_torn_writes = true
  if @has_radiation {
    faults.flip_word_everywhere(step, rng.below(Int.max_value()))
  }

  if @has_power_cuts { Disk.power_loss_after = timing.power_cut }
  is_finished = finishes(() => command(if @has_resets { timing.reset } else { none }))
  if @has_power_cuts { Disk.restart(rng.below(1000)) }
  is_finished
}

// The totals blame only what happened.
fn Mission.check_blame(self) {
  totals = saved_state().totals
  expect totals.rebuilt_pages == 0
  expect (totals.corrected_bits > 0) == @has_radiation
  if not @has_resets and not @has_power_cuts {
    expect totals.recovered_writes == 0 and totals.abandoned_writes == 0
  }
}

// The model is each text that the samples could have.
test "a mission loses nothing, and blames only what happened" (mission: Mission, seed: Int) {
  set_time_limit(120s)
  create("probe", 32)
  var rng = random.new(seed), possible: List<Text> = [""]
  for step in 0..10 {
    reset = rng.below(24) * page.size + faults.cuts[rng.below(faults.cuts.size)]
    timing = Timing { power_cut: rng.below(40), reset }
    if rng.chance(0.6) {
      line = line_of("{step}", 2 + rng.below(2000))
      longer = possible.map(text => text + line)
      is_acknowledged = mission.attempt(edit rng, step, timing, cut => append(line, cut))
      possible = if is_acknowledged { longer } else { possible + longer }
    } else {
      _ = mission.attempt(edit rng, step, timing, cut => { _ = patrol(1, cut) })
    }
  }

  found = contents()
  expect found.gaps == [] and possible.has(found.text())
  mission.check_blame()
}

// Damage far beyond the codes: pages are ruined anywhere, even between a reset and its recovery.
// Each sample says which append it's from, so a wrong one can't pass for another.
test "whatever is ruined, a sample is right under its own number, or is reported as lost" (
  seed: Int,
) {
  set_time_limit(120s)
  create("probe", 32)
  var rng = random.new(seed), stored = List<Text>()
  for step in 0..8 {
    lines = List.filled_by(1 + rng.below(3), at => "{step}.{at};".repeat(1 + rng.below(250)))
    cut = rng.below(20) * page.size + rng.below(page.size)
    is_acknowledged = finishes(() => append(lines.join("\n") + "\n", reset_after: cut))

    // One copy of the state is spared, so that the log's end is known.
    for _ in 0..rng.below(3) {
      faults.destroy(
        rng.choice([0, layout.manifest, layout.first_slot, first_log_page + rng.below(12)]) else 0
      )
    }

    samples = saved_state().samples
    expect samples == stored.size + lines.size or (samples == stored.size and not is_acknowledged)
    if samples > stored.size { stored.append(lines) }

    found = contents()
    for (number, sample) in found.samples { expect sample == stored[number - 1] + "\n" }
    expect found.numbers() == List.filled_by(stored.size, at => at + 1)
  }
}

// An append of two pages writes them to their places with its 9th and 10th writes, and then the
// state.
test "what a ruined journal left past the log's end is never read as a later append's samples" {
  create("probe", 32)
  append("first\n")
  expect append("old\n".repeat(300), reset_after: 10 * page.size) fails memory.Reset {}
  faults.destroy(layout.manifest)
  expect boot() == [:recovered, :lost(layout.manifest)]

  // The reset comes just before the new samples are written to their places.
  addresses = faults.writes_of(() => append("new\n".repeat(300)))
  written =
    addresses.find_last_where(address => address == first_log_page + 1) else panic("it's written")
  expect append("new\n".repeat(300), reset_after: written * page.size) fails memory.Reset {}
  faults.destroy(layout.first_slot + each(0, 1))

  found = contents()
  expect found.text().starts_with("first\n")
    and not found.text().contains("old")
    and found.gaps != []
}

// The append repairs the page that it adds to. The ruined flag makes the next boot replay it.
test "a replay with a slot missing never takes an acknowledged sample out of a sound page" {
  create("probe", 32)
  append("a\n")
  faults.flip(first_log_page, 300)
  append("b\n")

  faults.overwrite(layout.applying_flag, random.new(1).bytes(page.size))
  faults.destroy(layout.first_slot + each(0..4))
  expect contents() == intact("a\nb\n")
}

// Flips make each command repair pages as well, and garbage in a flag may start a replay.
test "whatever then happens to the journal, a command that returned is never taken back" (
  seed: Int,
) {
  set_time_limit(120s)
  create("probe", 32)
  var rng = random.new(seed), text = ""
  for step in 0..4 {
    faults.flip_word_everywhere(step, seed +% step)
    if rng.chance(0.8) {
      line = line_of("{step}", 2 + rng.below(1000))
      append(line)
      text += line
    } else {
      _ = patrol(1)
    }

    before = log_image()
    for address in layout.staging_flag..layout.first_slot + 6 {
      if rng.chance(0.4) { faults.overwrite(address, rng.bytes(page.size)) }
    }

    _ = boot()
    expect log_image() == before
  }

  expect contents() == intact(text)
}

// The unfinished append has put its last four pages in their places when the reset comes.
test "text that a ruined journal left behind never hides a later append, once the state is lost" {
  create("probe", 32)
  append("first\n")
  expect append(line_of("x", 500).repeat(8), reset_after: 15 * page.size) fails memory.Reset {}
  faults.destroy(layout.manifest)
  append("a\n".repeat(100))

  destroy_state()
  append("precious\n")
  expect contents() == intact("first\n" + "a\n".repeat(100) + "precious\n")
}

// Runs a command that a reset may stop at any write, and then ruins a page that its recovery needs.
fn ruin_journal_in(
  edit rng: random.Rng,
  command: fn(Size?) fails memory.Reset | io.Error | memory.WrongSize | NotAStore | LogFull,
) {
  writes = faults.writes_of(() => command(none)).size
  _ = finishes(() => command(rng.below(writes + 1) * page.size))
  faults.destroy(if rng.chance(0.5) { layout.manifest } else { layout.first_slot + rng.below(8) })
}

// The append may take three commits, and so may the boot that undoes it.
test "once an append has returned, the log's pages alone tell where it ends" (seed: Int) {
  set_time_limit(120s)
  create("probe", 140)
  var rng = random.new(seed)
  append("first\n")
  long = line_of("x", 500).repeat(1 + rng.below(240))
  ruin_journal_in(edit rng, reset_after => append(long, reset_after))
  if rng.chance(0.5) {
    ruin_journal_in(edit rng, reset_after => { _ = patrol(0, reset_after) })
  }

  append("a\n".repeat(1 + rng.below(1000)))
  expected = contents()
  destroy_state()
  expect contents() == expected
}

test "a page that a read finds beyond repair brings the patrol to its region" {
  create("probe", 64)
  append(line_of("a", 50 * chunk_capacity))
  faults.destroy(first_log_page + 41)
  _ = contents()

  var store = open("probe")
  expect store.patrol() == [0, 1, 20]
}

test "flips that an append finds in free pages are reported, and bring the patrol too" {
  create("probe", 64)
  faults.flip(first_log_page + 41, 0)

  var store = open("probe")
  store.append(line_of("a", 50 * chunk_capacity))
  expect store.take_findings() == [:corrected(first_log_page + 41, 1)]
  expect store.patrol() == [0, 1, 20]
}

// The log ends in page 41, which shares region 13 with pages 39 and 40. The first of those may be
// an old loss. A read goes up to the log's end, and an append starts from there.
test "damage in any page that a command reads is reported, and heats its region just once" {
  set_time_limit(120s)
  create("probe", 96)
  append(line_of("a", 41 * chunk_capacity + 5))
  old_losses: u32 = each(0, 1)
  if old_losses == 1 { faults.destroy(first_log_page + 39) }
  _ = patrol(16)

  (is_append, index) = each((false, 40), (false, 41), (true, 41), (true, 42), (true, 80))
  (address, is_ruined) = (first_log_page + index, each(false, true))
  if is_ruined { faults.destroy(address) } else { faults.flip(address, 7) }

  var store = open("probe")
  region = store.state.region_of(index)
  var heat = store.state.schedule.heat[region]
  if is_append {
    store.append("b\n".repeat(500))
  } else {
    _ = store.read((_, _) => {})
  }

  is_lost = is_ruined and index <= 41
  ruin: Finding = if is_lost { :lost(address) } else { :rebuilt(address) }
  finding: Finding = if is_ruined { ruin } else { :corrected(address, 1) }
  expect store.take_findings().count(found => found == finding) == 1
  expect store.state.lost_pages[13] == if is_lost { old_losses + 1 } else { old_losses }

  heat += 256 * if is_ruined { errors_per_ruined_page } else { 1 }
  for _ in 0..16 {
    expect store.state.schedule.heat[region] == heat
    _ = store.patrol()
    heat = heat * 7 / 8
  }
}

test "any range is that part of a whole read, whichever pages are lost" (seed: Int) {
  create("probe", 32)
  var rng = random.new(seed)
  append(
    List.filled_by(16, at => line_of("{at % 10}", edge_sizes[rng.below(edge_sizes.size)])).join("")
  )
  for index in 0..32 {
    if rng.chance(0.2) { faults.destroy(first_log_page + index) }
  }

  whole = contents(1, 16)
  for from in 1..=17 {
    to = from + rng.below(4)
    found = contents(from, to)
    expect found.samples == whole.samples.filter(((number, _)) => from <= number <= to)
    expect found.lost() == whole.lost().filter(number => from <= number <= to)
  }
}

// The pages of the log that the work reads, with repeats.
fn log_pages_read<E>(work: fn() fails E) -> Int {
  earlier = Disk.read_at.calls.size
  work()
  Disk.read_at.calls[earlier..].count(call => call.args.at >= first_log_page * page.size)
}

test "a short range reads few pages, and counts their flips once" {
  create("probe", 256)
  append(line_of("a", chunk_capacity / 2).repeat(512))
  faults.flip_word_everywhere(0, 1)
  _ = boot()

  var store = open("probe")
  from = each(1, 2, 200, 257, 511)
  expect log_pages_read(() => {
    _ = store.read((_, _) => {}, from, from + 1)
  }) <= 11

  found = store.take_findings()
  expect found != [] and found.all(finding => found.count(other => other == finding) == 1)
}

test "a full log takes more once its oldest page has no kept sample" {
  create("probe", 32)
  append("a\n" + line_of("b", chunk_capacity) + line_of("c", 31 * chunk_capacity - 2))
  release(1)
  expect append("\n") fails LogFull { needed_bytes: 1, free_bytes: 0 }

  release(2)
  expect append(full_page + "\n") fails LogFull {
    needed_bytes: chunk_capacity + 1,
    free_bytes: chunk_capacity,
  }

  append(full_page)
  expect contents() == intact(line_of("c", 31 * chunk_capacity - 2) + full_page, first: 3)
}

test "once nothing is kept, the whole capacity fits, wherever the log ended" {
  create("probe", 32)
  append(line_of("a", each(5, chunk_capacity, 32 * chunk_capacity - 1, 32 * chunk_capacity)))
  release(1)
  expect saved_state().bytes_used() == 0

  append(line_of("b", 32 * chunk_capacity))
  expect contents(1, 2) == intact(line_of("b", 32 * chunk_capacity), first: 2)
}

// Page 1 holds the end of sample 2, sample 3 and the start of sample 4.
test "a lost page is rebuilt once every sample that it may have held is released" {
  create("probe", 32)
  append("a\n" + line_of("b", chunk_capacity) + "c\n" + line_of("d", chunk_capacity) + "e\n")
  faults.destroy(first_log_page + 1)
  release(3)
  expect saved_state().bytes_used() == chunk_capacity + 6
  expect patrol(16).all(found => found == :lost(first_log_page + 1))
  expect contents() == Contents { samples: [(5, "e\n")], gaps: [gap(4, 4)] }

  release(4)
  expect patrol(16) == [:rebuilt(first_log_page + 1)]
  expect saved_state().lost_pages[1] == 0 and contents() == intact("e\n", first: 5)
}

test "a lost last page's remainder is skipped, even at the join" {
  create("probe", 32)
  append(full_page.repeat(31) + "a\n")
  release(1)
  faults.destroy(first_log_page + 31)
  expect append(full_page + "\n") fails LogFull {
    needed_bytes: chunk_capacity + 1,
    free_bytes: chunk_capacity,
  }

  append("b\n")
  expect contents(32, 33) == Contents { samples: [(33, "b\n")], gaps: [gap(32, 32)] }
}

// A destroyed slot leaves a page as it was a lap ago, and this puts one back in the same way.
test "an earlier lap's page is never read, and never misleads a release" {
  create("probe", 32)
  append(full_page.repeat(32))
  (stale, earlier) = (each(1, 15, 16, 31), log_image())
  release(32)
  lines = List.filled_by(32, at => line_of("{at % 10}", chunk_capacity))
  append(lines.join(""))
  faults.overwrite(first_log_page + stale, earlier[stale * page.size..][..page.size])

  release(33)
  expect saved_state().bytes_used() == 31 * chunk_capacity
  stored = intact(lines.join(""), first: 33).samples
  expect contents() == Contents {
    samples: stored[1..stale] + stored[stale + 1..],
    gaps: [gap(33 + stale, 33 + stale)],
  }
}

test "a reset in an append of two commits across the join spares every kept sample" {
  create("probe", 70)
  append(full_page.repeat(50) + "kept\n")
  release(50)
  long = line_of("a", 70 * chunk_capacity - 5)

  // The first commit writes 124 pages, and the second raises its applying flag with its 19th.
  pages_written = each(1, 63, 100, 124, 142, 143, 150)
  expect append(long, reset_after: pages_written * page.size) fails memory.Reset {}
  expect contents()
    == intact(if pages_written < 143 { "kept\n" } else { "kept\n" + long }, first: 51)
}

test "a release reads few pages" {
  create("probe", 256)
  append(line_of("a", chunk_capacity / 2).repeat(512))
  expect log_pages_read(() => release(each(1, 2, 200, 511, 512))) <= 9
}

test "a loss that an append has rebuilt doesn't hide a new one in its region" {
  create("probe", 64)
  append(full_page.repeat(64))
  faults.destroy(first_log_page)
  _ = patrol(1)
  release(1)
  append("a\n")
  before = saved_state()
  expect before.totals.rebuilt_pages == 1 and before.lost_pages[0] == 0

  faults.destroy(first_log_page + 1)
  expect contents().gaps == [gap(2, 2)]
  expect saved_state().schedule.heat[0] == before.schedule.heat[0] + 256 * errors_per_ruined_page
}

// A slow model of NOTES.md's rules for room: a tape that never ends. Each sample has its start.
data Tape { samples: List<(Int, Text)> = [], end: Int = 0, released: Int = 0 }

fn Tape.bytes_used(self) -> Int {
  (start, _) = @samples.get(@released) else return 0
  @end - start / chunk_capacity * chunk_capacity
}

fn Tape.append(edit self, lines: [Text]) {
  if @released == @samples.size { @end = @end.round_up(chunk_capacity) }
  for line in lines {
    @samples.push((@end, line))
    @end += line.size
  }
}

fn Tape.range(self, from: Int, to: Int) -> Contents {
  numbered = List.filled_by(@samples.size, at => (at + 1, @samples[at].1))
  Contents {
    samples: numbered.filter(((number, _)) => number > @released and from <= number <= to),
  }
}

test "a mission that wraps keeps just what the tape does, and blames only what happened" (
  mission: Mission,
  seed: Int,
) {
  set_time_limit(120s)
  create("probe", 32)
  var rng = random.new(seed), tape = Tape {}
  for step in 0..12 {
    room = 32 * chunk_capacity - tape.bytes_used()
    expect append(line_of("x", room + 1)) fails LogFull { .. }

    reset = rng.below(if step % 2 == 0 { 150 } else { 16 }) * page.size + rng.below(page.size)
    timing = Timing { power_cut: rng.below(300), reset }
    var next = tape, is_acknowledged = false
    if step % 2 == 0 {
      lines = lines_of(edit rng, step, up_to(edit rng, room))
      next.append(lines)
      is_acknowledged = mission.attempt(edit rng, step, timing, cut => append(lines.join(""), cut))
    } else {
      next.released += up_to(edit rng, tape.samples.size - tape.released)
      is_acknowledged = mission.attempt(edit rng, step, timing, cut => release(next.released, cut))
    }

    state = saved_state()
    if is_acknowledged or (state.samples, state.released) != (tape.samples.size, tape.released) {
      tape = next
    }

    expect (state.samples, state.released) == (tape.samples.size, tape.released)
    expect state.bytes_used() == tape.bytes_used()
    from = 1 + rng.below(tape.samples.size + 1)
    expect contents(from, from + 3) == tape.range(from, from + 3)
  }

  mission.check_blame()
  expect contents(1, 9999) == tape.range(1, 9999)
  destroy_state()
  expect saved_state().released <= tape.released
  expect contents(1, 9999) == Tape { ..tape, released: saved_state().released }.range(1, 9999)
}

// Pages are ruined anywhere, even between a reset and its recovery. The state goes too, at times
// when no unacknowledged text is left and the log's last page is sound.
test "whatever is ruined as the log wraps, a kept sample is right or is reported as lost" (
  seed: Int,
) {
  set_time_limit(120s)
  create("probe", 32)
  var rng = random.new(seed), stored = List<Text>(), released = 0
  for step in 0..12 {
    before = saved_state()
    readable = contents(released + 1, 9999).samples
    room = max(before.capacity() - before.bytes_used() - chunk_capacity, 0)
    lines = lines_of(edit rng, step, up_to(edit rng, room))
    last = released + up_to(edit rng, stored.size - released)
    cut = rng.below(if step % 2 == 0 { 100 } else { 16 }) * page.size + rng.below(page.size)
    is_acknowledged =
      finishes(() => if step % 2 == 0 { append(lines.join(""), cut) } else { release(last, cut) })
    is_journal_ruined = rng.chance(0.5)
    if is_journal_ruined {
      faults.destroy(layout.manifest + rng.below(1 + rng.below(30)))
    }

    is_state_lost = is_acknowledged and step % 2 == 0 and not lines.is_empty() and rng.chance(0.3)
    if is_state_lost { destroy_state() }

    state = saved_state()
    if step % 2 == 0 and (is_acknowledged or state.samples > stored.size) { stored.append(lines) }
    if step % 2 == 1 and (is_acknowledged or state.released != before.released) { released = last }

    // Once the state is lost, a ruined page anywhere in the log counts as one more sample.
    if is_state_lost and state.samples == stored.size + 1 { stored.push("never read") }
    expect state.samples == stored.size
    expect state.released == released or (is_state_lost and state.released < released)

    found = contents(1, 9999)
    for (number, sample) in found.samples { expect sample == stored[number - 1] }
    expect found.numbers()
      == List.filled_by(stored.size - state.released, at => state.released + at + 1)
    if not is_journal_ruined {
      expect readable.all(sample => sample.0 <= released or found.samples.has(sample))
    }

    release(released)
    _ = patrol(1)
    for _ in 0..rng.below(3) { faults.destroy(first_log_page + rng.below(32)) }
  }
}

// A bisection of 64 pages reads page 32 first.
test "damage that a release meets is reported, and heats its region just once" {
  create("probe", 64)
  append(full_page.repeat(64))
  (address, is_ruined) = (first_log_page + 32, each(false, true))
  if is_ruined { faults.destroy(address) } else { faults.flip(address, 7) }

  var store = open("probe")
  store.release(3)
  expect store.take_findings() == [if is_ruined { :lost(address) } else { :corrected(address, 1) }]
  _ = take store

  _ = contents()
  expect saved_state().schedule.heat[16] == 256 * if is_ruined { errors_per_ruined_page } else { 1 }
}
