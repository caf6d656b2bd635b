import io
import random
import system { FakeDisk }
import ./faults

with Fs, Disk, FileInfo, FileControl = FakeDisk.new()

const targets: [Address; 2] = [layout.first_log_page, layout.first_log_page + 1]
const page_count = layout.first_log_page + 2

// A commit of the two targets writes this many pages, and raises the applying flag with the sixth.
const commit_writes = 10

fn version(number: Int) -> List<Page> {
  targets.map(address => Page.new(address, random.stream(number, address).bytes(page.capacity)))
}

// Makes a memory to which version 1 has been committed.
fn set_up() {
  memory.create("probe", page_count, initial_block)
  commit_version(1)
}

fn commit_version(number: Int, reset_after: Size? = none) {
  var opened = memory.open("probe", reset_after)
  commit(edit opened, version(number))
}

fn boot(reset_after: Size? = none) -> List<Finding> {
  var opened = memory.open("probe", reset_after)
  recover(edit opened)
}

// Is this version in the memory, to the bit?
fn holds(number: Int) -> Bool {
  opened = memory.open("probe")
  version(number).all(each => opened.read(each.address()) == each.block)
}

test "a commit that finished leaves nothing to recover" {
  set_up()
  commit_version(2, reset_after: commit_writes * page.size)
  expect holds(2) and boot(reset_after: 0) == []
}

test "a commit can fill every slot" {
  memory.create("probe", layout.first_log_page + max_pages, initial_block)
  pages = List.filled_by(max_pages, at => Page.new(layout.first_log_page + at, "page {at}"))
  var first_run = memory.open("probe", reset_after: (max_pages + 4) * page.size)
  expect commit(edit first_run, pages) fails memory.Reset {}
  _ = take first_run

  expect boot() == [:recovered]
  opened = memory.open("probe")
  expect pages.all(each => opened.read(each.address()) == each.block)
}

test "a reset anywhere in a commit leaves the old pages or the new, and is reported as a reset" {
  set_up()
  written = each(0..commit_writes) * page.size + each(faults.cuts)
  expect commit_version(2, reset_after: written) fails memory.Reset {}

  found = boot()
  if written <= page.size {
    expect found == [] and holds(1)  // It had only written a lowered flag over a lowered flag.
  } else if written <= 5 * page.size {
    expect found == [:abandoned] and holds(1)
  } else if written < 6 * page.size {
    expect (found == [:abandoned] and holds(1)) or (found == [:recovered] and holds(2))
  } else {
    expect found == [:recovered] and holds(2)
  }

  expect boot(reset_after: 0) == []
}

test "power cuts that garble a commit and then its recovery leave the old pages or the new" (
  first_cut: u8,
  second_cut: u8,
  seed: u16,
) {
  set_up()
  Disk.garbles_torn_writes = true
  Disk.power_loss_after = Int(first_cut) % 18
  var is_acknowledged = true
  commit_version(2) catch io.Error(_) { is_acknowledged = false }
  Disk.restart(seed)

  Disk.power_loss_after = Int(second_cut) % 10
  _ = boot() catch io.Error(_) { [] }
  Disk.restart(seed + 1)

  expect boot().all(finding => finding is :recovered | :abandoned)
  expect holds(2) or (holds(1) and not is_acknowledged)
}

fn corrected_bits(found: [Finding]) -> Int {
  found.sum(finding => if finding is :corrected(_, bits) { bits } else { 0 })
}

test "a flip in any page of an idle journal is reported as radiation, once" {
  set_up()
  address = each(staging_flag..journal_end)
  faults.flip(address, 100 * address)
  expect boot() == [:corrected(address, 1)]
  expect boot(reset_after: 0) == [] and holds(1)
}

test "two flips in a word of an idle journal lose nothing, and aren't taken for a reset" {
  set_up()
  for address in staging_flag..=layout.first_slot { faults.destroy(address) }
  expect boot() == [
    :corrected(staging_flag, 2),
    :corrected(applying_flag, 2),
    :rebuilt(layout.manifest),
    :rebuilt(layout.first_slot),
  ]
  expect boot(reset_after: 0) == [] and holds(1)
}

test "a torn page is recovered from a journal that has a flip in every word" (seed: Int) {
  set_up()
  expect commit_version(2, reset_after: 6 * page.size + 500) fails memory.Reset {}
  faults.flip_every_word(staging_flag, journal_end, seed)

  found = boot()
  expect found.has(:recovered) and holds(2)
  expect corrected_bits(found) == 64 * (journal_end - staging_flag)
  expect boot(reset_after: 0) == []
}

test "a slot that's destroyed while it's needed is reported, and its page is left as it was" {
  set_up()
  expect commit_version(2, reset_after: 6 * page.size) fails memory.Reset {}
  faults.destroy(layout.first_slot)

  expect boot() == [:recovered, :lost(layout.first_slot)]
  opened = memory.open("probe")
  expect opened.read(targets[0]) == version(1)[0].block
  expect opened.read(targets[1]) == version(2)[1].block
}

test "a manifest that's destroyed while it's needed is reported, and nothing is guessed" {
  set_up()
  expect commit_version(2, reset_after: 6 * page.size) fails memory.Reset {}
  faults.destroy(layout.manifest)
  expect boot() == [:recovered, :lost(layout.manifest)] and holds(1)
}

// The flips come after one of the resets, so they land on torn pages as well as whole ones.
test "resets in a commit and in its recoveries, with flips between, leave the old pages or the new" (
  seed: Int,
) {
  set_up()
  var rng = random.new(seed)
  written = rng.below(commit_writes) * page.size + faults.cuts[rng.below(faults.cuts.size)]
  expect commit_version(2, reset_after: written) fails memory.Reset {}

  irradiated_turn = rng.below(3)
  for turn in 0..3 {
    if turn == irradiated_turn { faults.flip_every_word(staging_flag, journal_end, seed) }
    budget = rng.below(7) * page.size + faults.cuts[rng.below(faults.cuts.size)]
    _ = boot(reset_after: budget) catch memory.Reset(_) { [] }
  }

  expect not boot().any(finding => finding is :lost(_))
  expect holds(2) or (holds(1) and written < 6 * page.size)
  expect boot(reset_after: 0) == []
}

fn are_all_resets(found: [Finding]) -> Bool {
  found.all(finding => finding is :recovered | :abandoned)
}

// Bytes from the start of a flag at which the readings change, and their neighbors.
const flag_cuts = [1, 2, 8, 17, 18, 28, 29, 512, 513, 1007, 1008, 1016, 1022, 1023]

// The commit's writes 1, 5, 8 and 9 change a flag.
test "two resets that tear the same flag are never blamed on radiation" {
  set_time_limit(120s)
  set_up()
  written = each(1, 5, 8, 9) * page.size + each(flag_cuts)
  expect commit_version(2, reset_after: written) fails memory.Reset {}
  after_first = faults.image()

  for write in flag_writes_of_recovery() {
    for cut in flag_cuts {
      faults.overwrite(0, after_first)
      expect boot(reset_after: write * page.size + cut) fails memory.Reset {}
      expect are_all_resets(boot())
      expect holds(1) or holds(2)
    }
  }
}

test "many resets in a row, each at any byte of a flag, are never blamed on radiation" (seed: Int) {
  set_time_limit(120s)
  set_up()
  var rng = random.new(seed)
  written = [1, 5, 8, 9][rng.below(4)] * page.size + draw_cut(edit rng)
  expect commit_version(2, reset_after: written) fails memory.Reset {}

  for _ in 0..6 {
    write = rng.choice(flag_writes_of_recovery()) else break
    budget = write * page.size + draw_cut(edit rng)
    expect boot(reset_after: budget) fails memory.Reset {}

    after = faults.image()
    expect are_all_resets(boot()) and (holds(1) or holds(2))
    faults.overwrite(0, after)
  }
}

// Favors the ends of the page, where a torn write is hardest to tell from a whole one.
fn draw_cut(edit rng: random.Rng) -> Size {
  match rng.below(3) {
    0 => rng.below(32)
    1 => page.size - 1 - rng.below(32)
    else => rng.below(page.size)
  }
}

fn writes_of_recovery() -> List<Address> {
  faults.writes_of(() => { _ = boot() })
}

// The positions of those that go to a flag.
fn flag_writes_of_recovery() -> List<Int> {
  addresses = writes_of_recovery()
  positions = List.filled_by(addresses.size, at => at)
  positions.filter(at => addresses[at] == staging_flag or addresses[at] == applying_flag)
}

// The first reset leaves the applying flag a few flips short of reading as raised. If a recovery
// then starts on the scratch area, the next can find that flag raised over a manifest with no
// margin.
test "three resets, with flips that tip a torn flag over between them, lose nothing" {
  set_time_limit(120s)
  set_up()
  expect commit_version(2, reset_after: 5 * page.size + each(16, 20, 28)) fails memory.Reset {}
  faults.flip(applying_flag, 64 * 50)

  _ = boot(reset_after: each(0..3) * page.size + each(8, 1016)) catch memory.Reset(_) { [] }
  for word in 1..64 { faults.flip(applying_flag, 64 * 50 + word) }

  _ = boot(reset_after: each(0..3) * page.size + 512) catch memory.Reset(_) { [] }
  faults.flip_every_word(layout.manifest, journal_end, 1)

  found = boot()
  expect holds(1) or holds(2)
  expect not found.any(finding => finding is :lost(_))
  expect boot(reset_after: 0) == []
}

// The opposite danger: here the applying flag mustn't be touched until the scratch area is whole.
test "a power cut in the repair of a lowered flag never applies a torn scratch area" {
  set_time_limit(120s)
  set_up()
  expect commit_version(2, reset_after: 5 * page.size) fails memory.Reset {}
  faults.destroy(layout.first_slot)  // The power failed before the sync, and this write was lost.

  // Either way it's one flip to a word, though the second looks just like a torn write.
  if each(false, true) {
    faults.flip_every_word(applying_flag, applying_flag + 1, 1)
  } else {
    faults.overwrite(applying_flag, page.to_bytes(flag.raised(applying_flag))[..8])
  }

  before = faults.image()
  for write, address in writes_of_recovery() {
    if address != applying_flag { continue }
    faults.overwrite(0, before)
    expect boot(reset_after: write * page.size) fails memory.Reset {}
    faults.overwrite(applying_flag, random.new(write).bytes(page.size))
    expect are_all_resets(boot()) and holds(1)
  }
}

test "a reset that tears a flag is still reported as one after a flip in that flag" {
  set_up()
  expect commit_version(2, reset_after: page.size + 25) fails memory.Reset {}
  faults.flip(staging_flag, 4000)
  expect boot() == [:abandoned]
}
