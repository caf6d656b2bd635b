// Tests of the boot. Those with both copies of the state destroyed are in salvage.tests.
import system { FakeDisk }
import ./faults
import ./probe { append, boot, contents, full_page, saved_state }
import ./state { Totals }

with Fs, Disk, FileInfo, FileControl = FakeDisk.new()

// ---- Opening a store ----

test "opening a sound store finds nothing and writes nothing" {
  create("probe", 32)
  var store = open("probe", reset_after: 0)
  expect store.take_findings() == [] and store.state == State { log_pages: 32 }
}

test "flips in the state and the journal are corrected once, and counted for good" {
  create("probe", 32)
  faults.flip_every_word(0, first_log_page, 1)
  expect boot().size == first_log_page

  var store = open("probe", reset_after: 0)
  expect store.take_findings() == []
  expect store.state.totals == Totals { corrected_bits: 64 * first_log_page }
}

test "either copy of the state is rebuilt from the other" {
  create("probe", 32)
  address = each(layout.state_copies)
  faults.destroy(address)
  expect boot() == [:rebuilt(address)] and boot() == []
}

// The append writes 12 pages. Its slots hold the log's page, and then the state's two copies.
test "a boot takes the state that its recovery leaves in the first sound copy" {
  create("probe", 32)
  expect append("a\n", reset_after: each(0..12) * page.size + each(0, 100)) fails memory.Reset {}
  ruined: List<Int> = each([], [0], [1], [2], [1, 2])
  for slot in ruined { faults.destroy(layout.first_slot + slot) }
  if each(false, true) { faults.destroy(layout.first_state_copy) }

  var opened = memory.open("probe")
  expected = load_state(opened, 32)
  _ = journal.recover(edit opened)
  sound = layout.state_copies.filter_map(address => read_page(opened, address))
  expect expected == sound.first().map(mended => decode_state(mended.page, 32))
}

test "a store still opens with one page left in its place, whichever it is" {
  set_time_limit(120s)
  create("probe", 32)
  sound = faults.image()
  for address in 0..first_log_page + 32 {
    faults.overwrite(0, List.filled(sound.size, u8(0)))
    faults.overwrite(address, sound[address * page.size..][..page.size])
    expect saved_state().log_pages == 32
  }
}

// ---- Refusing a file ----

test "a file that isn't a store is left alone" {
  contents = List.filled(100 * page.size, u8('x'))
  Fs.write_file("probe/memory", contents)
  expect open("probe") fails NotAStore {}
  expect faults.image() == contents
}

test "a store that has lost whole pages from its end is refused" {
  create("probe", 40)
  Fs.write_file("probe/memory", faults.image()[..each(0, 10, 100) * page.size])
  expect open("probe") fails memory.WrongSize {}
}

// The append writes 12 pages. Its reset may tear a copy of the state, and radiation may destroy
// either, so that only the journal knows the size. The flip gives every boot something to repair.
test "a file of the wrong size is refused untouched, whenever the whole one's boot finds a state" {
  create("probe", 40)
  append(full_page.repeat(35) + "a\n")
  expect append("b\n", reset_after: each(0..12) * page.size + 100) fails memory.Reset {}
  faults.flip(layout.journal_end - 1, 300)
  (first, second) = (layout.first_state_copy, layout.second_state_copy)
  ruined: List<Int> = each([], [first], [second], [first, second])
  for address in ruined { faults.destroy(address) }

  size = (first_log_page + each(32, 41)) * page.size
  resized = copy concat([faults.image(), [u8(0); page.size]])[..size]
  has_state = not boot().has(:lost(first))
  Fs.write_file("probe/memory", resized)
  if has_state {
    expect open("probe") fails memory.WrongSize {}
    expect faults.image() == resized
  } else {
    expect saved_state().log_pages == size / page.size - first_log_page
  }
}

test "a file with something else in the state's place is refused untouched" {
  create("probe", 32)
  faults.flip(layout.manifest, 300)
  address = each(layout.state_copies)
  faults.overwrite(address, page.to_bytes(Page.new(address, "not a state").block))

  before = faults.image()
  expect open("probe") fails NotAStore {}
  expect faults.image() == before
}

// The journal has copies of pages, which some distances put at their own addresses. A long append
// leaves the most of those.
test "a store that has moved by any number of pages is refused untouched" {
  set_time_limit(120s)
  create("probe", 64)
  append(full_page.repeat(each(1, 58)))
  whole = faults.image()
  for pages in 1..whole.size / page.size {
    distance = pages * page.size
    zeros = List.filled(distance, u8(0))
    later = zeros + whole
    for moved in [later, copy later[..whole.size], concat([whole[distance..], zeros])] {
      Fs.write_file("probe/memory", moved)
      expect open("probe") fails NotAStore {}
      expect faults.image() == moved
    }
  }
}
