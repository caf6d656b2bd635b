// Tests of the patrol, and of the damage that steers it.
import system { FakeDisk }
import ./faults
import ./probe {
  append, boot, contents, full_page, gap, intact, line_of, log_image, patrol, release, saved_state,
}

with Fs, Disk, FileInfo, FileControl = FakeDisk.new()

// ---- Rounds ----

test "any 16 rounds restore every page to the bit, however the pages divide into regions" {
  log_pages = each(32, 33, 63, 100)
  create("probe", log_pages)
  append(line_of("a", 5000))
  _ = patrol(5)
  before = log_image()
  faults.flip_every_word(0, first_log_page + log_pages, 1)

  expect patrol(16).size == first_log_page + log_pages
  expect log_image() == before
  expect saved_state().totals.corrected_bits == 64 * (first_log_page + log_pages)
}

test "a round checks the journal and the state again, without a reboot" {
  create("probe", 32)
  var store = open("probe")
  faults.flip(0, 1)
  faults.flip(layout.first_slot + 9, 1)
  _ = store.patrol()
  expect store.take_findings() == [:corrected(layout.first_slot + 9, 1), :corrected(0, 1)]
}

test "a ruined page is rebuilt if it's free, and otherwise reported and left alone" {
  create("probe", 32)
  append("a\n")
  faults.destroy(first_log_page)
  ruined = log_image()
  faults.destroy(first_log_page + 1)

  expect patrol(1) == [:lost(first_log_page), :rebuilt(first_log_page + 1)]
  expect log_image() == ruined
}

test "an old loss stays counted, and stops heating its region" {
  create("probe", 32)
  append("a\n")
  faults.destroy(first_log_page)
  _ = patrol(70)

  state = saved_state()
  expect state.lost_pages[0] == 1 and state.schedule.heat[0] == 0
}

// ---- Resets in a round ----

// The round's commit writes 12 pages. The damaged page has no margin left, and after the reset the
// journal is left with none either.
test "a reset at any point of a repair never makes the page worse" {
  create("probe", 32)
  append("precious\n")
  sound = log_image()
  faults.flip_every_word(first_log_page, first_log_page + 1, 1)
  damaged = log_image()

  written = each(0..12) * page.size + each(faults.cuts)
  expect patrol(1, reset_after: written) fails memory.Reset {}
  faults.flip_every_word(layout.staging_flag, layout.first_slot + layout.slot_count, 2)

  _ = boot()
  state = saved_state()
  expect log_image() == if state.totals.rounds == 1 { sound } else { damaged }
  expect contents() == intact("precious\n") and log_image() == sound
}

test "a round that a reset interrupts is run again" {
  create("probe", 32 * 40)
  faults.flip_every_word(first_log_page, first_log_page + 80, 1)

  // The first 57 repairs fill a commit of 124 pages, and the reset comes in the next one.
  expect patrol(1, reset_after: 130 * page.size) fails memory.Reset {}
  var store = open("probe")
  expect store.patrol() == [0, 1]
  expect store.state.totals.corrected_bits == 64 * 80
}

// ---- Damage that other commands meet ----

test "errors that a read finds bring the patrol to their region" {
  create("probe", 64)
  append(line_of("a", 50 * chunk_capacity))
  faults.flip(first_log_page + 41, 0)
  _ = contents()

  var store = open("probe")
  expect store.patrol() == [0, 1, 20]
}

test "a page that a read finds beyond repair brings the patrol to its region" {
  create("probe", 64)
  append(line_of("a", 50 * chunk_capacity))
  faults.destroy(first_log_page + 41)
  _ = contents()

  var store = open("probe")
  expect store.patrol() == [0, 1, 20]
}

test "flips that an append finds in free pages are reported, and bring the patrol too" {
  create("probe", 64)
  faults.flip(first_log_page + 41, 0)

  var store = open("probe")
  store.append(line_of("a", 50 * chunk_capacity))
  expect store.take_findings() == [:corrected(first_log_page + 41, 1)]
  expect store.patrol() == [0, 1, 20]
}

// The log ends in page 41, which shares region 13 with pages 39 and 40. The first of those may be
// an old loss. A read goes up to the log's end, and an append starts from there.
test "damage in any page that a command reads is reported, and heats its region just once" {
  set_time_limit(120s)
  create("probe", 96)
  append(line_of("a", 41 * chunk_capacity + 5))
  old_losses: u32 = each(0, 1)
  if old_losses == 1 { faults.destroy(first_log_page + 39) }
  _ = patrol(16)

  (is_append, index) = each((false, 40), (false, 41), (true, 41), (true, 42), (true, 80))
  (address, is_ruined) = (first_log_page + index, each(false, true))
  if is_ruined { faults.destroy(address) } else { faults.flip(address, 7) }

  var store = open("probe")
  region = store.state.region_of(index)
  var heat = store.state.schedule.heat[region]
  if is_append {
    store.append("b\n".repeat(500))
  } else {
    _ = store.read((_, _) => {})
  }

  is_lost = is_ruined and index <= 41
  ruin: Finding = if is_lost { :lost(address) } else { :rebuilt(address) }
  finding: Finding = if is_ruined { ruin } else { :corrected(address, 1) }
  expect store.take_findings().count(found => found == finding) == 1
  expect store.state.lost_pages[13] == if is_lost { old_losses + 1 } else { old_losses }

  heat += 256 * if is_ruined { errors_per_ruined_page } else { 1 }
  for _ in 0..16 {
    expect store.state.schedule.heat[region] == heat
    _ = store.patrol()
    heat = heat * 7 / 8
  }
}

// A bisection of 64 pages reads page 32 first.
test "damage that a release meets is reported, and heats its region just once" {
  create("probe", 64)
  append(full_page.repeat(64))
  (address, is_ruined) = (first_log_page + 32, each(false, true))
  if is_ruined { faults.destroy(address) } else { faults.flip(address, 7) }

  var store = open("probe")
  store.release(3)
  expect store.take_findings() == [if is_ruined { :lost(address) } else { :corrected(address, 1) }]
  _ = take store

  _ = contents()
  expect saved_state().schedule.heat[16] == 256 * if is_ruined { errors_per_ruined_page } else { 1 }
}

test "a loss that an append has rebuilt doesn't hide a new one in its region" {
  create("probe", 64)
  append(full_page.repeat(64))
  faults.destroy(first_log_page)
  _ = patrol(1)
  release(1)
  append("a\n")
  before = saved_state()
  expect before.totals.rebuilt_pages == 1 and before.lost_pages[0] == 0

  faults.destroy(first_log_page + 1)
  expect contents().gaps == [gap(2, 2)]
  expect saved_state().schedule.heat[0] == before.schedule.heat[0] + 256 * errors_per_ruined_page
}
