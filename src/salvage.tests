// Tests of a store that has lost both copies of its state.
import random
import system { FakeDisk }
import ./faults
import ./findings { Finding }
import ./layout { first_log_page }
import ./memory
import ./page { Page }
import ./probe {
  Contents, append, boot, contents, destroy_state, finishes, full_page, gap, intact, line_of,
  lines_of, log_image, patrol, release, saved_state, up_to,
}
import ./store { LogFull, create }

with Fs, Disk, FileInfo, FileControl = FakeDisk.new()

// ---- Finding the log's ends ----

test "the log outlives both copies of the state" {
  create("probe", 32)
  text = each("", "a\nb\n", line_of("a", chunk_capacity), line_of("a", 3000) + "b\n")
  append(text)
  destroy_state()

  expect boot() == layout.state_copies.map(address => Finding.lost(address))
  append("next\n")
  expect contents() == intact(text + "next\n")
}

test "the log is still read when every page before it is beyond repair" {
  create("probe", 32)
  append("a\nb\n")
  for address in 0..first_log_page { faults.destroy(address) }
  expect contents() == intact("a\nb\n")
}

test "the kept samples outlive both copies of the state, wherever the log has wrapped" {
  create("probe", 32)
  append(line_of("a", 700).repeat(40))
  release(35)
  lines = List.filled_by(each(1, 2, 3, 20, 36), at => line_of("{at % 10}", 700))
  append(lines.join(""))
  before = contents(36, 99)
  destroy_state()

  expect contents(36, 99) == before and contents().gaps == []
  release(40)
  append("next\n")
  expect contents(41 + lines.size, 99).samples == [(41 + lines.size, "next\n")]
  expect contents() == intact(lines.join("") + "next\n", first: 41)
}

test "an earlier lap's page isn't taken for either end of the log, once the state is lost" {
  create("probe", 32)
  append(full_page.repeat(32))
  (stale, earlier) = (each(0, 5, 9), log_image())
  release(20)
  append(line_of("n", chunk_capacity).repeat(11))
  faults.overwrite(first_log_page + stale, earlier[stale * page.size..][..page.size])
  before = contents(21, 99)
  destroy_state()

  release(20)
  expect contents(21, 99) == before and before.lost() == [33 + stale]
}

test "the numbers outlive the state, even when no released text is left" {
  create("probe", 64)
  append("a\nb\n")
  release(2)
  if each(false, true) {
    faults.destroy(first_log_page)
    _ = patrol(1)
  } else {
    expect append(full_page.repeat(64), reset_after: 140 * page.size) fails memory.Reset {}
    _ = boot()
  }

  destroy_state()
  append("c\n")
  expect contents(1, 9) == intact("c\n", first: 3)
  destroy_state()
  expect contents(1, 9) == intact("c\n", first: 3)
}

// ---- Log pages that are lost with the state ----

// Each sample fills a page. The patrol leaves no copy of one in the journal.
test "however many pages are ruined, every sample whose page survives is read" (seed: Int) {
  create("probe", 32)
  lines = List.filled_by(10, at => line_of("{at}", chunk_capacity))
  append(lines.join(""))
  _ = patrol(1)

  var rng = random.new(seed), bytes = faults.image(), survivors = ""
  (share, spared) = ([0.1, 0.5, 0.9, 1.0][rng.below(4)], first_log_page + rng.below(lines.size))
  for address in 0..first_log_page + 32 {
    if address != spared and rng.chance(share) {
      bytes[address * page.size..][..page.size].copy_from(rng.bytes(page.size))
    } else if lines.get(address - first_log_page) is some(line) {
      survivors += line
    }
  }

  faults.overwrite(0, bytes)
  expect contents().text() == survivors
}

test "a last page that's lost along with the state is still reported" {
  create("probe", 32)
  append("a\n" + line_of("b", 1000))
  destroy_state()
  faults.destroy(first_log_page + 1)

  append("c\n")
  expect contents() == Contents { samples: [(1, "a\n"), (3, "c\n")], gaps: [gap(2, 2)] }
}

test "a kept sample whose page is lost along with the state is never taken for a released one" {
  create("probe", 32)
  append(full_page.repeat(32))
  release(5)
  append(full_page.repeat(4) + "last\n")
  faults.destroy(first_log_page + 5)
  destroy_state()

  expect contents(6, 99).lost() == [6, 38] and contents(6, 99).samples.size == 31
  expect append(full_page) fails LogFull { .. }
}

// The ruined page could be the log's oldest or its newest, so it's reported as both.
test "a full log's oldest page isn't taken for released text when it's lost with the state" {
  create("probe", 32)
  append(full_page.repeat(32))
  faults.destroy(first_log_page)
  destroy_state()
  expect saved_state().released == 0 and contents(1, 99).lost() == [1, 33]
}

// A destroyed slot leaves a page blank, and this puts one back in the same way.
test "a kept sample whose page was never written stays lost, however often the state is" {
  create("probe", 32)
  append(full_page.repeat(2))
  faults.overwrite(first_log_page, page.to_bytes(Page.blank(first_log_page).block))
  destroy_state()
  append(line_of("a", 32 * chunk_capacity - saved_state().bytes_used()))
  destroy_state()
  expect contents().gaps == [gap(1, 1)]
}

test "the first page after a release of everything is still reported, if it's lost with the state" {
  create("probe", 32)
  (pages, tail) = each((0, "a\n"), (7, "a\n"), (31, "a\n"), (7, full_page), (31, full_page))
  append(full_page.repeat(pages) + tail)
  release(pages + 1)
  append("b\n")
  faults.destroy(first_log_page + (pages + 1) % 32)
  destroy_state()
  expect contents(pages + 2, 99) == Contents { samples: [], gaps: [gap(pages + 2, pages + 2)] }
}

// Each case has the ruined pages, and the longest run of others that the two with text leave.
test "ruined pages past the log's end are kept without the state, and cost the least room they can" {
  create("probe", 32)
  append(full_page + "a\n")
  (ruined, free_pages): (List<Int>, Int) =
    each(([2], 29), ([31], 29), ([5], 26), ([25], 23), ([3, 9, 28], 18), ([0, 31], 29))
  for index in ruined { faults.destroy(first_log_page + index) }
  destroy_state()
  expect saved_state().bytes_used() == (32 - free_pages) * chunk_capacity

  rest = line_of("b", free_pages * chunk_capacity)
  append(rest)
  expect contents(2, 99) == Contents { samples: [(2, "a\n"), (4, rest)], gaps: [gap(3, 3)] }
  expect Set.of(patrol(16)) == Set.of(ruined.map(index => Finding.lost(first_log_page + index)))

  release(4)
  expect Set.of(patrol(16)) == Set.of(ruined.map(index => Finding.rebuilt(first_log_page + index)))
}

// Leaves what can mislead a salvage: pages that a write never reached, released text, and records
// of releases in stray places.
fn muddle_log(edit rng: random.Rng, step: Int) {
  if rng.chance(0.5) {
    _ = finishes(() => append("never reached\n", reset_after: 7000))
    faults.destroy(layout.first_slot)
  }

  before = saved_state()
  room = max(before.capacity() - before.bytes_used() - chunk_capacity, 0)
  bytes = rng.below(1 + if rng.chance(0.5) { room } else { min(room, chunk_capacity) })
  append(lines_of(edit rng, step, bytes).join(""))
  release(up_to(edit rng, saved_state().samples))
  for _ in 0..rng.below(3) { faults.destroy(first_log_page + rng.below(32)) }
  if rng.chance(0.5) { _ = patrol(16) }
}

// A read with the state intact tells whether the page held a kept sample.
test "whatever came before, a kept sample that's destroyed along with the state is reported" (
  seed: Int,
) {
  set_time_limit(120s)
  create("probe", 32)
  var rng = random.new(seed)
  for step in 0..12 {
    muddle_log(edit rng, step)
    (state, kept) = (saved_state(), contents(1, 9999).samples)
    if kept.is_empty() { continue }

    sound = faults.image()
    newest = state.used_pages() - 1
    serial = if rng.chance(0.6) { newest } else { rng.between(state.first_page, newest) }
    faults.overwrite(state.address_of(serial), rng.bytes(page.size))
    survivors = contents(1, 9999).samples
    destroy_state()

    // None of these may hide the loss. The release keeps clear of the two limits in NOTES.md.
    repeats_release = rng.chance(0.5) and not survivors.is_empty()
    if repeats_release { release(state.released) }
    if rng.chance(0.3) { _ = patrol(16) }
    if rng.chance(0.3) {
      append("next\n") catch LogFull(_) {}
    }

    if rng.chance(0.3) and not repeats_release { destroy_state() }

    found = contents(1, 9999)
    expect survivors.all(sample => found.samples.has(sample))
    if survivors != kept { expect found.lost() != [] }
    faults.overwrite(0, sound)
  }
}
