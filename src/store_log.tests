// Tests of appending, reading and releasing.
import random
import system { FakeDisk }
import ./faults
import ./probe {
  Contents, append, boot, contents, edge_sizes, full_page, gap, intact, line_of, log_image, patrol,
  release, saved_state,
}

with Fs, Disk, FileInfo, FileControl = FakeDisk.new()

// ---- Appending ----

test "samples come back in order, whatever their sizes" (sizes: List<u16>) {
  create("probe", 32)
  var expected = ""
  for at, size in sizes.first_items(8) {
    line = line_of("{at}", 1 + Int(size) % 3000)
    append(line)
    expected += line
  }

  expect contents() == intact(expected)
}

test "the log fills to its last byte, and refuses whole appends that don't fit" {
  create("probe", 32)
  most = line_of("a", 32 * chunk_capacity - 4)
  append(most)
  expect append("b\ncd\n") fails LogFull { needed_bytes: 5, free_bytes: 4 }
  append("b\nc\n")
  expect append("\n") fails LogFull { needed_bytes: 1, free_bytes: 0 }
  expect contents() == intact(most + "b\nc\n")
}

test "a reset in an append of two commits leaves all of it or none" {
  create("probe", 64)
  append("first\n")
  blank_pages = copy faults.image()[(first_log_page + 1) * page.size..]
  long = line_of("a", 60 * chunk_capacity) + "last\n"

  // The first commit writes 124 pages, and the second raises its applying flag with its tenth.
  pages_written = each(1, 30, 63, 100, 123, 124, 128, 133, 134, 137, 141)
  expect append(long, reset_after: pages_written * page.size) fails memory.Reset {}

  found = boot()
  expect found.has(:undone) == (63 <= pages_written < 134)
  if pages_written < 134 {
    expect contents() == intact("first\n")
    expect faults.image()[(first_log_page + 1) * page.size..] == blank_pages
  } else {
    expect contents() == intact("first\n" + long)
  }
}

// ---- Reading ----

test "reading corrects a flip in every word, in place" (seed: Int) {
  create("probe", 32)
  text = line_of("a", 2000) + "b\n"
  append(text)
  before = faults.image()
  faults.flip_every_word(0, first_log_page + 3, seed)

  expect contents() == intact(text)
  expect faults.image()[first_log_page * page.size..] == before[first_log_page * page.size..]
}

test "a lost page costs its own samples, and the log goes on after it" {
  create("probe", 32)
  whole_page = line_of("a", chunk_capacity)
  append(whole_page + "b\nc\n")
  faults.destroy(first_log_page + 1)
  append("d\n")
  expect contents() == Contents { samples: [(1, whole_page), (4, "d\n")], gaps: [gap(2, 3)] }
}

test "a sound page in the wrong place isn't read as samples" {
  create("probe", 32)
  append(line_of("a", chunk_capacity) + "b\n")
  faults.overwrite(first_log_page + 1, faults.image()[first_log_page * page.size..][..page.size])

  var store = open("probe")
  expect store.read((_, _) => {}) == [gap(2, 2)]
  expect store.take_findings() == [:lost(first_log_page + 1)]
}

test "any range is that part of a whole read, whichever pages are lost" (seed: Int) {
  create("probe", 32)
  var rng = random.new(seed)
  append(
    List.filled_by(16, at => line_of("{at % 10}", edge_sizes[rng.below(edge_sizes.size)])).join("")
  )
  for index in 0..32 {
    if rng.chance(0.2) { faults.destroy(first_log_page + index) }
  }

  whole = contents(1, 16)
  for from in 1..=17 {
    to = from + rng.below(4)
    found = contents(from, to)
    expect found.samples == whole.samples.filter(((number, _)) => from <= number <= to)
    expect found.lost() == whole.lost().filter(number => from <= number <= to)
  }
}

// ---- Releasing, and reusing room ----

test "a full log takes more once its oldest page has no kept sample" {
  create("probe", 32)
  append("a\n" + line_of("b", chunk_capacity) + line_of("c", 31 * chunk_capacity - 2))
  release(1)
  expect append("\n") fails LogFull { needed_bytes: 1, free_bytes: 0 }

  release(2)
  expect append(full_page + "\n") fails LogFull {
    needed_bytes: chunk_capacity + 1,
    free_bytes: chunk_capacity,
  }

  append(full_page)
  expect contents() == intact(line_of("c", 31 * chunk_capacity - 2) + full_page, first: 3)
}

test "once nothing is kept, the whole capacity fits, wherever the log ended" {
  create("probe", 32)
  append(line_of("a", each(5, chunk_capacity, 32 * chunk_capacity - 1, 32 * chunk_capacity)))
  release(1)
  expect saved_state().bytes_used() == 0

  append(line_of("b", 32 * chunk_capacity))
  expect contents(1, 2) == intact(line_of("b", 32 * chunk_capacity), first: 2)
}

// Page 1 holds the end of sample 2, sample 3 and the start of sample 4.
test "a lost page is rebuilt once every sample that it may have held is released" {
  create("probe", 32)
  append("a\n" + line_of("b", chunk_capacity) + "c\n" + line_of("d", chunk_capacity) + "e\n")
  faults.destroy(first_log_page + 1)
  release(3)
  expect saved_state().bytes_used() == chunk_capacity + 6
  expect patrol(16).all(found => found == :lost(first_log_page + 1))
  expect contents() == Contents { samples: [(5, "e\n")], gaps: [gap(4, 4)] }

  release(4)
  expect patrol(16) == [:rebuilt(first_log_page + 1)]
  expect saved_state().lost_pages[1] == 0 and contents() == intact("e\n", first: 5)
}

test "a lost last page's remainder is skipped, even at the join" {
  create("probe", 32)
  append(full_page.repeat(31) + "a\n")
  release(1)
  faults.destroy(first_log_page + 31)
  expect append(full_page + "\n") fails LogFull {
    needed_bytes: chunk_capacity + 1,
    free_bytes: chunk_capacity,
  }

  append("b\n")
  expect contents(32, 33) == Contents { samples: [(33, "b\n")], gaps: [gap(32, 32)] }
}

// A destroyed slot leaves a page as it was a lap ago, and this puts one back in the same way.
test "an earlier lap's page is never read, and never misleads a release" {
  create("probe", 32)
  append(full_page.repeat(32))
  (stale, earlier) = (each(1, 15, 16, 31), log_image())
  release(32)
  lines = List.filled_by(32, at => line_of("{at % 10}", chunk_capacity))
  append(lines.join(""))
  faults.overwrite(first_log_page + stale, earlier[stale * page.size..][..page.size])

  release(33)
  expect saved_state().bytes_used() == 31 * chunk_capacity
  stored = intact(lines.join(""), first: 33).samples
  expect contents() == Contents {
    samples: stored[1..stale] + stored[stale + 1..],
    gaps: [gap(33 + stale, 33 + stale)],
  }
}

test "a reset in an append of two commits across the join spares every kept sample" {
  create("probe", 70)
  append(full_page.repeat(50) + "kept\n")
  release(50)
  long = line_of("a", 70 * chunk_capacity - 5)

  // The first commit writes 124 pages, and the second raises its applying flag with its 19th.
  pages_written = each(1, 63, 100, 124, 142, 143, 150)
  expect append(long, reset_after: pages_written * page.size) fails memory.Reset {}
  expect contents()
    == intact(if pages_written < 143 { "kept\n" } else { "kept\n" + long }, first: 51)
}

// ---- Reading few pages ----

// The pages of the log that the work reads, with repeats.
fn log_pages_read<E>(work: fn() fails E) -> Int {
  earlier = Disk.read_at.calls.size
  work()
  Disk.read_at.calls[earlier..].count(call => call.args.at >= first_log_page * page.size)
}

test "a short range reads few pages, and counts their flips once" {
  create("probe", 256)
  append(line_of("a", chunk_capacity / 2).repeat(512))
  faults.flip_word_everywhere(0, 1)
  _ = boot()

  var store = open("probe")
  from = each(1, 2, 200, 257, 511)
  expect log_pages_read(() => {
    _ = store.read((_, _) => {}, from, from + 1)
  }) <= 11

  found = store.take_findings()
  expect found != [] and found.all(finding => found.count(other => other == finding) == 1)
}

test "a release reads few pages" {
  create("probe", 256)
  append(line_of("a", chunk_capacity / 2).repeat(512))
  expect log_pages_read(() => release(each(1, 2, 200, 511, 512))) <= 9
}
