import system { FakeDisk }
import ./faults
import ./state { Totals }

with Fs, Disk, FileInfo, FileControl = FakeDisk.new()

fn boot() -> List<Finding> {
  var store = open("probe")
  store.take_findings()
}

test "opening a sound store finds nothing and writes nothing" {
  create("probe", 32)
  var store = open("probe", reset_after: 0)
  expect store.take_findings() == [] and store.state == State { log_pages: 32 }
}

test "flips in the state and the journal are corrected once, and counted for good" {
  create("probe", 32)
  faults.flip_every_word(0, first_log_page, 1)
  expect boot().size == first_log_page

  var store = open("probe", reset_after: 0)
  expect store.take_findings() == []
  expect store.state.totals == Totals { corrected_bits: 64 * first_log_page }
}

test "either copy of the state is rebuilt from the other" {
  create("probe", 32)
  address = each(layout.state_copies)
  faults.destroy(address)
  expect boot() == [:rebuilt(address)] and boot() == []
}

test "a file that isn't a store is left alone" {
  contents = List.filled(100 * page.size, u8('x'))
  Fs.write_file("probe/memory", contents)
  expect open("probe") fails NotAStore {}
  expect faults.image() == contents
}

test "a store that has lost whole pages from its end is refused" {
  create("probe", 40)
  Fs.write_file("probe/memory", faults.image()[..each(0, 10, 100) * page.size])
  expect open("probe") fails memory.WrongSize {}
}

data Contents { text: Text, gaps: List<Gap> = [] }

fn append(lines: Str, reset_after: Size? = none) {
  var store = open("probe", reset_after)
  store.append(lines)
}

fn contents() -> Contents {
  var store = open("probe"), text = ""
  gaps = store.read((_, sample) => text.add("{sample.utf8_lossy()}\n"))
  Contents { text, gaps }
}

// A sample that takes this many bytes of the log.
fn line_of(letter: Str, size: Size) -> Text { letter.repeat(size - 1) + "\n" }

test "samples come back in order, whatever their sizes" (sizes: List<u16>) {
  create("probe", 32)
  var expected = ""
  for at, size in sizes.first_items(8) {
    line = line_of("{at}", 1 + Int(size) % 3000)
    append(line)
    expected += line
  }

  expect contents() == Contents { text: expected }
}

test "the log fills to its last byte, and refuses whole appends that don't fit" {
  create("probe", 32)
  most = line_of("a", 32 * chunk_capacity - 4)
  append(most)
  expect append("b\ncd\n") fails LogFull { needed_bytes: 5, free_bytes: 4 }
  append("b\nc\n")
  expect append("\n") fails LogFull { needed_bytes: 1, free_bytes: 0 }
  expect contents() == Contents { text: most + "b\nc\n" }
}

test "reading corrects a flip in every word, in place" (seed: Int) {
  create("probe", 32)
  text = line_of("a", 2000) + "b\n"
  append(text)
  before = faults.image()
  faults.flip_every_word(0, first_log_page + 3, seed)

  expect contents() == Contents { text }
  expect faults.image()[first_log_page * page.size..] == before[first_log_page * page.size..]
}

test "a lost page costs its own samples, and the log goes on after it" {
  create("probe", 32)
  whole_page = line_of("a", chunk_capacity)
  append(whole_page + "b\nc\n")
  faults.destroy(first_log_page + 1)
  append("d\n")
  expect contents() == Contents { text: whole_page + "d\n", gaps: [Gap { first: 2, last: 3 }] }
}

test "a sound page in the wrong place isn't read as samples" {
  create("probe", 32)
  append(line_of("a", chunk_capacity) + "b\n")
  faults.overwrite(first_log_page + 1, faults.image()[first_log_page * page.size..][..page.size])

  var store = open("probe")
  expect store.read((_, _) => {}) == [Gap { first: 2, last: 2 }]
  expect store.take_findings() == [:lost(first_log_page + 1)]
}

test "a reset in an append of two commits leaves all of it or none" {
  create("probe", 64)
  append("first\n")
  blank_pages = copy faults.image()[(first_log_page + 1) * page.size..]
  long = line_of("a", 60 * chunk_capacity) + "last\n"

  // The first commit writes 124 pages, and the second raises its applying flag with its tenth.
  pages_written = each(1, 30, 63, 100, 123, 124, 128, 133, 134, 137, 141)
  expect append(long, reset_after: pages_written * page.size) fails memory.Reset {}

  found = boot()
  expect found.has(:undone) == (63 <= pages_written < 134)
  if pages_written < 134 {
    expect contents() == Contents { text: "first\n" }
    expect faults.image()[(first_log_page + 1) * page.size..] == blank_pages
  } else {
    expect contents() == Contents { text: "first\n" + long }
  }
}
