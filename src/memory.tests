import io
import system { FakeDisk }
import ./page { Page }

with Fs, Disk, FileInfo, FileControl = FakeDisk.new()

fn blank(address: Address) -> Block { Page.blank(address).block }

test "a page that's written is there for the next command" {
  create("probe", 3, blank)
  written = Page.new(1, "hello")
  var memory = open("probe")
  memory.write(1, written.block)
  _ = take memory

  reopened = open("probe")
  expect reopened.page_count == 3
  expect reopened.read(1) == written.block and reopened.read(2) == blank(2)
}

test "a reset leaves the first part of a write, and stops the later ones" {
  create("probe", 3, blank)
  ones = [u64.max_value(); hamming.row_count]
  var memory = open("probe", reset_after: page.size + 16)
  memory.write(0, ones)
  expect memory.write(1, ones) fails Reset {}
  expect memory.write(2, ones) fails Reset {}

  expect memory.read(0) == ones
  expect memory.read(1)[..2] == ones[..2] and memory.read(1)[2..] == blank(1)[2..]
  expect memory.read(2) == blank(2)
}

test "an existing memory is never replaced" {
  create("probe", 3, blank)
  expect create("probe", 1, blank) fails io.Error { reason: :exists, .. }
  expect open("probe").page_count == 3
}

test "a file that ends in mid-page is refused" {
  Fs.write_file("probe/memory", "too short")
  expect open("probe") fails WrongSize {}
}
