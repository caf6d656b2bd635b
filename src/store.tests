import system { FakeDisk }
import ./faults
import ./state { Totals }

with Fs, Disk, FileInfo, FileControl = FakeDisk.new()

fn boot() -> List<Finding> {
  var store = open("probe")
  store.take_findings()
}

test "opening a sound store finds nothing and writes nothing" {
  create("probe", 32)
  var store = open("probe", reset_after: 0)
  expect store.take_findings() == [] and store.state == State { log_pages: 32 }
}

test "flips in the state and the journal are corrected once, and counted for good" {
  create("probe", 32)
  faults.flip_every_word(0, first_log_page, 1)
  expect boot().size == first_log_page

  var store = open("probe", reset_after: 0)
  expect store.take_findings() == []
  expect store.state.totals == Totals { corrected_bits: 64 * first_log_page }
}

test "either copy of the state is rebuilt from the other" {
  create("probe", 32)
  address = each(layout.state_copies)
  faults.destroy(address)
  expect boot() == [:rebuilt(address)] and boot() == []
}

test "a file that isn't a store is left alone" {
  contents = List.filled(100 * page.size, u8('x'))
  Fs.write_file("probe/memory", contents)
  expect open("probe") fails NotAStore {}
  expect faults.image() == contents
}

test "a store that has lost whole pages from its end is refused" {
  create("probe", 40)
  Fs.write_file("probe/memory", faults.image()[..each(0, 10, 100) * page.size])
  expect open("probe") fails memory.WrongSize {}
}
