import io
import random
import system { FakeDisk }
import ./faults

with Fs, Disk, FileInfo, FileControl = FakeDisk.new()

const targets: [Address; 2] = [layout.first_log_page, layout.first_log_page + 1]
const page_count = layout.first_log_page + 2

// A commit of the two targets writes this many pages, and raises the applying flag with the sixth.
const commit_writes = 10

fn version(number: Int) -> List<Page> {
  targets.map(address => Page.new(address, random.stream(number, address).bytes(page.capacity)))
}

// Makes a memory to which version 1 has been committed.
fn set_up() {
  memory.create("probe", page_count, initial_block)
  commit_version(1)
}

fn commit_version(number: Int, reset_after: Size? = none) {
  var opened = memory.open("probe", reset_after)
  commit(edit opened, version(number))
}

fn boot(reset_after: Size? = none) -> List<Finding> {
  var opened = memory.open("probe", reset_after)
  recover(edit opened)
}

// Is this version in the memory, to the bit?
fn holds(number: Int) -> Bool {
  opened = memory.open("probe")
  version(number).all(each => opened.read(each.address()) == each.block)
}

test "a commit that finished leaves nothing to recover" {
  set_up()
  commit_version(2, reset_after: commit_writes * page.size)
  expect holds(2) and boot(reset_after: 0) == []
}

test "a commit can fill every slot" {
  memory.create("probe", layout.first_log_page + max_pages, initial_block)
  pages = List.filled_by(max_pages, at => Page.new(layout.first_log_page + at, "page {at}"))
  var first_run = memory.open("probe", reset_after: (max_pages + 4) * page.size)
  expect commit(edit first_run, pages) fails memory.Reset {}
  _ = take first_run

  expect boot() == [:recovered]
  opened = memory.open("probe")
  expect pages.all(each => opened.read(each.address()) == each.block)
}

test "a reset anywhere in a commit leaves the old pages or the new, and is reported as a reset" {
  set_up()
  written = each(0..commit_writes) * page.size + each(faults.cuts)
  expect commit_version(2, reset_after: written) fails memory.Reset {}

  found = boot()
  if written <= page.size {
    expect found == [] and holds(1)  // It had only written a lowered flag over a lowered flag.
  } else if written <= 5 * page.size {
    expect found == [:abandoned] and holds(1)
  } else if written < 6 * page.size {
    expect (found == [:abandoned] and holds(1)) or (found == [:recovered] and holds(2))
  } else {
    expect found == [:recovered] and holds(2)
  }

  expect boot(reset_after: 0) == []
}

test "power cuts that garble a commit and then its recovery leave the old pages or the new" (
  first_cut: u8,
  second_cut: u8,
  seed: u16,
) {
  set_up()
  Disk.garbles_torn_writes = true
  Disk.power_loss_after = Int(first_cut) % 18
  var is_acknowledged = true
  commit_version(2) catch io.Error(_) { is_acknowledged = false }
  Disk.restart(seed)

  Disk.power_loss_after = Int(second_cut) % 10
  _ = boot() catch io.Error(_) { [] }
  Disk.restart(seed + 1)

  expect boot().all(finding => finding is :recovered | :abandoned)
  expect holds(2) or (holds(1) and not is_acknowledged)
}
