// The storage engine: a log of samples in pages that mend themselves.
//
// After a reset or a failure of the disk, drop the Store and open it again, as a reboot would.
part store_boot, store_log, store_patrol

import bytes
import ./findings { Finding }
import ./hamming
import ./journal
import ./layout { first_log_page }
import ./memory { Memory }
import ./page { Address, Page }
import ./salvage { Clue }
import ./samples { Assembler, Chunk, SampleRange, Position, chunk_capacity }
import ./schedule { Region, region_count }
import ./state { LogPages, State }

pub type Store {
  memory: Memory,
  pub readonly state: State,
  queued: List<Page> = [],      // for the next commit
  unsaved: List<Finding> = [],  // whose repairs and counts wait for the next commit
  saved: List<Finding> = [],
  regions_to_check: Set<Region> = Set(),  // for losses, by `finish_reading`
}
  // No command leaves a repair unwritten, or a lost page's region unchecked.
  claim every pub method {
    if succeeds and (old self).is_idle() { @is_idle() }
  }

  // Only a round of the patrol moves the schedule on, or cools a region.
  claim every method except [patrol] {
    @state.log_pages == old @state.log_pages
      and @state.schedule.missed == old @state.schedule.missed
      and every region in 0..region_count {
        @state.schedule.heat[region] >= old @state.schedule.heat[region]
      }
  }

  // Only a release gives up samples, or frees pages.
  claim every method except [release] {
    @state.released == old @state.released and @state.first_page == old @state.first_page
  }

// A commit always has room for the copies of the state.
const max_queued = journal.max_pages - layout.state_copies.size

// Returns what has been found, and dealt with durably, since the last call.
pub fn Store.take_findings(edit self) -> List<Finding> { replace(edit @saved, []) }

// A page as it was written, and how many of its bits have flipped since.
data Mended { page: Page, flips: Size }

// Returns none if the page is beyond repair. A sound page in the wrong place counts as that too.
fn read_page(opened: Memory, address: Address) -> Mended? {
  claim if succeeds { Memory.read(_, address) returned _ }

  // One flipped bit per code word is corrected, and counted exactly.
  claim every sent: Page {
    every Memory.read(_, _) returned found {
      if succeeds
          and sent.address() == address
          and hamming.has_one_flip_per_word_at_most(sent.block, found) {
        result == Mended { page: sent, flips: hamming.distance(found, sent.block) }
      }
    }
  }

  block = opened.read(address)
  mended = try page.mend(block)
  if mended.address() != address { return none }
  Mended { page: mended, flips: hamming.distance(block, mended.block) }
}

// A free page with no text. It records the releases so far, since the text that it replaces may be
// all that would have told a salvage how far the numbers had come.
fn Store.empty_page(self, address: Address) -> Page {
  if @state.released == 0 { return Page.blank(address) }
  Page.new(address, Chunk { start: Position { samples: @state.released } }.to_payload())
}

spec fn Store.is_idle(self) -> Bool { @queued.is_empty() and @regions_to_check.is_empty() }

spec fn is_committed(written: Page) -> Bool {
  any journal.commit(_, pages) returned _ { pages.has(written) }
}

spec fn Store.is_queued_or_written(self, written: Page) -> Bool {
  @queued.has(written) or is_committed(written)
}

// Each page of the log that has been read with flips is being rewritten, or has been.
spec fn Store.keeps_repairs(self) -> Bool {
  after read_page(_, address) returned found {
    if address >= first_log_page and found is some(mended) and mended.flips > 0 {
      @is_queued_or_written(mended.page)
    }
  }
}

// Nothing is waiting, and the journal's last commit ended with both copies of the state as it is
// now.
spec fn Store.is_saved(self) -> Bool {
  @queued.is_empty()
    and last journal.commit(_, pages) returned _
    and pages.size >= 2
    and every which in 0..2 {
      saved = pages[pages.size - 2 + which]
      saved.address() == layout.state_copies[which] and saved.contents() == bytes.encode(@state)
    }
}

// The flips in all the pages that have been read so far.
spec fn flips_found() -> Int {
  read_page.calls.sum(call => if call.result is some(some(mended)) { mended.flips } else { 0 })
}

// Reads a page of the log, and queues its repair if it needs one. A page that's beyond repair is
// left as it is, in case someone can make more of it.
fn Store.inspect(edit self, index: Size) -> Page? {
  require index < @state.log_pages

  spec region = old @state.region_of(index)
  claim read_page.calls.size == 1
  claim if succeeds { read_page(_, first_log_page + index) returned _ }
  claim every read_page(_, address) returned _ { address == first_log_page + index }
  claim if succeeds {
    @state.schedule.heat[region] == schedule.warmed(old @state.schedule.heat[region], flips_found())
  }

  claim every other in 0..region_count {
    if other != region {
      @state.schedule.heat[other] == old @state.schedule.heat[other]
    }
  }

  claim if succeeds {
    every each in old @queued { @is_queued_or_written(each) }
  }

  claim if succeeds { @keeps_repairs() }

  address = first_log_page + index
  mended = try read_page(@memory, address)
  if mended.flips > 0 {
    @queue(mended.page)
    @note(:corrected(address, mended.flips))
    @state.note_errors(index, u32(mended.flips))
  }

  mended.page
}

// Ends a command's pass over the log. It writes what the pass has queued, and then checks the whole
// region of each lost page that it met, since only their count tells a new loss from an old one.
fn Store.finish_reading(edit self) {
  claim if succeeds { @is_idle() }

  // This comes first, or the visits would count the same flips again.
  @write_queued()
  if @regions_to_check.is_empty() { return }

  for region in replace(edit @regions_to_check, Set()) { @visit(region) }
  @commit()
}

// A commit has limited room, and takes one version of each page. Any commit that makes way for this
// page comes first, so what the caller does to the state next is saved together with it.
fn Store.queue(edit self, take written: Page) {
  claim if succeeds {
    @queued.has(written) and every each in old @queued { @is_queued_or_written(each) }
  }

  is_repeat = @queued.any(each => each.address() == written.address())
  if is_repeat or @queued.size == max_queued { @commit() }
  @queued.push(written)
}

fn Store.note(edit self, finding: Finding) {
  @state.totals.count(finding)
  @unsaved.push(finding)
}

// Writes the queued pages and the state, all or nothing.
fn Store.commit(edit self) {
  claim @state == old @state
  claim if succeeds { @is_saved() }
  claim if succeeds {
    every each in old @queued { is_committed(each) }
  }

  payload = bytes.encode(@state)
  for address in layout.state_copies { @queued.push(Page.new(address, payload)) }

  // allow(slow-guard): it looks at 59 addresses at most, before five syncs.
  journal.commit(edit @memory, @queued)
  @queued.clear()
  @saved.append(replace(edit @unsaved, []))
}

fn Store.write_queued(edit self) {
  if not @queued.is_empty() { @commit() }
}
