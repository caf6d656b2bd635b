// The storage engine: a log of samples in pages that mend themselves.
//
// After a reset or a failure of the disk, drop the Store and open it again, as a reboot would.
part store_log, store_patrol

import bytes
import ./findings { Finding }
import ./hamming
import ./journal
import ./layout { first_log_page }
import ./memory { Memory }
import ./page { Address, Page }
import ./salvage { Clue }
import ./samples { Assembler, Chunk, Gap, Position, chunk_capacity }
import ./schedule { Region, region_count }
import ./state { LogPages, State }

// The file holds something other than a store in this format.
pub type NotAStore {}

pub type Store {
  memory: Memory,
  pub readonly state: State,
  queued: List<Page> = [],      // for the next commit
  unsaved: List<Finding> = [],  // whose repairs and counts wait for the next commit
  saved: List<Finding> = [],
  regions_to_check: Set<Region> = Set(),  // for losses, by `finish_reading`
}
  // No command leaves a repair unwritten, or a lost page's region unchecked.
  claim every pub method {
    if succeeds and (old self).is_idle() { @is_idle() }
  }

  // Only a round of the patrol moves the schedule on, or cools a region.
  claim every method except [patrol] {
    @state.log_pages == old @state.log_pages
      and @state.schedule.missed == old @state.schedule.missed
      and every region in 0..region_count {
        @state.schedule.heat[region] >= old @state.schedule.heat[region]
      }
  }

  // Only a release gives up samples, or frees pages.
  claim every method except [release] {
    @state.released == old @state.released and @state.first_page == old @state.first_page
  }

// A commit always has room for the copies of the state.
const max_queued = journal.max_pages - layout.state_copies.size

pub fn create(folder: Path, log_pages: LogPages) {
  payload = bytes.encode(State { log_pages })
  memory.create(folder, first_log_page + log_pages, address => {
    if layout.is_in_journal(address) { return journal.initial_block(address) }
    Page.new(address, if address < first_log_page { payload[..] } else { [] }).block
  })
}

// Boots: recovers from any reset, and repairs the journal and the state.
pub fn open(folder: Path, reset_after: Size? = none) -> Store {
  // A file that's refused is left as it was.
  claim if fails memory.WrongSize or fails NotAStore { Memory.write never called }

  var opened = memory.open(folder, reset_after)
  log_pages = LogPages.of(opened.page_count - first_log_page) else fail memory.WrongSize {}
  if not is_store(opened) { fail NotAStore {} }
  check_state_copies(opened, log_pages)

  var found = journal.recover(edit opened)
  state = read_state(opened, edit found) else salvage_state(opened, log_pages)
  var store = Store { memory: opened, state }
  for finding in found { store.note(finding) }
  store.undo_unfinished_append()
  if not store.unsaved.is_empty() { store.commit() }
  store
}

// Returns what has been found, and dealt with durably, since the last call.
pub fn Store.take_findings(edit self) -> List<Finding> { replace(edit @saved, []) }

// No one page can be trusted to survive, so any that's in its own place will do as a signature.
//
// But if a store has moved within the file, the copies in its journal may land at their addresses.
// The journal's own pages have no copies, and any other only counts if none is out of place.
fn is_store(opened: Memory) -> Bool {
  for address in layout.staging_flag..layout.journal_end {
    if read_page(opened, address) is not none { return true }
  }

  var has_own_page = false
  for address in 0..opened.page_count {
    if layout.is_in_journal(address) { continue }
    sound = page.mend(opened.read(address)) else continue
    if sound.address() != address { return false }
    has_own_page = true
  }

  has_own_page
}

// Refuses the file unless every sound copy of the state is for a log of its size. Until the journal
// has recovered, the only ones may be in there.
fn check_state_copies(opened: Memory, log_pages: LogPages) {
  var copies =
    journal.unfinished_commit(opened).filter(each => layout.state_copies.has(each.address()))
  for address in layout.state_copies {
    if read_page(opened, address) is some(mended) { copies.push(mended.page) }
  }

  for each in copies {
    state = bytes.try_decode<State>(each.payload()) else fail NotAStore {}
    if state.log_pages != log_pages { fail memory.WrongSize {} }
  }
}

// A page as it was written, and how many of its bits have flipped since.
data Mended { page: Page, flips: Size }

// Returns none if the page is beyond repair. A sound page in the wrong place counts as that too.
fn read_page(opened: Memory, address: Address) -> Mended? {
  claim if succeeds { Memory.read(_, address) returned _ }

  // One flipped bit per code word is corrected, and counted exactly.
  claim every sent: Page {
    every Memory.read(_, _) returned found {
      if succeeds
          and sent.address() == address
          and hamming.has_one_flip_per_word_at_most(sent.block, found) {
        result == Mended { page: sent, flips: hamming.distance(found, sent.block) }
      }
    }
  }

  block = opened.read(address)
  mended = try page.mend(block)
  if mended.address() != address { return none }
  Mended { page: mended, flips: hamming.distance(block, mended.block) }
}

// Returns none if both copies are beyond repair. The next commit rewrites both, whatever is found.
fn read_state(opened: Memory, edit found: List<Finding>) -> State? {
  var best: State? = none, ruined = List<Address>()
  for address in layout.state_copies {
    mended = read_page(opened, address) else {
      ruined.push(address)
      continue
    }

    state = bytes.try_decode<State>(mended.page.payload()) else panic("the boot has checked it")
    if mended.flips > 0 { found.push(:corrected(address, mended.flips)) }
    if best is none { best = state }
  }

  for address in ruined {
    found.push(if best is none { :lost(address) } else { :rebuilt(address) })
  }

  best
}

fn salvage_state(opened: Memory, log_pages: LogPages) -> State {
  var clues = List<Clue>()
  for index in 0..log_pages {
    found = read_page(opened, first_log_page + index)
    clues.push(if found is some(mended) { Clue.of(mended.page.payload()) } else { :ruined })
  }

  salvage.state_from(clues)
}

// A free page with no text. It records the releases so far, since the text that it replaces may be
// all that would have told a salvage how far the numbers had come.
fn Store.empty_page(self, address: Address) -> Page {
  if @state.released == 0 { return Page.blank(address) }
  Page.new(address, Chunk { start: Position { samples: @state.released } }.to_payload())
}

spec fn Store.is_idle(self) -> Bool { @queued.is_empty() and @regions_to_check.is_empty() }

spec fn is_committed(written: Page) -> Bool {
  any journal.commit(_, pages) returned _ { pages.has(written) }
}

spec fn Store.is_queued_or_written(self, written: Page) -> Bool {
  @queued.has(written) or is_committed(written)
}

// Each page of the log that has been read with flips is being rewritten, or has been.
spec fn Store.keeps_repairs(self) -> Bool {
  after read_page(_, address) returned found {
    if address >= first_log_page and found is some(mended) and mended.flips > 0 {
      @is_queued_or_written(mended.page)
    }
  }
}

// Nothing is waiting, and the journal's last commit ended with both copies of the state as it is
// now.
spec fn Store.is_saved(self) -> Bool {
  @queued.is_empty()
    and last journal.commit(_, pages) returned _
    and pages.size >= 2
    and every which in 0..2 {
      saved = pages[pages.size - 2 + which]
      saved.address() == layout.state_copies[which] and saved.contents() == bytes.encode(@state)
    }
}

// The flips in all the pages that have been read so far.
spec fn flips_found() -> Int {
  read_page.calls.sum(call => if call.result is some(some(mended)) { mended.flips } else { 0 })
}

// Reads a page of the log, and queues its repair if it needs one. A page that's beyond repair is
// left as it is, in case someone can make more of it.
fn Store.inspect(edit self, index: Size) -> Page? {
  require index < @state.log_pages

  spec region = old @state.region_of(index)
  claim read_page.calls.size == 1
  claim if succeeds { read_page(_, first_log_page + index) returned _ }
  claim every read_page(_, address) returned _ { address == first_log_page + index }
  claim if succeeds {
    @state.schedule.heat[region] == schedule.warmed(old @state.schedule.heat[region], flips_found())
  }

  claim every other in 0..region_count {
    if other != region {
      @state.schedule.heat[other] == old @state.schedule.heat[other]
    }
  }

  claim if succeeds {
    every each in old @queued { @is_queued_or_written(each) }
  }

  claim if succeeds { @keeps_repairs() }

  address = first_log_page + index
  mended = try read_page(@memory, address)
  if mended.flips > 0 {
    @queue(mended.page)
    @note(:corrected(address, mended.flips))
    @state.note_errors(index, u32(mended.flips))
  }

  mended.page
}

// Ends a command's pass over the log. It writes what the pass has queued, and then checks the whole
// region of each lost page that it met, since only their count tells a new loss from an old one.
fn Store.finish_reading(edit self) {
  claim if succeeds { @is_idle() }

  // This comes first, or the visits would count the same flips again.
  @write_queued()
  if @regions_to_check.is_empty() { return }

  for region in replace(edit @regions_to_check, Set()) { @visit(region) }
  @commit()
}

// A commit has limited room, and takes one version of each page. Any commit that makes way for this
// page comes first, so what the caller does to the state next is saved together with it.
fn Store.queue(edit self, take written: Page) {
  claim if succeeds {
    @queued.has(written) and every each in old @queued { @is_queued_or_written(each) }
  }

  is_repeat = @queued.any(each => each.address() == written.address())
  if is_repeat or @queued.size == max_queued { @commit() }
  @queued.push(written)
}

fn Store.note(edit self, finding: Finding) {
  @state.totals.count(finding)
  @unsaved.push(finding)
}

// Writes the queued pages and the state, all or nothing.
fn Store.commit(edit self) {
  claim @state == old @state
  claim if succeeds { @is_saved() }
  claim if succeeds {
    every each in old @queued { is_committed(each) }
  }

  payload = bytes.encode(@state)
  for address in layout.state_copies { @queued.push(Page.new(address, payload)) }

  // allow(slow-guard): it looks at 59 addresses at most, before five syncs.
  journal.commit(edit @memory, @queued)
  @queued.clear()
  @saved.append(replace(edit @unsaved, []))
}

fn Store.write_queued(edit self) {
  if not @queued.is_empty() { @commit() }
}
