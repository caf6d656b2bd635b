// Making a store, and booting one: accepting its file, and loading its state.
part of store

// The file holds something other than a store in this format.
pub type NotAStore {}

pub fn create(folder: Path, log_pages: LogPages) {
  payload = bytes.encode(State { log_pages })
  memory.create(folder, first_log_page + log_pages, address => {
    if layout.is_in_journal(address) { return journal.initial_block(address) }
    Page.new(address, if address < first_log_page { payload[..] } else { [] }).block
  })
}

// Boots: recovers from any reset, and repairs the journal and the state.
pub fn open(folder: Path, reset_after: Size? = none) -> Store {
  // A file that's refused is left as it was.
  claim if fails memory.WrongSize or fails NotAStore { Memory.write never called }

  var opened = memory.open(folder, reset_after)
  log_pages = LogPages.of(opened.page_count - first_log_page) else fail memory.WrongSize {}
  if not is_store(opened) { fail NotAStore {} }
  check_state_copies(opened, log_pages)

  var found = journal.recover(edit opened)
  state = read_state(opened, edit found) else salvage_state(opened, log_pages)
  var store = Store { memory: opened, state }
  for finding in found { store.note(finding) }
  store.undo_unfinished_append()
  if not store.unsaved.is_empty() { store.commit() }
  store
}

// No one page can be trusted to survive, so any that's in its own place will do as a signature.
//
// But if a store has moved within the file, the copies in its journal may land at their addresses.
// The journal's own pages have no copies, and any other only counts if none is out of place.
fn is_store(opened: Memory) -> Bool {
  for address in layout.staging_flag..layout.journal_end {
    if read_page(opened, address) is not none { return true }
  }

  var has_own_page = false
  for address in 0..opened.page_count {
    if layout.is_in_journal(address) { continue }
    sound = page.mend(opened.read(address)) else continue
    if sound.address() != address { return false }
    has_own_page = true
  }

  has_own_page
}

// Refuses the file unless every sound copy of the state is for a log of its size. Until the journal
// has recovered, the only ones may be in there.
fn check_state_copies(opened: Memory, log_pages: LogPages) {
  var copies =
    journal.unfinished_commit(opened).filter(each => layout.state_copies.has(each.address()))
  for address in layout.state_copies {
    if read_page(opened, address) is some(mended) { copies.push(mended.page) }
  }

  for each in copies {
    state = bytes.try_decode<State>(each.payload()) else fail NotAStore {}
    if state.log_pages != log_pages { fail memory.WrongSize {} }
  }
}

// Returns none if both copies are beyond repair. The next commit rewrites both, whatever is found.
fn read_state(opened: Memory, edit found: List<Finding>) -> State? {
  var best: State? = none, ruined = List<Address>()
  for address in layout.state_copies {
    mended = read_page(opened, address) else {
      ruined.push(address)
      continue
    }

    state = bytes.try_decode<State>(mended.page.payload()) else panic("the boot has checked it")
    if mended.flips > 0 { found.push(:corrected(address, mended.flips)) }
    if best is none { best = state }
  }

  for address in ruined {
    found.push(if best is none { :lost(address) } else { :rebuilt(address) })
  }

  best
}

fn salvage_state(opened: Memory, log_pages: LogPages) -> State {
  var clues = List<Clue>()
  for index in 0..log_pages {
    found = read_page(opened, first_log_page + index)
    clues.push(if found is some(mended) { Clue.of(mended.page.payload()) } else { :ruined })
  }

  salvage.state_from(clues)
}
