// Making a store, and booting one: accepting its file, and loading its state.
part of store

// The file holds something other than a store in this format.
pub type NotAStore {}

pub fn create(folder: Path, log_pages: LogPages) {
  payload = bytes.encode(State { log_pages })
  memory.create(folder, first_log_page + log_pages, address => {
    if layout.is_in_journal(address) { return journal.initial_block(address) }
    Page.new(address, if address < first_log_page { payload[..] } else { [] }).block
  })
}

// Boots: recovers from any reset, and repairs the journal and the state.
pub fn open(folder: Path, reset_after: Size? = none) -> Store {
  // A file that's refused is left as it was.
  claim if fails memory.WrongSize or fails NotAStore { Memory.write never called }
  claim if succeeds { result.is_idle() }

  var opened = memory.open(folder, reset_after)
  log_pages = LogPages.of(opened.page_count - first_log_page) else fail memory.WrongSize {}
  if not is_store(opened) { fail NotAStore {} }
  saved = load_state(opened, log_pages)

  // The file has been accepted, and only now may be written to.
  var found = journal.recover(edit opened)
  found += state_damage(opened)
  state = saved else salvage_state(opened, log_pages)
  var store = Store { memory: opened, state }
  for finding in found { store.note(finding) }
  store.undo_unfinished_append()
  if not store.unsaved.is_empty() { store.commit() }
  store
}

// No one page can be trusted to survive, so any that's in its own place will do as a signature.
//
// But if a store has moved within the file, the copies in its journal may land at their addresses.
// The journal's own pages have no copies, and any other only counts if none is out of place.
fn is_store(opened: Memory) -> Bool {
  for address in layout.staging_flag..layout.journal_end {
    if read_page(opened, address) is not none { return true }
  }

  var has_own_page = false
  for address in 0..opened.page_count {
    if layout.is_in_journal(address) { continue }
    sound = page.mend(opened.read(address)) else continue
    if sound.address() != address { return false }
    has_own_page = true
  }

  has_own_page
}

// Returns the state that the memory will hold once the journal has recovered, or none if both
// copies will be beyond repair. It only reads, and refuses the file if any sound copy, even one
// that the recovery will replace, isn't a state for a log of this size.
fn load_state(opened: Memory, log_pages: LogPages) -> State? {
  var copies = Map<Address, State>()
  for staged in journal.unfinished_commit(opened) {
    if layout.state_copies.has(staged.address()) {
      copies[staged.address()] = decode_state(staged, log_pages)
    }
  }

  for address in layout.state_copies {
    mended = read_page(opened, address) else continue
    state = decode_state(mended.page, log_pages)
    if not copies.has(address) { copies[address] = state }
  }

  copies.get(layout.first_state_copy) else copies.get(layout.second_state_copy)
}

fn decode_state(sound: Page, log_pages: LogPages) -> State {
  state = bytes.try_decode<State>(sound.payload()) else fail NotAStore {}
  if state.log_pages != log_pages { fail memory.WrongSize {} }
  state
}

// What radiation has done to the state's copies. It repairs nothing, since every commit rewrites
// both. Recover first, or a copy that a reset tore would be blamed on radiation.
fn state_damage(opened: Memory) -> List<Finding> {
  var found = List<Finding>(), ruined = List<Address>()
  for address in layout.state_copies {
    mended = read_page(opened, address) else {
      ruined.push(address)
      continue
    }

    if mended.flips > 0 { found.push(:corrected(address, mended.flips)) }
  }

  is_lost = ruined.size == layout.state_copies.size
  for address in ruined {
    found.push(if is_lost { :lost(address) } else { :rebuilt(address) })
  }

  found
}

fn salvage_state(opened: Memory, log_pages: LogPages) -> State {
  var clues = List<Clue>()
  for index in 0..log_pages {
    found = read_page(opened, first_log_page + index)
    clues.push(if found is some(mended) { Clue.of(mended.page.payload()) } else { :ruined })
  }

  salvage.state_from(clues)
}
