// The protected scratch area, through which every write goes. A commit has five steps, with a sync
// after each:
//
//   1. Raise the staging flag.
//   2. Copy the pages to the scratch slots, and their checksums to the manifest.
//   3. Raise the applying flag. From here on, the commit will be finished whatever happens.
//   4. Write the pages where they belong, and lower the staging flag.
//   5. Lower the applying flag.
//
// So a reset can only tear the scratch area while the first flag is up, and other pages while the
// second is. Damage that no flag accounts for is radiation.
//
// A torn page may still be readable, with no margin left for a flip. So before recovery touches
// what a flag guards, it writes that flag again, or checks that it has its margin.
import ./findings { Finding }
import ./flag
import ./hamming { Block }
import ./layout { Flag, applying_flag, journal_end, staging_flag }
import ./memory { Memory }
import ./page { Address, Page }

pub const max_pages = layout.slot_count

// Writes each page to its own address. After a reset and `recover`, all are written or none is.
pub fn commit(edit memory: Memory, pages: [Page]) {
  require pages.size <= max_pages, pages.all(each => is_writable(memory, each.address()))

  // If the last commit's final sync failed, this flag may only seem to be lowered.
  memory.write(applying_flag, flag.lowered(applying_flag))
  raise(edit memory, staging_flag)
  stage(edit memory, pages)
  apply(edit memory, pages)
}

// The journal's pages as a recovery found them.
type Snapshot { blocks: List<Block> } where blocks.size == journal_end - staging_flag

fn Snapshot.read(memory: Memory) -> Snapshot {
  var blocks = List<Block>()
  for address in staging_flag..journal_end { blocks.push(memory.read(address)) }
  Snapshot { blocks }
}

fn Snapshot.at(self, address: Address) -> Block { @blocks[address - staging_flag] }

// Finishes or abandons a commit that a reset interrupted, and repairs the journal's own pages. Call
// it before reading anything else. It writes nothing unless it finds something.
pub fn recover(edit memory: Memory) -> List<Finding> {
  seen = Snapshot.read(memory)
  staging = flag.read(staging_flag, seen.at(staging_flag))
  applying = flag.read(applying_flag, seen.at(applying_flag), staging is not :lowered(_))

  var found = List<Finding>()
  if staging.flips() > 0 { found.push(:corrected(staging_flag, staging.flips())) }
  if applying.flips() > 0 { found.push(:corrected(applying_flag, applying.flips())) }

  if not applying.is_raised() and staging is not :lowered(_) {
    // The scratch area may be torn, so its damage says nothing about radiation.
    found.push(:abandoned)
    abandon(edit memory, seen.at(applying_flag))
    return found
  }

  var destroyed = List<Address>()
  if applying is not :lowered(_) { found.push(:recovered) }
  if applying.is_raised() {
    staged = read_staged(memory, seen, edit destroyed)
    apply(edit memory, staged)
  } else if not found.is_empty() {
    lower(edit memory, applying_flag)
    lower(edit memory, staging_flag)
  }

  damage = scratch_damage(seen, destroyed)
  if not damage.is_empty() { mend_scratch(edit memory) }
  found + damage
}

// What a new memory has at an address in the journal.
pub fn initial_block(address: Address) -> Block {
  if address == staging_flag or address == applying_flag {
    flag.lowered(address)
  } else {
    Page.blank(address).block
  }
}

fn is_writable(memory: Memory, address: Address) -> Bool {
  address < memory.page_count and not layout.is_in_journal(address)
}

// Step 2.
fn stage(edit memory: Memory, pages: [Page]) {
  for slot, each in pages { memory.write(layout.first_slot + slot, each.block) }
  memory.write(layout.manifest, manifest_of(pages).block)
  memory.sync()
}

fn manifest_of(pages: [Page]) -> Page {
  var checksums = List<u8>()
  for each in pages { checksums.put_le64(each.checksum()) }
  Page.new(layout.manifest, checksums)
}

// Steps 3 to 5. It writes even a page that looks right, since that may never have been synced.
fn apply(edit memory: Memory, pages: [Page]) {
  raise(edit memory, applying_flag)
  for each in pages { memory.write(each.address(), each.block) }
  lower(edit memory, staging_flag)
  lower(edit memory, applying_flag)
}

// Drops the staged commit. The applying flag reads as lowered, and was found as `applying`.
//
// That flag is only written while the scratch area is whole, since a torn write could raise it. The
// scratch area is only written while that flag has a margin, since flips could raise it too.
fn abandon(edit memory: Memory, applying: Block) {
  // Only a reset takes the margin away, so the scratch area is whole.
  if not flag.is_safely_lowered(applying_flag, applying) { lower(edit memory, applying_flag) }

  wipe_scratch(edit memory)
  if applying != flag.lowered(applying_flag) { lower(edit memory, applying_flag) }
  lower(edit memory, staging_flag)
}

// Returns the pages of the staged commit, apart from any that radiation has destroyed.
fn read_staged(memory: Memory, seen: Snapshot, edit destroyed: List<Address>) -> List<Page> {
  checksums = read_manifest(seen.at(layout.manifest)) else {
    destroyed.push(layout.manifest)
    return []
  }

  var pages = List<Page>()
  for slot, checksum in checksums {
    address = layout.first_slot + slot
    if page.mend(seen.at(address)) is some(staged)
        and staged.checksum() == checksum
        and is_writable(memory, staged.address()) {
      pages.push(staged)
    } else {
      destroyed.push(address)
    }
  }

  pages
}

fn read_manifest(found: Block) -> List<u64>? {
  manifest = try page.mend(found)
  payload = manifest.payload()
  if manifest.address() != layout.manifest or payload.size > 8 * max_pages { return none }
  List.filled_by(payload.size / 8, slot => payload.load_le64(8 * slot))
}

// `destroyed` lists the scratch pages that a recovery did need, and couldn't read.
fn scratch_damage(seen: Snapshot, destroyed: [Address]) -> List<Finding> {
  var found = List<Finding>()
  for address in layout.manifest..journal_end {
    block = seen.at(address)
    if destroyed.has(address) {
      found.push(:lost(address))
    } else if page.mend(block) is some(mended) {
      flips = hamming.distance(block, mended.block)
      if flips > 0 { found.push(:corrected(address, flips)) }
    } else {
      found.push(:rebuilt(address))
    }
  }

  found
}

// Between commits the scratch area holds nothing that's needed, so it's mended by wiping it.
fn mend_scratch(edit memory: Memory) {
  lower(edit memory, applying_flag)  // For the same reason as in `commit`.
  wipe_scratch(edit memory)
  lower(edit memory, staging_flag)
}

// Leaves the staging flag raised.
fn wipe_scratch(edit memory: Memory) {
  raise(edit memory, staging_flag)

  // The manifest goes first, so that it never lists a commit of which only some slots are left.
  memory.write(layout.manifest, Page.blank(layout.manifest).block)
  memory.sync()
  for address in layout.first_slot..journal_end { memory.write(address, Page.blank(address).block) }

  memory.sync()
}

fn raise(edit memory: Memory, address: Flag) {
  memory.write(address, flag.raised(address))
  memory.sync()
}

fn lower(edit memory: Memory, address: Flag) {
  memory.write(address, flag.lowered(address))
  memory.sync()
}
