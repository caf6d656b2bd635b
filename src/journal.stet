// The protected scratch area, through which every write goes. A commit has five steps, with a sync
// after each:
//
//   1. Raise the staging flag.
//   2. Copy the pages to the scratch slots, and their checksums to the manifest.
//   3. Raise the applying flag. From here on, the commit will be finished whatever happens.
//   4. Write the pages where they belong, and lower the staging flag.
//   5. Lower the applying flag.
//
// So a reset can only tear the scratch area while the first flag is up, and other pages while the
// second is. Damage that no flag accounts for is radiation.
//
// A torn page may still be readable, with no margin left for a flip. So before recovery touches
// what a flag guards, it writes that flag again, or checks that it has its margin.
part proofs/journal

import ./findings { Finding }
import ./flag
import ./hamming { Block }
import ./layout { Flag, applying_flag, journal_end, staging_flag }
import ./memory { Memory }
import ./model { Cell }
import ./page { Address, Page }
import ./promise { Promise, is_applying, is_at_rest, is_recoverable, is_staged, is_staging }

pub const max_pages = layout.slot_count

// Writes each page to its own address. After a reset and `recover`, all are written or none is.
pub fn commit(edit memory: Memory, pages: [Page]) {
  require pages.size <= max_pages, pages.all(each => is_writable(memory, each.address()))

  // A recovery skips a destroyed slot, so it could leave the earlier of two versions of a page.
  require Set.of(pages.map(each => each.address())).size == pages.size

  // Wherever a reset stops it, the memory will recover to all of these pages or none.
  spec before = (old memory).promise.before
  spec after = before.with_pages(pages)
  claim if is_at_rest(old memory) {
    is_recoverable(memory) and memory.promise.is_either(before, after)
  }

  // Once it has returned, the pages are durable, and no reset can take them back.
  claim if is_at_rest(old memory) and succeeds {
    is_at_rest(memory) and memory.promise.before == after
  }

  begin(edit memory)
  stage(edit memory, pages)
  apply(edit memory, pages)
}

// The journal's pages as a recovery found them.
type Snapshot { blocks: List<Block> } where blocks.size == journal_end - staging_flag

fn Snapshot.read(memory: Memory) -> Snapshot {
  claim if succeeds and reads_agree_with(memory.cells) { result.agrees_with(memory.cells) }

  var blocks = List<Block>()
  for address in staging_flag..journal_end {
    invariant if reads_agree_with(memory.cells) {
      every at in staging_flag..address {
        promise.may_find(memory.cells, at, blocks[at - staging_flag])
      }
    }

    blocks.push(memory.read(address))
  }

  Snapshot { blocks }
}

fn Snapshot.at(self, address: Address) -> Block { @blocks[address - staging_flag] }

// What the proofs assume: each read so far has found no worse damage than model.stet allows.
pub spec fn reads_agree_with(cells: [Cell]) -> Bool {
  every Memory.read(_, address) returned found { promise.may_find(cells, address, found) }
}

spec fn Snapshot.agrees_with(self, cells: [Cell]) -> Bool {
  every at in staging_flag..journal_end { promise.may_find(cells, at, @blocks[at - staging_flag]) }
}

spec fn Snapshot.counts_real_flips(self, finding: Finding, cells: [Cell]) -> Bool {
  if finding is :corrected(address, bits) and address >= layout.manifest {
    address < min(journal_end, cells.size)
      and cells[address].status is :settled
      and bits == hamming.distance(@at(address), cells[address].block)
  }
}

// This flag was lowered whole, and its flips, if any, haven't just turned bytes into the raised
// image's.
spec fn Snapshot.is_idle(self, cells: [Cell], address: Flag) -> Bool {
  address < cells.size
    and cells[address].holds(flag.lowered(address))
    and (@at(address) == flag.lowered(address) or not flag.is_mixture(address, @at(address)))
}

// A reset, or flips that were corrected, and nothing worse.
pub spec fn is_harmless(finding: Finding) -> Bool {
  finding is :recovered | :abandoned | :corrected(_, _)
}

// Finishes or abandons a commit that a reset interrupted, and repairs the journal's own pages. Call
// it before trusting any other page. It writes nothing unless it finds something.
pub fn recover(edit memory: Memory) -> List<Finding> {
  spec was = old memory

  // Another reset, wherever it comes, leaves the same choice of images or a narrower one.
  claim if is_recoverable(was) and reads_agree_with(was.cells) {
    is_recoverable(memory) and memory.promise.is_either(was.promise.before, was.promise.after)
  }

  // Once it has returned, the memory holds one of them whole, and no page was beyond correction.
  claim if is_recoverable(was) and reads_agree_with(was.cells) and succeeds {
    is_at_rest(memory) and every finding in result { is_harmless(finding) }
  }

  seen = Snapshot.read(memory)
  recover_from(edit memory, seen)
}

fn recover_from(edit memory: Memory, seen: Snapshot) -> List<Finding> {
  spec was = old memory
  spec is_expected = is_recoverable(was) and seen.agrees_with(was.cells)
  claim if is_expected {
    is_recoverable(memory) and memory.promise.is_either(was.promise.before, was.promise.after)
  }

  claim if is_expected and succeeds { is_at_rest(memory) }
  claim if is_expected and succeeds {
    every finding in result { is_harmless(finding) }
  }

  // Bits that are reported as corrected in the scratch area were flipped, and not torn.
  claim if is_expected and succeeds {
    every finding in result { seen.counts_real_flips(finding, was.cells) }
  }

  // Flips in an idle journal aren't taken for a reset, unless one could have left the same bits.
  claim if is_expected
      and succeeds
      and seen.is_idle(was.cells, staging_flag)
      and seen.is_idle(was.cells, applying_flag) {
    every finding in result { finding is :corrected(_, _) }
  }

  // A reset that left either flag raised is reported.
  claim if is_expected
      and succeeds
      and (promise.stays_raised(was.cells, staging_flag)
        or promise.stays_raised(was.cells, applying_flag)) {
    result.has(:recovered) or result.has(:abandoned)
  }

  memory.note_boot(proof_only(seen.at(applying_flag)))
  proof if is_expected {
    promise.flags_show_the_state(was, memory, seen.at(staging_flag), seen.at(applying_flag))
  }

  proof if is_expected { scratch_reads_back(seen, was.cells, was.promise.staged) }
  staging = flag.read(staging_flag, seen.at(staging_flag))
  applying = flag.read(applying_flag, seen.at(applying_flag), staging is not :lowered(_))

  var found = List<Finding>()
  if staging.flips() > 0 { found.push(:corrected(staging_flag, staging.flips())) }
  if applying.flips() > 0 { found.push(:corrected(applying_flag, applying.flips())) }

  if not applying.is_raised() and staging is not :lowered(_) {
    // The scratch area may be torn, so its damage says nothing about radiation.
    found.push(:abandoned)
    abandon(edit memory, seen.at(applying_flag))
    return found
  }

  var destroyed = List<Address>()
  if applying is not :lowered(_) { found.push(:recovered) }
  if applying.is_raised() {
    staged = read_staged(memory, seen, edit destroyed)
    apply(edit memory, staged)
  } else if not found.is_empty() {
    lower(edit memory, applying_flag)
    lower(edit memory, staging_flag)
  }

  damage = scratch_damage(seen, destroyed)
  prove if is_expected {
    every finding in damage { seen.counts_real_flips(finding, was.cells) }
  } by {
    corrections_are_real(seen, was.cells, was.promise.staged, damage)
  }

  if not damage.is_empty() { mend_scratch(edit memory) }
  found + damage
}

// The pages that `recover` would write to their addresses. This only reads.
pub fn unfinished_commit(memory: Memory) -> List<Page> {
  if not flag.read(applying_flag, memory.read(applying_flag)).is_raised() { return [] }

  var destroyed = List<Address>()
  read_staged(memory, Snapshot.read(memory), edit destroyed)
}

// What a new memory has at an address in the journal.
pub fn initial_block(address: Address) -> Block {
  if address == staging_flag or address == applying_flag {
    flag.lowered(address)
  } else {
    Page.blank(address).block
  }
}

// Where the claims above start from: a new memory is at rest, and reads as the model allows.
pub proof fn new_memory_is_at_rest(memory: Memory, image: promise.Image) {
  require memory.page_count >= journal_end, image.blocks.size == memory.page_count
  require every at in staging_flag..journal_end { image.blocks[at] == initial_block(at) }
  require every at in 0..memory.page_count {
    memory.cells[at] == Cell { block: image.blocks[at], status: :settled }
  }

  require memory.promise == Promise { before: image, after: image, staged: [] }
  claim is_at_rest(memory)
  claim every at in 0..memory.page_count { promise.may_find(memory.cells, at, image.blocks[at]) }

  promise.scratch_is_blank(memory.cells)
}

fn is_writable(memory: Memory, address: Address) -> Bool {
  address < memory.page_count and not layout.is_in_journal(address)
}

// Step 1.
fn begin(edit memory: Memory) {
  spec was = old memory
  claim memory.promise == was.promise and memory.page_count == was.page_count
  claim if is_at_rest(was) { is_at_rest(memory) }
  claim if is_at_rest(was) and succeeds { is_staging(memory) }

  // If the last commit's final sync failed, this flag may only seem to be lowered.
  memory.write(applying_flag, flag.lowered(applying_flag))
  raise(edit memory, staging_flag)
}

// Step 2.
fn stage(edit memory: Memory, pages: [Page]) {
  require pages.size <= max_pages, pages.all(each => is_writable(memory, each.address()))

  spec was = old memory
  spec before = was.promise.before
  spec planned = Promise { before, after: before.with_pages(pages), staged: pages }
  claim memory.promise == planned and memory.page_count == was.page_count
  claim if is_staging(was) { is_staging(memory) } by {
    promise.data_is_kept(was.cells, memory.cells, was.promise)
  }

  claim if is_at_rest(was) and succeeds { promise.has_staged(memory.cells, pages) } by {
    if is_at_rest(was) and succeeds {
      promise.slots_are_filled(was, memory.cells, pages, manifest_of(pages))
    }
  }

  memory.promise = proof_only(planned)
  for slot, each in pages {
    invariant every at in 0..memory.cells.size {
      if layout.first_slot <= at < layout.first_slot + slot {
        memory.cells[at].awaits_sync(pages[at - layout.first_slot].block)
      } else {
        memory.cells[at] == was.cells[at]
      }
    }

    memory.write(layout.first_slot + slot, each.block)
  }

  memory.write(layout.manifest, manifest_of(pages).block)
  memory.sync()
}

fn manifest_of(pages: [Page]) -> Page {
  claim promise.lists(result, pages)

  var checksums = List<u8>()
  for done, each in pages {
    invariant checksums.size == 8 * done
    invariant every slot in 0..done { checksums.load_le64(8 * slot) == pages[slot].checksum() }

    checksums.put_le64(each.checksum())
  }

  Page.new(layout.manifest, checksums)
}

// Steps 3 to 5.
fn apply(edit memory: Memory, pages: [Page]) {
  spec was = old memory
  spec is_ready =
    pages == was.promise.staged and (is_at_rest(was) or is_staged(was) or is_applying(was))
  claim memory.page_count == was.page_count
  claim if is_ready {
    is_recoverable(memory) and memory.promise.is_either(was.promise.before, was.promise.after)
  }

  claim if is_ready and succeeds {
    is_at_rest(memory) and memory.promise.before == was.promise.after
  }

  proof promise.all_includes_the_rest(was.cells, was.promise)
  raise(edit memory, applying_flag)
  write_in_place(edit memory, pages)
  spec unsynced = memory.cells
  lower(edit memory, staging_flag)
  proof if is_ready {
    promise.commit_is_finished(unsynced, memory.cells, was.promise)
  }

  memory.promise = proof_only(Promise { ..was.promise, before: was.promise.after })
  lower(edit memory, applying_flag)
}

// It writes even a page that looks right, since that may never have been synced.
fn write_in_place(edit memory: Memory, pages: [Page]) {
  spec was = old memory
  claim memory.promise == was.promise and memory.page_count == was.page_count
  claim if is_applying(was) and pages == was.promise.staged { is_applying(memory) } by {
    if is_applying(was) and pages == was.promise.staged {
      promise.only_its_pages_change(was, memory)
    }
  }

  claim if succeeds { promise.awaits_sync(memory.cells, pages, pages.size) }

  for done, each in pages {
    invariant promise.awaits_sync(memory.cells, pages, done)
    invariant promise.spares_the_rest(was.cells, memory.cells, pages)

    proof promise.each_page_is_written(pages, pages.size, done)
    memory.write(each.address(), each.block)
  }
}

// Drops the staged commit. The applying flag reads as lowered, and was found as `applying`.
//
// That flag is only written while the scratch area is whole, since a torn write could raise it. The
// scratch area is only written while that flag has a margin, since flips could raise it too.
fn abandon(edit memory: Memory, applying: Block) {
  spec was = old memory
  spec is_ready = promise.can_abandon(was, applying)
  claim if is_ready {
    is_recoverable(memory) and memory.promise.is_either(was.promise.before, was.promise.after)
  }

  claim if is_ready and succeeds { is_at_rest(memory) }

  // Only a reset takes the margin away, so the scratch area is whole.
  if not flag.is_safely_lowered(applying_flag, applying) { lower(edit memory, applying_flag) }

  wipe_scratch(edit memory)
  if applying != flag.lowered(applying_flag) { lower(edit memory, applying_flag) }
  lower(edit memory, staging_flag)
}

// Returns the pages of the staged commit, apart from any that radiation has destroyed.
fn read_staged(memory: Memory, seen: Snapshot, edit destroyed: List<Address>) -> List<Page> {
  spec listed = memory.promise.staged
  spec is_intact = seen.mends_to(listed) and listed.all(each => is_writable(memory, each.address()))
  claim if is_intact { result == listed and destroyed == old destroyed }

  checksums = read_manifest(seen.at(layout.manifest)) else {
    destroyed.push(layout.manifest)
    return []
  }

  var pages = List<Page>()
  for slot, checksum in checksums {
    address = layout.first_slot + slot
    if page.mend(seen.at(address)) is some(staged)
        and staged.checksum() == checksum
        and is_writable(memory, staged.address()) {
      pages.push(staged)
    } else {
      destroyed.push(address)
    }
  }

  pages
}

fn read_manifest(found: Block) -> List<u64>? {
  claim if page.mend(found) is some(manifest)
      and manifest.address() == layout.manifest
      and manifest.contents().size <= 8 * max_pages {
    result is some(checksums)
      and checksums.size == manifest.contents().size / 8
      and every slot in 0..checksums.size {
        checksums[slot] == manifest.contents().load_le64(8 * slot)
      }
  }

  manifest = try page.mend(found)
  payload = manifest.payload()
  if manifest.address() != layout.manifest or payload.size > 8 * max_pages { return none }
  List.filled_by(payload.size / 8, slot => payload.load_le64(8 * slot))
}

// `destroyed` lists the scratch pages that a recovery did need, and couldn't read.
fn scratch_damage(seen: Snapshot, destroyed: [Address]) -> List<Finding> {
  claim if seen.is_correctable() and destroyed.is_empty() {
    every finding in result { seen.is_correction(finding) }
  }

  var found = List<Finding>()
  for address in layout.manifest..journal_end {
    block = seen.at(address)
    if destroyed.has(address) {
      found.push(:lost(address))
    } else if page.mend(block) is some(mended) {
      flips = hamming.distance(block, mended.block)
      if flips > 0 { found.push(:corrected(address, flips)) }
    } else {
      found.push(:rebuilt(address))
    }
  }

  found
}

// Between commits the scratch area holds nothing that's needed, so it's mended by wiping it.
fn mend_scratch(edit memory: Memory) {
  claim if is_at_rest(old memory) {
    is_recoverable(memory)
      and memory.promise.is_either((old memory).promise.before, (old memory).promise.before)
  }

  claim if is_at_rest(old memory) and succeeds { is_at_rest(memory) }

  lower(edit memory, applying_flag)  // For the same reason as in `begin`.
  wipe_scratch(edit memory)
  lower(edit memory, staging_flag)
}

// Leaves the staging flag raised.
fn wipe_scratch(edit memory: Memory) {
  spec was = old memory
  spec is_ready =
    (is_at_rest(was) or is_staging(was) or is_staged(was)) and promise.stays_lowered(was.cells)
  claim if is_ready {
    is_recoverable(memory) and memory.promise.is_either(was.promise.before, was.promise.after)
  }

  claim if is_ready and succeeds {
    is_at_rest(memory) and memory.promise.before == was.promise.before
  }

  raise(edit memory, staging_flag)
  memory.promise =
    proof_only(Promise { before: was.promise.before, after: was.promise.before, staged: [] })
  blank_scratch(edit memory)
}

fn blank_scratch(edit memory: Memory) {
  spec was = old memory
  claim memory.promise == was.promise
  claim if is_staging(was) { is_staging(memory) } by {
    promise.data_is_kept(was.cells, memory.cells, was.promise)
  }

  claim if succeeds { promise.has_staged(memory.cells, []) } by {
    if succeeds { promise.scratch_is_blank(memory.cells) }
  }

  // The manifest goes first, so that it never lists a commit of which only some slots are left.
  memory.write(layout.manifest, Page.blank(layout.manifest).block)
  memory.sync()
  spec unlisted = memory.cells
  for address in layout.first_slot..journal_end {
    invariant memory.promise == was.promise
      and memory.page_count == was.page_count
      and address <= memory.page_count
    invariant every at in 0..memory.cells.size {
      if layout.first_slot <= at < address {
        memory.cells[at].awaits_sync(Page.blank(at).block)
      } else {
        memory.cells[at] == unlisted[at]
      }
    }

    memory.write(address, Page.blank(address).block)
  }

  memory.sync()
}

fn raise(edit memory: Memory, address: Flag) {
  spec was = old memory
  claim promise.sets_flag(was, memory, address, flag.raised(address), succeeds) by {
    promise.data_and_scratch_are_kept(was, memory)
  }

  memory.write(address, flag.raised(address))
  memory.sync()
}

fn lower(edit memory: Memory, address: Flag) {
  spec was = old memory
  claim promise.sets_flag(was, memory, address, flag.lowered(address), succeeds)

  memory.write(address, flag.lowered(address))
  memory.sync()
}
