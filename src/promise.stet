// What the journal promises about the memory, and the states in which it can keep that promise.
// Only proofs use this.
part proofs/promise

import ./flag
import ./hamming { Block }
import ./layout { applying_flag, first_slot, journal_end, staging_flag }
import ./memory { Memory }
import ./model { Cell }
import ./page { Page }

// A block for each address. Those in the journal mean nothing.
pub spec data Image { blocks: List<Block> }

// Recovery will leave the memory as one of two images, which are the same between commits.
pub spec data Promise {
  before: Image,
  after: Image,
  staged: List<Page>,  // the commit that leads from one to the other
}

// The block that the pages before `end` leave at this address, if any. The last one wins.
pub spec fn last_write(pages: [Page], end: Int, address: Int) -> Block? {
  if not 0 < end <= pages.size { return none }
  if pages[end - 1].address() == address { return pages[end - 1].block }
  last_write(pages, end - 1, address)
}

// This is `earlier` with all of the pages written, and nothing else changed.
pub spec fn Image.follows(self, earlier: Image, pages: [Page]) -> Bool {
  opaque
  @blocks.size == earlier.blocks.size and every at in 0..@blocks.size {
    @blocks[at] == (last_write(pages, pages.size, at) else earlier.blocks[at])
  }
}

pub spec fn Image.with_pages(self, pages: [Page]) -> Image {
  claim result.follows(self, pages)

  Image {
    blocks: range_list(0, @blocks.size)
      .map(at => last_write(pages, pages.size, at) else @blocks[at]),
  }
}

// A repair writes the page that the image has already, so a reset leaves that page either way.
pub proof fn repair_keeps_the_page(image: Image, pages: [Page], address: Size) {
  require address < image.blocks.size
  require every each in pages {
    if each.address() == address { each.block == image.blocks[address] }
  }

  claim image.with_pages(pages).blocks[address] == image.blocks[address]

  prove every end in 0..=pages.size {
    (last_write(pages, end, address) else image.blocks[address]) == image.blocks[address]
  }
}

// Could a boot find this at that address?
pub spec fn may_find(cells: [Cell], address: Int, found: Block) -> Bool {
  0 <= address < cells.size and cells[address].may_read_as(address, found)
}

pub spec fn is_data(address: Int) -> Bool { not staging_flag <= address < journal_end }

// Every page outside the journal is whole and durable, and is the image's.
pub spec fn holds(cells: [Cell], image: Image) -> Bool {
  opaque
  cells.size == image.blocks.size and every at in 0..cells.size {
    if is_data(at) { cells[at].holds(image.blocks[at]) }
  }
}

// The same, of the pages that the commit doesn't write.
pub spec fn holds_the_rest(cells: [Cell], promise: Promise) -> Bool {
  opaque
  cells.size == promise.before.blocks.size and every at in 0..cells.size {
    if is_data(at) and last_write(promise.staged, promise.staged.size, at) is none {
      cells[at].holds(promise.before.blocks[at])
    }
  }
}

pub spec fn is_sound(cell: Cell) -> Bool {
  opaque
  cell.status is :settled and page.mend(cell.block) is some(sound) and sound.block == cell.block
}

pub spec fn lists(manifest: Page, pages: [Page]) -> Bool {
  manifest.address() == layout.manifest
    and manifest.contents().size == 8 * pages.size
    and every slot in 0..pages.size {
      manifest.contents().load_le64(8 * slot) == pages[slot].checksum()
    }
}

pub spec fn is_scratch_sound(cells: [Cell]) -> Bool {
  opaque
  cells.size >= journal_end and every at in layout.manifest..journal_end { is_sound(cells[at]) }
}

// No scratch page is torn, and they hold this commit.
pub spec fn has_staged(cells: [Cell], pages: [Page]) -> Bool {
  opaque
  is_scratch_sound(cells)
    and pages.size <= layout.slot_count
    and (every slot in 0..pages.size { cells[first_slot + slot].block == pages[slot].block })
    and (every each in pages { each.address() < cells.size and is_data(each.address()) })
    and page.mend(cells[layout.manifest].block) is some(manifest)
    and lists(manifest, pages)
}

// Every boot will read this flag as raised.
pub spec fn stays_raised(cells: [Cell], address: layout.Flag) -> Bool {
  cells.size >= journal_end and cells[address].keeps(flag.raised(address))
}

// Every boot will read the applying flag as lowered.
pub spec fn stays_lowered(cells: [Cell]) -> Bool {
  if cells.size < journal_end { return false }

  (cell, lowered) = (cells[applying_flag], flag.lowered(applying_flag))
  cell.holds(lowered)
    or (cell.margin is not :unknown and (cell.status is not :written or cell.block == lowered))
}

// Between commits, the flags may read either way, since the staged commit would change nothing.
pub spec fn is_at_rest(memory: Memory) -> Bool {
  promise = memory.promise
  promise.after == promise.before
    and promise.after.follows(promise.before, promise.staged)
    and holds(memory.cells, promise.before)
    and has_staged(memory.cells, promise.staged)
}

// The scratch area may be torn, but nothing will be taken from it.
pub spec fn is_staging(memory: Memory) -> Bool {
  holds(memory.cells, memory.promise.before)
    and stays_raised(memory.cells, staging_flag)
    and stays_lowered(memory.cells)
}

// The applying flag may read either way, since the commit can be either dropped or finished.
pub spec fn is_staged(memory: Memory) -> Bool {
  promise = memory.promise
  promise.after.follows(promise.before, promise.staged)
    and holds(memory.cells, promise.before)
    and has_staged(memory.cells, promise.staged)
    and stays_raised(memory.cells, staging_flag)
}

// The commit's own pages may be torn, but it will be finished.
pub spec fn is_applying(memory: Memory) -> Bool {
  promise = memory.promise
  promise.after.follows(promise.before, promise.staged)
    and holds_the_rest(memory.cells, promise)
    and has_staged(memory.cells, promise.staged)
    and stays_raised(memory.cells, applying_flag)
}

// This has to be true wherever a reset can come.
pub spec fn is_recoverable(memory: Memory) -> Bool {
  is_at_rest(memory) or is_staging(memory) or is_staged(memory) or is_applying(memory)
}

// Whatever happens from here on, the memory will be left as one of these two images.
pub spec fn Promise.is_either(self, one: Image, other: Image) -> Bool {
  (@before == one or @before == other) and (@after == one or @after == other)
}
