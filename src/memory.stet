// The probe's memory: a file of pages, and a computer that can be told to reset in mid-write.
import io
import ./hamming { Block }
import ./model { Cell }
import ./page { Address }
import ./promise { Image, Promise }

// The simulated reset. Nothing more reaches the memory after it.
pub type Reset {}

// The file's size isn't that of any memory. A store's boot also fails with this if the memory is
// too small for a log, or isn't the size that the state says.
pub data WrongSize {}

pub type Memory {
  file: io.File,
  pub readonly page_count: Size,
  bytes_until_reset: Size?,

  // For proofs, what each page holds and what the journal has promised. They can't know that of a
  // file that has just been opened, so the journal's claims are about any values that these have.
  pub readonly cells: ProofOnly<List<Cell>>,
  pub promise: ProofOnly<Promise>,
} where page_count <= page.max_count
  claim @cells.size == @page_count

fn file_in(folder: Path) -> Path { "{folder}/memory" }

// Makes the whole memory or none of it, and refuses to replace one.
pub fn create(folder: Path, page_count: Size, block_at: fn(Address) -> Block) {
  require page_count <= page.max_count

  io.make_folders(folder)
  _lock = io.lock("{folder}/")
  path = file_in(folder)
  if io.exists(path) { fail io.error(path, :exists) }
  io.save_with(path, add => for address in 0..page_count { add(page.to_bytes(block_at(address))) })
}

pub fn size_in_bytes(folder: Path) -> Size { io.open(file_in(folder)).size() }

// Waits until no other command has the memory open. With `reset_after`, the computer resets when it
// tries to write more than that many bytes.
pub fn open(folder: Path, reset_after: Size? = none) -> Memory {
  file = io.open_to_write(file_in(folder), create: false)
  file.lock()
  size = file.size()
  if size % page.size != 0 or size / page.size > page.max_count { fail WrongSize {} }
  page_count = size / page.size
  spec unknown = Cell { block: [0; hamming.row_count], status: :torn }
  spec nothing = Image { blocks: [] }
  Memory {
    file,
    page_count,
    bytes_until_reset: reset_after,
    cells: proof_only(range_list(0, page_count).map(_ => unknown)),
    promise: proof_only(Promise { before: nothing, after: nothing, staged: [] }),
  }
}

pub fn Memory.read(self, address: Address) -> Block {
  require address < @page_count

  var bytes = [u8(0); page.size]
  if @file.read_at(address * page.size, edit bytes) < page.size { fail @file.error(:changed) }
  page.from_bytes(bytes)
}

// Until the next `sync`, a power cut may lose or garble any part of this page.
pub fn Memory.write(edit self, address: Address, block: Block) {
  require address < @page_count

  claim @page_count == old @page_count and @promise == old @promise
  claim @cells == (old @cells).with_item_at(
    address,
    (old @cells)[address].after_write(block, if succeeds { :written } else { :torn }),
  )
  claim before io.File.write_at(_, at, bytes) {
    at == address * page.size and bytes.is_prefix_of(page.to_bytes(block))
  }

  claim if succeeds {
    any io.File.write_at(_, _, bytes) returned _ { bytes.size == page.size }
  }

  spec cells = @cells
  @cells = proof_only(cells.with_item_at(address, cells[address].after_write(block, :torn)))
  bytes = page.to_bytes(block)
  if @bytes_until_reset is some(left) {
    if left < page.size {
      @bytes_until_reset = 0
      @file.write_at(address * page.size, bytes[..left])
      fail Reset {}
    }

    @bytes_until_reset = left - page.size
  }

  @file.write_at(address * page.size, bytes)
  @cells = proof_only(cells.with_item_at(address, cells[address].after_write(block, :written)))
}

pub fn Memory.sync(edit self) {
  claim @page_count == old @page_count and @promise == old @promise
  claim every at in 0..@page_count {
    @cells[at]
      == if succeeds { (old @cells)[at].after_sync() } else { (old @cells)[at].after_reset() }
  }

  claim if succeeds { io.File.sync returned _ }

  spec cells = @cells
  @cells = proof_only(cells.map(cell => cell.after_reset()))
  @file.sync()
  @cells = proof_only(cells.map(cell => cell.after_sync()))
}

// Only for proofs. No later sync is trusted to save what came before a boot, and the boot has found
// the applying flag as it's given here.
pub fn Memory.note_boot(edit self, applying: ProofOnly<Block>) {
  claim @page_count == old @page_count and @promise == old @promise
  claim every at in 0..@page_count { @cells[at] == (old @cells)[at].after_boot(at, applying) }

  @cells = proof_only(range_list(0, @page_count).map(at => @cells[at].after_boot(at, applying)))
}
