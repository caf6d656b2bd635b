// The probe's memory: a file of pages, and a computer that can be told to reset in mid-write.
import io
import ./hamming { Block }
import ./page { Address }

// The simulated reset. Nothing more reaches the memory after it.
pub type Reset {}

// The file's size isn't that of any memory.
pub data WrongSize {}

pub type Memory { file: io.File, pub readonly page_count: Size, bytes_until_reset: Size? }
  where page_count <= page.max_count

fn file_in(folder: Path) -> Path { "{folder}/memory" }

// Makes the whole memory or none of it, and refuses to replace one.
pub fn create(folder: Path, page_count: Size, block_at: fn(Address) -> Block) {
  require page_count <= page.max_count

  io.make_folders(folder)
  _lock = io.lock("{folder}/")
  path = file_in(folder)
  if io.exists(path) { fail io.error(path, :exists) }
  io.save_with(path, add => for address in 0..page_count { add(page.to_bytes(block_at(address))) })
}

pub fn size_in_bytes(folder: Path) -> Size { io.open(file_in(folder)).size() }

// Waits until no other command has the memory open. With `reset_after`, the computer resets when it
// tries to write more than that many bytes.
pub fn open(folder: Path, reset_after: Size? = none) -> Memory {
  file = io.open_to_write(file_in(folder), create: false)
  file.lock()
  size = file.size()
  if size % page.size != 0 or size / page.size > page.max_count { fail WrongSize {} }
  Memory { file, page_count: size / page.size, bytes_until_reset: reset_after }
}

pub fn Memory.read(self, address: Address) -> Block {
  require address < @page_count

  var bytes = [u8(0); page.size]
  if @file.read_at(address * page.size, edit bytes) < page.size { fail @file.error(:changed) }
  page.from_bytes(bytes)
}

// Until the next `sync`, a power cut may lose or garble any part of this page.
pub fn Memory.write(edit self, address: Address, block: Block) {
  require address < @page_count

  bytes = page.to_bytes(block)
  if @bytes_until_reset is some(left) {
    if left < page.size {
      @bytes_until_reset = 0
      @file.write_at(address * page.size, bytes[..left])
      fail Reset {}
    }

    @bytes_until_reset = left - page.size
  }

  @file.write_at(address * page.size, bytes)
}

pub fn Memory.sync(self) { @file.sync() }
