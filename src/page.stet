// The page, which is the unit of everything that's kept in memory. It's 128 little-endian rows of 8
// bytes:
//
//   row 0           a CRC-64 of rows 1 to 119
//   row 1           the page's own address in its low half, and the payload's size in its high half
//   rows 2 to 119   the payload, padded with zeros
//   rows 120 to 127 the check bits of 64 interleaved Hamming codes, which cover all of the above
import crc
import ./hamming { Block, data_rows, row_count }

pub const row_size = 8
pub const size = row_count * row_size
const header_rows = 2
pub const capacity = (data_rows - header_rows) * row_size

// Every checksum starts from "mend v1", so that another format's pages never pass for these.
const format_seed: u64 = 0x6d65_6e64_2076_31

pub const max_count = 1 << 32
pub type Address = Int where 0 <= it < max_count

// A page with no damage. What's read from memory is only a Block until `mend` accepts it.
pub type Page { pub readonly block: Block }
  claim hamming.is_encoded(@block)
  claim passes_checks(@block)

fn checksum(rows: [u64]) -> u64 {
  require rows.size <= row_count

  var bytes = [u8(0); size]
  for at, row in rows { bytes.store_le64(at * row_size, row) }
  crc.crc64(format_seed, bytes[..rows.size * row_size])
}

fn payload_size(block: Block) -> Int { Int(block[1] >> 32) }

fn passes_checks(block: Block) -> Bool {
  block[0] == checksum(block[1..data_rows]) and payload_size(block) <= capacity
}

pub fn Page.new(address: Address, payload: [u8]) -> Page {
  require payload.size <= capacity

  claim result.address() == address
  claim result.contents() == payload

  var bytes = [u8(0); size]
  bytes[header_rows * row_size..][..payload.size].copy_from(payload)
  var block = from_bytes(bytes)
  block[1] = u64(address) | (u64(payload.size) << 32)
  block[0] = checksum(block[1..data_rows])
  encoded = hamming.encode(block)
  prove encoded[1..data_rows] == block[1..data_rows]
  proof same_rows_have_same_bytes(from_bytes(bytes), encoded, header_rows, data_rows)
  Page { block: encoded }
}

pub fn Page.blank(address: Address) -> Page { Page.new(address, []) }

// Returns the page that this was before its bits flipped, or none if it's beyond repair.
pub fn mend(received: Block) -> Page? {
  claim never panics

  // One flipped bit per code word is always corrected.
  claim every sent: Page {
    if hamming.has_one_flip_per_word_at_most(sent.block, received) { result == sent }
  }

  block = hamming.correct(received)
  if passes_checks(block) { Page { block } } else { none }
}

// Where the page belongs, which isn't where it's found if it's a copy in the journal.
pub fn Page.address(self) -> Address { Int(@block[1] & 0xffff_ffff) }

pub fn Page.checksum(self) -> u64 { @block[0] }

pub spec fn Page.contents(self) -> [u8] {
  to_bytes(@block)[header_rows * row_size..][..payload_size(@block)]
}

pub fn Page.payload(self) -> List<u8> {
  claim result == @contents()

  copy to_bytes(@block)[header_rows * row_size..][..payload_size(@block)]
}

pub fn to_bytes(block: Block) -> [u8; size] {
  claim every row in 0..row_count { result.load_le64(row * row_size) == block[row] }

  var bytes = [u8(0); size]
  for row in 0..row_count { bytes.store_le64(row * row_size, block[row]) }
  bytes
}

// What's written to the file is what's read from it.
pub proof fn block_reads_back(block: Block) { claim from_bytes(to_bytes(block)) == block }

proof fn same_rows_have_same_bytes(a: Block, b: Block, from: Size, to: Size) {
  require to <= row_count, every row in from..to { a[row] == b[row] }
  claim every at in from * row_size..to * row_size { to_bytes(a)[at] == to_bytes(b)[at] } by {
    loads_same(to_bytes(a), at / row_size * row_size, to_bytes(b), at / row_size * row_size)
  }
}

pub proof fn bytes_tell_blocks_apart(a: Block, b: Block) {
  claim if to_bytes(a) == to_bytes(b) { a == b }
}

pub fn from_bytes(bytes: [u8]) -> Block {
  require bytes.size == size

  claim to_bytes(result) == bytes

  var block = [u64(0); row_count]
  for row in 0..row_count { block[row] = bytes.load_le64(row * row_size) }
  block
}
