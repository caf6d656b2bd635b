// Test helpers that watch and damage the memory in probe/ on the fake disk.
import io
import random
import ./page { Address }

pub fn image() -> List<u8> { io.read("probe/memory") }

pub fn overwrite(address: Address, bytes: [u8]) {
  file = io.open_to_write("probe/memory")
  file.write_at(address * page.size, bytes)
  file.sync()
}

pub fn flip(address: Address, bit: Int) {
  var bytes = copy image()[address * page.size..][..page.size]
  bytes[bit / 8] ^= u8(1) << (bit % 8)
  overwrite(address, bytes)
}

// Flips one bit in each of the 64 code words of each page, which is all that the codes can bear.
pub fn flip_every_word(from: Address, to: Address, seed: Int) {
  var rng = random.new(seed), bytes = image()
  for address in from..to {
    for word in 0..64 {
      bytes[address * page.size + rng.below(128) * 8 + word / 8] ^= u8(1) << (word % 8)
    }
  }

  overwrite(0, bytes)
}

// Flips one bit of this code word in every page.
pub fn flip_word_everywhere(word: Int, seed: Int) {
  var rng = random.new(seed), bytes = image()
  for start in 0..bytes.size by page.size {
    bytes[start + rng.below(128) * 8 + word / 8] ^= u8(1) << (word % 8)
  }

  overwrite(0, bytes)
}

// Flips two bits of one code word in the payload.
pub fn destroy(address: Address) {
  flip(address, 2 * 64)
  flip(address, 3 * 64)
}

// Returns the address of each write that the command would make, and so where a reset can stop it.
// The memory is left as it was.
pub fn writes_of<E>(command: fn() fails E) -> List<Address> {
  (before, earlier) = (image(), Disk.write_at.calls.size)
  command()
  addresses: List<Address> = Disk.write_at.calls[earlier..].map(call => call.args.at / page.size)
  overwrite(0, before)
  addresses
}

// Where to cut a page's write short: at either end, just within reach of the codes from either end,
// just out of their reach, and in the middle.
pub const cuts = [0, 1, 8, 9, 17, 512, 952, 1015, 1016, 1023]
