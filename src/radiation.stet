// Simulated radiation. It acts on the memory directly, with no recovery or repair, so it can strike
// between a reset and the next boot.
import random
import ./memory { Memory }
import ./page { Address }

pub const bits_per_page = 8 * page.size

// Bit n is bit n % 8 of the page's byte n / 8, and belongs to code word n % 64.
pub type Bit = Int where 0 <= it < bits_per_page

pub data NoSuchPage { address: Address, page_count: Size }

pub fn flip(edit memory: Memory, address: Address, bits: [Bit]) {
  check_exists(memory, address)
  for bit in bits { strike(edit memory, address, bit) }
  memory.sync()
}

// Flips bits at random in the pages from `first` to `last`. Each is drawn on its own, so two may
// share a code word, or even undo each other.
pub fn shower(edit memory: Memory, first: Address, last: Address?, flips: Size, seed: Int) {
  require (last else first) >= first

  check_exists(memory, last else first)
  end = last else memory.page_count - 1
  var rng = random.new(seed)
  for _ in 0..flips {
    strike(edit memory, rng.between(first, end), rng.below(bits_per_page))
  }

  memory.sync()
}

fn check_exists(memory: Memory, address: Address) {
  if address >= memory.page_count { fail NoSuchPage { address, page_count: memory.page_count } }
}

fn strike(edit memory: Memory, address: Address, bit: Bit) {
  var block = memory.read(address)
  block[bit / 64] ^= u64(1) << (bit % 64)
  memory.write(address, block)
}
