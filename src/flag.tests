import random

const flags: [Flag; 2] = [staging_flag, applying_flag]

test "a whole flag reads as it was written" {
  address = each(flags)
  expect read(address, lowered(address)) == :lowered(0)
  expect read(address, raised(address)) == :raised(0)
}

test "one flip in every word changes no reading, and is counted" (seed: Int) {
  var rng = random.new(seed)
  address = flags[rng.below(2)]
  var down = lowered(address), up = raised(address)
  for word in 0..64 {
    row = rng.below(hamming.row_count)
    down[row] ^= u64(1) << word
    up[row] ^= u64(1) << word
  }

  expect read(address, down) == :lowered(64) and read(address, up) == :raised(64)
}

test "no single flip looks like a write that was cut short" {
  address = each(flags)
  is_after_reset = each(false, true)
  for bit in 0..8 * page.size {
    var down = lowered(address), up = raised(address)
    down[bit / 64] ^= u64(1) << (bit % 64)
    up[bit / 64] ^= u64(1) << (bit % 64)
    expect read(address, down, is_after_reset) == :lowered(1)
    expect read(address, up, is_after_reset) == :raised(1)
  }
}

test "a burst of 64 flips in a lowered flag is radiation, even if it turns whole bytes" {
  address = each(flags)
  for first in 0..page.size - 8 {
    var bytes = page.to_bytes(lowered(address))
    for at in first..first + 8 { bytes[at] ^= 0xff }
    expect read(address, page.from_bytes(bytes)) == :lowered(64)
  }
}

test "a write that was cut short at any byte isn't blamed on radiation" {
  address = each(flags)
  (down, up) = (page.to_bytes(lowered(address)), page.to_bytes(raised(address)))
  (head, tail) = each((down, up), (up, down))
  for cut in 1..page.size {
    found = page.from_bytes(concat([head[..cut], tail[cut..]]))
    expect read(address, found) is :barely_lowered | :torn
  }
}

test "garbage and erased memory count as raised" (seed: Int) {
  for bytes in [random.new(seed).bytes(page.size), List.filled(page.size, u8(0))] {
    expect read(applying_flag, page.from_bytes(bytes)).is_raised()
  }
}

test "a shower that hits some word twice is still radiation, and is counted" (seed: Int) {
  var rng = random.new(seed)
  address = flags[rng.below(2)]
  var down = lowered(address)
  for _ in 0..2 + rng.below(100) {
    down[rng.below(hamming.row_count)] ^= u64(1) << rng.below(64)
  }

  expect read(address, down) == :lowered(hamming.distance(down, lowered(address)))
}
