import random
import ./layout

const flags: [Address; 2] = [layout.staging_flag, layout.applying_flag]

test "a whole flag reads as it was written" {
  address = each(flags)
  expect read(address, lowered(address)) == :lowered(0)
  expect read(address, raised(address)) == :raised(0)
}

test "one flip in every word changes no reading, and is counted" (seed: Int) {
  var rng = random.new(seed)
  address = flags[rng.below(2)]
  var down = lowered(address), up = raised(address)
  for word in 0..64 {
    row = rng.below(hamming.row_count)
    down[row] ^= u64(1) << word
    up[row] ^= u64(1) << word
  }

  expect read(address, down) == :lowered(64) and read(address, up) == :raised(64)
}

// A write that was cut short changes the first or the last row, so only those could be mistaken.
test "no single flip looks like a write that was cut short" {
  address = each(flags)
  row = each(0, hamming.row_count - 1)
  for word in 0..64 {
    var down = lowered(address), up = raised(address)
    down[row] ^= u64(1) << word
    up[row] ^= u64(1) << word
    expect read(address, down) == :lowered(1) and read(address, up) == :raised(1)
  }
}

test "a write that was cut short at any byte isn't blamed on radiation" {
  address = each(flags)
  (down, up) = (page.to_bytes(lowered(address)), page.to_bytes(raised(address)))
  (head, tail) = each((down, up), (up, down))
  for cut in 1..page.size {
    found = page.from_bytes(concat([head[..cut], tail[cut..]]))
    expect read(address, found) is :barely_lowered | :torn
  }
}

test "garbage and erased memory count as raised" (seed: Int) {
  for bytes in [random.new(seed).bytes(page.size), List.filled(page.size, u8(0))] {
    expect read(layout.applying_flag, page.from_bytes(bytes)).is_raised()
  }
}
