import random

fn random_block(seed: Int) -> Block {
  var rng = random.new(seed), block = [u64(0); row_count]
  for edit row in block { row = rng.next() }
  block
}

fn flip(edit block: Block, bit: Int) { block[bit / 64] ^= u64(1) << (bit % 64) }

test "encoding keeps the data, and a whole block needs no correction" (seed: Int) {
  block = random_block(seed)
  sent = encode(block)
  expect sent[..data_rows] == block[..data_rows]
  expect correct(sent) == sent
}

test "one flip in every word at once is corrected" (seed: Int) {
  sent = encode(random_block(seed))
  var rng = random.stream(seed, 1), received = copy sent
  for word in 0..64 { flip(edit received, rng.below(row_count) * 64 + word) }
  expect distance(received, sent) == 64
  expect correct(received) == sent
}

test "a burst of 64 neighboring bits is corrected, whichever row it starts in" {
  sent = encode(random_block(1))
  for start in 0..=(row_count - 1) * 64 by 37 {
    var received = copy sent
    for bit in start..start + 64 { flip(edit received, bit) }
    expect correct(received) == sent
  }
}

test "two flips in a word don't lead to a third" (seed: Int, first: Row, second: Row) {
  if first == second { return }
  var received = encode(random_block(seed))
  flip(edit received, first * 64)
  flip(edit received, second * 64)
  expect correct(received)[..data_rows] == received[..data_rows]
}
