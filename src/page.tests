import random

fn random_page(seed: Int) -> Page { Page.new(7, random.new(seed).bytes(capacity)) }

fn flip(edit block: Block, bit: Int) { block[bit / 64] ^= u64(1) << (bit % 64) }

test "a page reads back from its bytes" (address: Address, payload: List<u8>) {
  fitting = payload.first_items(capacity)
  page = mend(from_bytes(to_bytes(Page.new(address, fitting).block))) else panic("it's whole")
  expect page.address() == address and page.payload() == fitting
}

test "the largest address and payload read back" {
  payload = List.filled(capacity, u8(0xff))
  page = Page.new(max_count - 1, payload)
  expect page.address() == max_count - 1 and page.payload() == payload
}

test "a flip in any row is corrected, even in the header, the checksum or the check bits" {
  page = random_page(1)
  for row in 0..row_count {
    var received = copy page.block
    flip(edit received, row * 64 + row % 64)
    expect mend(received) == page
  }
}

test "many flips in one word never give a wrong page" (seed: Int, rows: List<u8>) {
  page = random_page(seed)
  var received = copy page.block
  for row in rows { flip(edit received, Int(row) % row_count * 64) }
  expect mend(received) is none or mend(received) == page
}

test "the checksum catches three flips that the Hamming code takes for one" {
  var received = random_page(1).block
  for row in [2, 3, 4] { flip(edit received, row * 64) }
  expect hamming.distance(hamming.correct(received), received) == 1
  expect mend(received) is none
}

test "a torn write gives the old page, the new one or none" {
  (before, after) = (random_page(1), random_page(2))
  for cut in 0..=size by 3 {
    torn = from_bytes(concat([to_bytes(after.block)[..cut], to_bytes(before.block)[cut..]]))
    if mend(torn) is some(page) { expect page == before or page == after }
  }
}

test "erased memory isn't a page" {
  expect mend([each(u64(0), u64.max_value()); row_count]) is none
}
