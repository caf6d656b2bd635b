// 64 interleaved extended Hamming codes, each with 120 data bits and 8 check bits.
//
// A block is 128 rows of 64 bits. Code word k is bit k of every row, so neighboring bits belong to
// different words, and one XOR of two rows works on all 64 words at once.
part proofs/hamming

pub const data_rows = 120
const check_count = 8
pub const row_count = data_rows + check_count

// The data rows come first, and then a row for each check.
pub type Block = [u64; row_count]
type Row = Int where 0 <= it < row_count
type Check = Int where 0 <= it < check_count

// A row's signature says which checks cover it, and so which ones fail when one of its bits flips.
// These are the bytes with an odd number of ones. Two flips in a word fail an even number of
// checks, and so are never mistaken for one flip.
const signatures: [u8; row_count] = make_signatures()

fn make_signatures() -> [u8; row_count] {
  var all = [u8(0); row_count], row = 0
  for byte in 0..256 {
    if u8(byte).count_ones() is 3 | 5 | 7 {
      all[row] = u8(byte)
      row += 1
    }
  }

  for check in 0..check_count { all[data_rows + check] = u8(1) << check }
  all
}

// Returns all ones if the check covers a row with this signature, and otherwise zero.
inline fn coverage(signature: u8, check: Check) -> u64 {
  if ((signature >> check) & 1) == 1 { u64.max_value() } else { 0 }
}

// The XOR of the rows before `end` that this check covers.
spec fn parity(block: Block, check: Check, end: Int) -> u64 {
  if not 0 < end <= row_count { return 0 }
  parity(block, check, end - 1) ^ (block[end - 1] & coverage(signatures[end - 1], check))
}

// Every word passes every check.
pub spec fn is_encoded(block: Block) -> Bool {
  every check in 0..check_count { parity(block, check, row_count) == 0 }
}

// No two rows have a flipped bit in the same word.
pub spec fn has_one_flip_per_word_at_most(sent: Block, received: Block) -> Bool {
  every a in 0..row_count {
    every b in 0..row_count {
      if a != b { ((sent[a] ^ received[a]) & (sent[b] ^ received[b])) == 0 }
    }
  }
}

// Does some code word differ in more than one bit?
pub fn has_double_flip(sent: Block, received: Block) -> Bool {
  claim never panics
  claim result == not has_one_flip_per_word_at_most(sent, received)

  var struck = u64(0)
  for row in 0..row_count {
    invariant struck == struck_words(sent, received, row)
    invariant every a in 0..row { ((sent[a] ^ received[a]) & ~struck) == 0 }
    invariant every a in 0..row {
      every b in 0..row {
        if a != b { ((sent[a] ^ received[a]) & (sent[b] ^ received[b])) == 0 }
      }
    }

    proof if has_one_flip_per_word_at_most(sent, received) {
      later_rows_strike_other_words(sent, received, row, row)
    }

    flips = sent[row] ^ received[row]
    if (struck & flips) != 0 { return true }
    struck |= flips
  }

  false
}

// For each check, a mask of the words that fail it.
type Syndrome = [u64; check_count]

fn syndrome_of(block: Block) -> Syndrome {
  claim every check in 0..check_count { result[check] == parity(block, check, row_count) }

  var syndrome = [u64(0); check_count]
  for check in 0..check_count {
    var sum = u64(0)
    for row in 0..row_count {
      invariant sum == parity(block, check, row)

      sum ^= block[row] & coverage(signatures[row], check)
    }

    syndrome[check] = sum
  }

  syndrome
}

// Returns a mask of the words that fail exactly the checks in this signature.
fn words_matching(syndrome: Syndrome, signature: u8) -> u64 {
  claim result == agreement(syndrome, signature, check_count)

  var words = u64.max_value()
  for check in 0..check_count { words &= ~(syndrome[check] ^ coverage(signature, check)) }

  words
}

// Returns the block with its check rows worked out from its data rows.
pub fn encode(block: Block) -> Block {
  claim is_encoded(result)
  claim every row in 0..data_rows { result[row] == block[row] }
  claim if is_encoded(block) { result == block }

  syndrome = syndrome_of(block)
  var encoded = block
  for check in 0..check_count { encoded[data_rows + check] ^= syndrome[check] }
  prove is_encoded(encoded) by {
    prove every check in 0..check_count { parity(encoded, check, row_count) == 0 } by {
      check_row_moves_its_own_parity(block, encoded, check, row_count)
    }
  }

  encoded
}

// Returns the block with every lone flip undone, and check rows that fit its data. A word with more
// flips may come out wrong, so the caller needs a checksum too.
pub fn correct(received: Block) -> Block {
  claim is_encoded(result)
  claim every sent: Block {
    if is_encoded(sent) and has_one_flip_per_word_at_most(sent, received) { result == sent }
  } by {
    if is_encoded(sent) and has_one_flip_per_word_at_most(sent, received) {
      syndrome_locates_flips(sent, received, syndrome_of(received))
    }
  }

  syndrome = syndrome_of(received)
  if syndrome.all(words => words == 0) { return received }

  var corrected = received
  for row in 0..row_count {
    invariant every at in 0..row_count {
      corrected[at]
        == if at < row {
          received[at] ^ words_matching(syndrome, signatures[at])
        } else {
          received[at]
        }
    }

    corrected[row] ^= words_matching(syndrome, signatures[row])
  }

  encode(corrected)
}

// The number of bits in which the rows before `end` differ.
spec fn bits_apart(a: Block, b: Block, end: Int) -> Int {
  claim 0 <= result <= 64 * max(end, 0)

  if not 0 < end <= row_count { return 0 }
  bits_apart(a, b, end - 1) + (a[end - 1] ^ b[end - 1]).count_ones()
}

// Returns the number of bits in which two blocks differ.
pub fn distance(a: Block, b: Block) -> Size {
  claim never panics
  claim result == bits_apart(a, b, row_count)
  claim (result == 0) == (a == b) by { only_equal_rows_are_no_bits_apart(a, b, row_count) }
  claim if has_one_flip_per_word_at_most(b, a) { result <= 64 } by {
    if has_one_flip_per_word_at_most(b, a) { lone_flips_each_strike_a_word(b, a, row_count) }
  }

  var bits = 0
  for row in 0..row_count { bits += (a[row] ^ b[row]).count_ones() }

  bits
}

// No block is near to both of two blocks that are far apart.
pub proof fn triangle_inequality(found: Block, a: Block, b: Block) {
  claim distance(a, b) <= distance(found, a) + distance(found, b)

  rows_obey_triangle_inequality(found, a, b, row_count)
}

pub proof fn opposite_rows_are_far_apart(a: Block, b: Block, from: Row, to: Row) {
  require every row in from..to { a[row] == ~b[row] }
  claim distance(a, b) >= 64 * (to - from)

  opposite_rows_add_up(a, b, from, to, row_count)
}
