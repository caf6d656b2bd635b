part of hamming

proof fn check_rows_have_one_check(row: Row, check: Check) {
  require row >= data_rows
  claim coverage(signatures[row], check)
    == if row == data_rows + check { u64.max_value() } else { 0 }
}

proof fn signatures_differ(a: Row, b: Row) {
  claim signatures[a] != 0
  claim if a != b { signatures[a] != signatures[b] }
}

// Parity is linear: each row adds its own difference to the difference of two blocks' parities.
proof fn add_row(sum_a: u64, sum_b: u64, a: u64, b: u64, covered: u64, moved: u64) {
  require sum_b == sum_a ^ moved
  claim if a == b or covered == 0 { sum_b ^ (b & covered) == (sum_a ^ (a & covered)) ^ moved }
  claim if moved == 0 and covered == u64.max_value() {
    sum_b ^ (b & covered) == (sum_a ^ (a & covered)) ^ (a ^ b)
  }
}

// The same, looking at only some of the words.
proof fn add_row_among(words: u64, sum_a: u64, sum_b: u64, a: u64, b: u64, covered: u64) {
  claim if (words & (a ^ b)) == 0 {
    (words & ((sum_a ^ (a & covered)) ^ (sum_b ^ (b & covered)))) == (words & (sum_a ^ sum_b))
  }

  claim if (words & (sum_a ^ sum_b)) == 0 {
    (words & ((sum_a ^ (a & covered)) ^ (sum_b ^ (b & covered)))) == (words & (a ^ b) & covered)
  }
}

proof fn check_row_moves_its_own_parity(before: Block, after: Block, check: Check, end: Int) {
  require 0 <= end <= row_count
  require every row in 0..data_rows { after[row] == before[row] }
  claim parity(after, check, end)
    == parity(before, check, end)
      ^ (if end > data_rows + check {
        before[data_rows + check] ^ after[data_rows + check]
      } else {
        0
      })

  if end == 0 { return }
  spec last = end - 1
  spec own = data_rows + check
  check_row_moves_its_own_parity(before, after, check, last)
  if last >= data_rows { check_rows_have_one_check(last, check) }
  add_row(
    parity(before, check, last),
    parity(after, check, last),
    before[last],
    after[last],
    coverage(signatures[last], check),
    if last > own { before[own] ^ after[own] } else { 0 },
  )
}

// Among words that have no flip outside `row`, a check fails just where it covers a flip in `row`.
proof fn parity_sees_only_row(
  sent: Block,
  received: Block,
  words: u64,
  row: Row,
  check: Check,
  end: Int,
) {
  require 0 <= end <= row_count
  require every other in 0..row_count {
    if other != row { (words & (sent[other] ^ received[other])) == 0 }
  }

  claim (words & (parity(sent, check, end) ^ parity(received, check, end)))
    == if row < end {
      words & (sent[row] ^ received[row]) & coverage(signatures[row], check)
    } else {
      0
    }

  if end == 0 { return }
  spec last = end - 1
  parity_sees_only_row(sent, received, words, row, check, last)
  add_row_among(
    words,
    parity(sent, check, last),
    parity(received, check, last),
    sent[last],
    received[last],
    coverage(signatures[last], check),
  )
}

// The words that fail exactly the checks in this signature, among the checks before `end`.
spec fn agreement(syndrome: Syndrome, signature: u8, end: Int) -> u64 {
  if not 0 < end <= check_count { return u64.max_value() }
  agreement(syndrome, signature, end - 1) & ~(syndrome[end - 1] ^ coverage(signature, end - 1))
}

spec fn fails_as(syndrome: Syndrome, words: u64, signature: u8) -> Bool {
  every check in 0..check_count {
    (words & syndrome[check]) == (words & coverage(signature, check))
  }
}

proof fn agreement_step(words: u64, so_far: u64, failing: u64, own: u64, asked: u64) {
  require (words & failing) == (words & own)
  require own == 0 or own == u64.max_value(), asked == 0 or asked == u64.max_value()
  claim (words & (so_far & ~(failing ^ asked))) == if own == asked { words & so_far } else { 0 }
}

proof fn agreement_narrows(syndrome: Syndrome, words: u64, own: u8, asked: u8, end: Int) {
  require 0 <= end <= check_count, fails_as(syndrome, words, own)
  claim (words & agreement(syndrome, asked, end))
    == if every check in 0..end { coverage(own, check) == coverage(asked, check) } {
      words
    } else {
      0
    }

  if end == 0 { return }
  agreement_narrows(syndrome, words, own, asked, end - 1)
  agreement_step(
    words,
    agreement(syndrome, asked, end - 1),
    syndrome[end - 1],
    coverage(own, end - 1),
    coverage(asked, end - 1),
  )
}

proof fn words_match_only_their_signature(syndrome: Syndrome, words: u64, own: u8, asked: u8) {
  require fails_as(syndrome, words, own)
  claim (words & words_matching(syndrome, asked)) == if asked == own { words } else { 0 }

  agreement_narrows(syndrome, words, own, asked, check_count)
  prove if every check in 0..8 { coverage(own, check) == coverage(asked, check) } {
    own == asked
  } by bits
}

spec fn is_syndrome_of(syndrome: Syndrome, block: Block) -> Bool {
  every check in 0..check_count { syndrome[check] == parity(block, check, row_count) }
}

proof fn flips_point_to_their_row(
  sent: Block,
  received: Block,
  syndrome: Syndrome,
  row: Row,
  asked: Row,
) {
  require is_encoded(sent),
    has_one_flip_per_word_at_most(sent, received),
    is_syndrome_of(syndrome, received)
  claim ((sent[row] ^ received[row]) & words_matching(syndrome, signatures[asked]))
    == if asked == row { sent[row] ^ received[row] } else { 0 }

  spec flips = sent[row] ^ received[row]
  prove every check in 0..check_count {
    (flips & syndrome[check]) == (flips & coverage(signatures[row], check))
  } by {
    parity_sees_only_row(sent, received, flips, row, check, row_count)
  }

  words_match_only_their_signature(syndrome, flips, signatures[row], signatures[asked])
  signatures_differ(row, asked)
}

proof fn leftover_is_apart(words: u64, removed: u64, other: u64) {
  claim if other == removed or (other & words) == 0 { ((words & ~removed) & other) == 0 }
}

proof fn row_is_corrected(sent: Block, received: Block, syndrome: Syndrome, row: Row) {
  require is_encoded(sent),
    has_one_flip_per_word_at_most(sent, received),
    is_syndrome_of(syndrome, received)
  claim received[row] ^ words_matching(syndrome, signatures[row]) == sent[row]

  flips_point_to_their_row(sent, received, syndrome, row, row)

  // A word that was blamed wrongly would have no flip in any row, and so would pass every check.
  spec blamed = words_matching(syndrome, signatures[row]) & ~(sent[row] ^ received[row])
  prove every other in 0..row_count { (blamed & (sent[other] ^ received[other])) == 0 } by {
    flips_point_to_their_row(sent, received, syndrome, other, row)
    leftover_is_apart(
      words_matching(syndrome, signatures[row]),
      sent[row] ^ received[row],
      sent[other] ^ received[other],
    )
  }

  prove every check in 0..check_count {
    (blamed & syndrome[check]) == (blamed & coverage(0, check))
  } by {
    parity_sees_only_row(sent, received, blamed, row, check, row_count)
  }

  words_match_only_their_signature(syndrome, blamed, 0, signatures[row])
}

proof fn syndrome_locates_flips(sent: Block, received: Block, syndrome: Syndrome) {
  require is_encoded(sent),
    has_one_flip_per_word_at_most(sent, received),
    is_syndrome_of(syndrome, received)
  claim every row in 0..row_count {
    received[row] ^ words_matching(syndrome, signatures[row]) == sent[row]
  } by {
    // Each row is corrected on its own, whatever has happened to the others.
    row_is_corrected(sent, received, syndrome, row)
  }

  claim if is_encoded(received) { received == sent } by {
    prove every row in 0..row_count { received[row] == sent[row] } by {
      words_match_only_their_signature(syndrome, u64.max_value(), 0, signatures[row])
      signatures_differ(row, row)
      row_is_corrected(sent, received, syndrome, row)
    }
  }
}

proof fn only_equal_rows_are_no_bits_apart(a: Block, b: Block, end: Int) {
  require 0 <= end <= row_count
  claim (bits_apart(a, b, end) == 0) == every row in 0..end { a[row] == b[row] }

  if end == 0 { return }
  only_equal_rows_are_no_bits_apart(a, b, end - 1)
  prove ((a[end - 1] ^ b[end - 1]).count_ones() == 0) == (a[end - 1] == b[end - 1]) by bits
}

proof fn rows_obey_triangle_inequality(found: Block, a: Block, b: Block, end: Int) {
  require 0 <= end <= row_count
  claim bits_apart(a, b, end) <= bits_apart(found, a, end) + bits_apart(found, b, end)

  if end == 0 { return }
  rows_obey_triangle_inequality(found, a, b, end - 1)
}

proof fn opposite_rows_add_up(a: Block, b: Block, from: Row, to: Row, end: Int) {
  require 0 <= end <= row_count, every row in from..to { a[row] == ~b[row] }
  claim bits_apart(a, b, end) >= 64 * (min(to, end) - from)

  if end == 0 { return }
  opposite_rows_add_up(a, b, from, to, end - 1)
  prove if a[end - 1] == ~b[end - 1] { (a[end - 1] ^ b[end - 1]).count_ones() == 64 } by bits
}

// A mask of the words that have a flip in a row before `end`.
spec fn struck_words(sent: Block, received: Block, end: Int) -> u64 {
  if not 0 < end <= row_count { return 0 }
  struck_words(sent, received, end - 1) | (sent[end - 1] ^ received[end - 1])
}

proof fn add_struck_words(struck: u64, sent: u64, received: u64) {
  claim if (struck & (sent ^ received)) == 0 {
    (struck | (sent ^ received)).count_ones()
      == struck.count_ones() + (received ^ sent).count_ones()
  }
}

proof fn later_rows_strike_other_words(sent: Block, received: Block, end: Int, later: Row) {
  require 0 <= end <= later, has_one_flip_per_word_at_most(sent, received)
  claim (struck_words(sent, received, end) & (sent[later] ^ received[later])) == 0

  if end == 0 { return }
  spec last = end - 1
  later_rows_strike_other_words(sent, received, last, later)
}

proof fn lone_flips_each_strike_a_word(sent: Block, received: Block, end: Int) {
  require 0 <= end <= row_count, has_one_flip_per_word_at_most(sent, received)
  claim bits_apart(received, sent, end) == struck_words(sent, received, end).count_ones()

  if end == 0 { return }
  spec last = end - 1
  lone_flips_each_strike_a_word(sent, received, last)
  later_rows_strike_other_words(sent, received, last, last)
  add_struck_words(struck_words(sent, received, last), sent[last], received[last])
}
