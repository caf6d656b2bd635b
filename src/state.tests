import codec

test "the largest state fits in a page" {
  var hottest = Schedule.new()
  for region in 0..region_count {
    for _ in 0..2 { hottest.note_errors(region, u32.max_value()) }
  }

  most = 1 << 56
  log_pages = page.max_count - layout.first_log_page
  state = State {
    log_pages,
    log_size: most,
    samples: most,
    released: most,
    first_page: most / chunk_capacity,
    written_pages: most / chunk_capacity,
    schedule: hottest,
    lost_pages: [u32.max_value(); region_count],
    totals: Totals {
      rounds: most,
      corrected_bits: most,
      rebuilt_pages: most,
      recovered_writes: most,
      abandoned_writes: most,
    },
  }

  expect bytes.encode(state).size <= page.capacity - 100
}

// These bytes are from a store that the program wrote before it could release samples.
test "a state from before releases keeps every sample" {
  saved = codec.from_hex(
    "874632cc49ea651696dc97a09e9aaf09582000000000000000000000000000000000000000000000000000000000"
      + "0000000083fa10314317b35820e000000000000000000000000000000000000000000000000000000000000000"
      + "015820000001010101010101010101010101010101010101010101010101010101010118208581087f12af1c62"
      + "2ced8001000000010102"
  ) else panic("it's hex")

  state = bytes.try_decode<State>(saved) else panic("it's a state")
  expect state == State {
    log_pages: 32,
    log_size: 9,
    samples: 2,
    written_pages: 1,
    schedule: state.schedule,
    totals: Totals { rounds: 1, corrected_bits: 1 },
  }
}
