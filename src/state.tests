test "the largest state fits in a page" {
  var hottest = Schedule.new()
  for region in 0..region_count {
    for _ in 0..2 { hottest.note_errors(region, u32.max_value()) }
  }

  most = 1 << 56
  log_pages = page.max_count - layout.first_log_page
  state = State {
    log_pages,
    log_size: log_pages * chunk_capacity,
    samples: most,
    written_pages: log_pages,
    schedule: hottest,
    lost_pages: [u32.max_value(); region_count],
    totals: Totals {
      rounds: most,
      corrected_bits: most,
      rebuilt_pages: most,
      recovered_writes: most,
      abandoned_writes: most,
    },
  }

  expect bytes.encode(state).size <= page.capacity - 100
}
