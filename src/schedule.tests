fn Schedule.run_round(edit self) -> Visits {
  visits = @plan()
  @finish_round(visits)
  visits
}

fn visited(visits: Visits) -> List<Int> {
  List.filled_by(region_count, region => region).filter(region => visits[region])
}

// Counts each region's visits, with the given errors found in every round.
fn visit_counts(rounds: Int, errors: [(Region, u32)]) -> [Int; region_count] {
  var schedule = Schedule.new(), counts = [0; region_count]
  for _ in 0..rounds {
    for (region, count) in errors { schedule.note_errors(region, count) }
    for region in visited(schedule.run_round()) { counts[region] += 1 }
  }

  counts
}

test "with no errors, the patrol just sweeps" {
  var schedule = Schedule.new()
  for round in 0..40 {
    expect visited(schedule.run_round()) == [2 * round % 32, 2 * round % 32 + 1]
  }
}

test "more errors bring a visit sooner" {
  var schedule = Schedule.new()
  for (region, errors) in [(10, 1), (20, 3), (30, 2)] { schedule.note_errors(region, u32(errors)) }
  expect visited(schedule.run_round()) == [0, 1, 20, 30]
}

test "newer errors bring a visit sooner" {
  var schedule = Schedule.new()
  for region in [20, 21] { schedule.note_errors(region, 1) }
  _ = schedule.run_round()
  schedule.note_errors(30, 1)
  schedule.note_errors(31, 1)
  expect visited(schedule.run_round()) == [2, 3, 30, 31]
}

test "troublesome regions share the extra visits, and the worse get more" {
  counts = visit_counts(160, [(5, 8), (12, 4), (19, 2), (26, 1)])
  expect counts[5] > counts[12] > counts[19] > counts[26] > counts[0]
  expect counts[0] == 10
}

test "a region cools down once its errors stop" {
  var schedule = Schedule.new()
  schedule.note_errors(9, 1)
  for _ in 0..32 { _ = schedule.run_round() }
  expect visited(schedule.run_round()) == [0, 1]
}

test "whatever the errors, a round visits at most 4 regions, and 16 rounds visit all" (
  errors: List<(Region, u32)>,
) {
  var schedule = Schedule.new(), last_visit = [-1; region_count]
  for round in 0..48 {
    for at, (region, count) in errors {
      if (at + round) % 3 == 0 { schedule.note_errors(region, count) }
    }

    regions = visited(schedule.run_round())
    for region in regions { last_visit[region] = round }
    expect regions.size <= 4 and last_visit.all(last => round - last < 16)
  }
}
