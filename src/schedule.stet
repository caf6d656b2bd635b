// Decides which regions of the log each round of the patrol visits.
//
// A sweep takes the regions in a fixed order that errors can't change, and so bounds every wait.
// Each round also makes extra visits, to the regions where errors have been found lately.
import bytes { Bytes }

pub const region_count = 32
const swept_per_round = 2
const extra_visits = 2
pub const sweep_rounds = region_count / swept_per_round

// Heat loses an eighth in each round, so one error draws extra visits for about 30 rounds.
const heat_per_error = 256
const max_heat = 1 << 40

pub type Region = Int where 0 <= it < region_count
type Heat = Int where 0 <= it <= max_heat
type Rounds = Int where 0 <= it < sweep_rounds

// For each region, whether the round visits it.
pub type Visits = [Bool; region_count]

pub type Schedule {
  turn: Rounds = 0,  // how far the sweep has come
  pub readonly heat: [Heat; region_count] = [0; region_count],
  pub readonly missed: [Rounds; region_count] = [0; region_count],  // rounds since the last visit
}
  // The sweep reaches each region before it has missed 16 rounds in a row.
  claim every region in 0..region_count { @missed[region] + rounds_until_swept(@turn, region) < 16 }

pub Schedule is Bytes

pub fn Schedule.new() -> Schedule { Schedule {} }

fn rounds_until_swept(turn: Rounds, region: Region) -> Int {
  own_turn = region / swept_per_round
  if own_turn >= turn { own_turn - turn } else { own_turn - turn + sweep_rounds }
}

// Growing with the wait lets warm regions share the extra visits, instead of the two hottest
// taking them all.
fn Schedule.urgency(self, region: Region) -> Int { @heat[region] * (@missed[region] + 1) }

// Returns the regions that the next round has to visit.
pub fn Schedule.plan(self) -> Visits {
  claim never panics
  claim every region in 0..region_count {
    if rounds_until_swept(@turn, region) == 0 { result[region] }
  }

  // No region gets an extra visit ahead of a hotter one that has waited as long.
  claim every hot in 0..region_count {
    every cool in 0..region_count {
      if @is_extra(result, cool) and @heat[hot] > @heat[cool] and @missed[hot] >= @missed[cool] {
        result[hot]
      }
    }
  }

  // A region with any heat only waits when two others with heat get extra visits.
  claim every region in 0..region_count {
    if @heat[region] > 0 and not result[region] {
      any a in 0..region_count {
        any b in 0..region_count { a != b and @is_extra(result, a) and @is_extra(result, b) }
      }
    }
  }

  claim every region in 0..region_count {
    if @is_extra(result, region) { @heat[region] > 0 }
  }

  var visits = [false; region_count]
  for region in 0..region_count { visits[region] = rounds_until_swept(@turn, region) == 0 }
  for _ in 0..extra_visits {
    if @most_urgent(visits) is some(region) { visits[region] = true }
  }

  visits
}

spec fn Schedule.is_extra(self, visits: Visits, region: Region) -> Bool {
  visits[region] and rounds_until_swept(@turn, region) != 0
}

// Among the regions that have heat and aren't being visited yet.
fn Schedule.most_urgent(self, visits: Visits) -> Region? {
  claim if result is some(best) { not visits[best] and @heat[best] > 0 }
  claim every region in 0..region_count {
    if not visits[region] and @heat[region] > 0 {
      result is some(best) and @urgency(best) >= @urgency(region)
    }
  }

  var best: Region? = none
  for region in 0..region_count {
    if visits[region] or @heat[region] == 0 { continue }
    if best is some(rival) and @urgency(rival) >= @urgency(region) { continue }
    best = region
  }

  best
}

// Moves on by one round. Call it only once the visits have been made, so that a reset in the middle
// of a round can't skip a region.
pub fn Schedule.finish_round(edit self, visits: Visits) {
  require every region in 0..region_count {
    if rounds_until_swept(@turn, region) == 0 { visits[region] }
  }

  claim never panics
  claim every region in 0..region_count {
    @missed[region] == if visits[region] { 0 } else { old @missed[region] + 1 }
  }

  // Old errors count for less with each round, and in the end for nothing.
  claim every region in 0..region_count { @heat[region] == old @heat[region] * 7 / 8 }

  var heat = @heat, missed = @missed
  for region in 0..region_count {
    heat[region] = @heat[region] * 7 / 8
    missed[region] = if visits[region] { 0 } else { @missed[region] + 1 }
  }

  self = Schedule { turn: (@turn + 1) % sweep_rounds, heat, missed }
}

// The heat that a region has after more errors.
pub spec fn warmed(heat: Int, errors: Int) -> Int { min(heat + errors * heat_per_error, max_heat) }

// Heat stops at a level that takes billions of errors to reach.
pub fn Schedule.note_errors(edit self, region: Region, errors: u32) {
  claim @heat[region] == warmed(old @heat[region], errors)
  claim every other in 0..region_count {
    if other != region { @heat[other] == old @heat[other] }
  }

  claim @missed == old @missed

  @heat[region] = min(@heat[region] + Int(errors) * heat_per_error, max_heat)
}

// A region's pages run from its first up to the next region's first.
pub fn first_page(region: Int, page_count: u32) -> Int {
  require 0 <= region <= region_count

  (region * page_count).ceil_div(region_count)
}

pub fn region_of(index: Int, page_count: u32) -> Region {
  require 0 <= index < page_count

  claim never panics

  // Every page is in a region, and its errors heat that one.
  claim first_page(result, page_count) <= index < first_page(result + 1, page_count)

  index * region_count / page_count
}
