// The patrol, which repairs pages before a second flip can join the first in a code word.
part of store

// A page beyond correction heats its region as much as the worst that can be corrected.
const errors_per_ruined_page = 64

// Runs one round, and returns the regions that it visited. The journal and the state are small and
// everything depends on them, so every round checks those too.
pub fn Store.patrol(edit self) -> List<Region> {
  spec was = old @state
  spec plan = was.schedule.plan()
  claim @state.log_pages == was.log_pages

  // Every page of each planned region is read.
  claim if succeeds {
    every index in 0..was.log_pages {
      if plan[was.region_of(index)] { read_page(_, first_log_page + index) returned _ }
    }
  }

  // Only those regions count as visited, and the schedule lets none miss 16 rounds in a row.
  claim if succeeds {
    every region in 0..region_count {
      @state.schedule.missed[region]
        == if plan[region] { 0 } else { was.schedule.missed[region] + 1 }
    }
  }

  // The flips in each page heat its own region, before the round cools it.
  claim if succeeds {
    every read_page(_, address) returned found {
      if found is some(mended) and was.has_log_page(address) {
        region = was.region_of(address - first_log_page)
        @state.schedule.heat[region]
          >= schedule.warmed(was.schedule.heat[region], mended.flips) * 7 / 8
      }
    }
  }

  // Every repair has gone through the journal, and so has the schedule.
  claim if succeeds { @is_saved() }
  claim if succeeds { @keeps_repairs() }

  var found = journal.recover(edit @memory)
  found += state_damage(@memory)
  for finding in found { @note(finding) }

  visits = @state.schedule.plan()
  var visited = List<Region>()
  for region in 0..region_count {
    invariant every index in 0..was.log_pages {
      if was.region_of(index) < region and plan[was.region_of(index)] {
        read_page(_, first_log_page + index) returned _
      }
    }

    invariant @keeps_repairs()
    invariant every other in 0..region_count {
      @state.schedule.heat[other] >= was.schedule.heat[other]
    }

    invariant every read_page(_, address) returned read {
      if read is some(mended) and was.has_log_page(address) {
        own = was.region_of(address - first_log_page)
        @state.schedule.heat[own] >= schedule.warmed(was.schedule.heat[own], mended.flips)
      }
    }

    if not visits[region] { continue }
    @visit(region)
    visited.push(region)
  }

  @state.schedule.finish_round(visits)
  @state.totals.rounds += 1
  @commit()
  visited
}

// Repairs the region's pages, and reports and counts those that are lost.
fn Store.visit(edit self, region: Region) {
  spec was = old @state
  claim if succeeds {
    every index in 0..was.log_pages {
      if was.region_of(index) == region { read_page(_, first_log_page + index) returned _ }
    }
  }

  claim every read_page(_, address) returned found {
    was.has_log_page(address)
      and was.region_of(address - first_log_page) == region
      and if succeeds and found is some(mended) {
        @state.schedule.heat[region] >= schedule.warmed(was.schedule.heat[region], mended.flips)
      }
  }

  claim if succeeds {
    @state.schedule.heat[region] >= schedule.warmed(was.schedule.heat[region], flips_found())
  }

  claim every other in 0..region_count {
    if other != region { @state.schedule.heat[other] == was.schedule.heat[other] }
  }

  claim if succeeds { @keeps_repairs() }
  claim if succeeds {
    every each in old @queued { @is_queued_or_written(each) }
  }

  (from, to) = @state.pages_of(region)
  var lost: u32 = 0
  for index in from..to {
    invariant @keeps_repairs()
    invariant every each in old @queued { @is_queued_or_written(each) }

    if @inspect(index) is not none { continue }

    if @state.is_free(index) {
      @rebuild_free_page(index)
      continue
    }

    @note(:lost(first_log_page + index))
    lost += 1

    // An old loss isn't a recent error, and mustn't keep its region hot forever.
    if lost <= @state.lost_pages[region] { continue }
    @state.lost_pages[region] = lost
    @state.note_errors(index, errors_per_ruined_page)
  }

  @state.lost_pages[region] = lost
}

fn Store.rebuild_free_page(edit self, index: Size) {
  proved require @state.is_free(index)

  address = first_log_page + index
  @queue(@empty_page(address))
  @note(:rebuilt(address))
  @state.note_errors(index, errors_per_ruined_page)
}
