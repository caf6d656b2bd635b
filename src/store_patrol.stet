// The patrol, which repairs pages before a second flip can join the first in a code word.
part of store

// A page beyond correction heats its region as much as the worst that can be corrected.
const errors_per_ruined_page = 64

// Runs one round, and returns the regions that it visited. The journal and the state are small and
// everything depends on them, so every round checks those too.
pub fn Store.patrol(edit self) -> List<Region> {
  var found = journal.recover(edit @memory)
  _ = read_state(@memory, edit found)
  for finding in found { @note(finding) }

  visits = @state.schedule.plan()
  var visited = List<Region>()
  for region in 0..region_count {
    if not visits[region] { continue }
    @visit(region)
    visited.push(region)
  }

  @state.schedule.finish_round(visits)
  @state.totals.rounds += 1
  @commit()
  visited
}

fn Store.visit(edit self, region: Region) {
  (from, to) = @state.pages_of(region)
  var lost: u32 = 0
  for index in from..to {
    if @inspect(index) is not none { continue }

    address = first_log_page + index
    if index < @state.used_pages() {
      @note(:lost(address))
      lost += 1

      // An old loss isn't a recent error, and mustn't keep its region hot forever.
      if lost <= @state.lost_pages[region] { continue }
      @state.lost_pages[region] = lost
    } else {
      @queue(Page.blank(address))
      @note(:rebuilt(address))
    }

    @state.note_errors(index, errors_per_ruined_page)
  }

  @state.lost_pages[region] = lost
}
