// Works out the state from the log's pages, once both of its copies are destroyed.
//
// Every chunk says where in the stream it starts, so the newest one is the log's end, and the lap
// of pages that leads up to it is in order. A sample only counts as released if the pages show that
// it was. Any other that's missing is reported as lost.
//
// Only a serial's remainder matters, so the end is put in the second lap, to leave a lap before it.
import ./samples { Chunk, Position, chunk_capacity }
import ./state { LogPages, State }

// Where a page's text is in the stream.
pub data Span { start: Position, end: Position, size: Size }

// What a page of the log says about the state.
pub type Clue =
  | ruined
  | blank                   // Nothing has been written to it, or it was emptied before any release.
  | emptied(released: Int)  // It was emptied when this many samples had been released.
  | text(Span)

pub fn Clue.of(payload: [u8]) -> Clue {
  chunk = Chunk.from_payload(payload) else return :blank
  if chunk.text.is_empty() {
    return if chunk.start.samples == 0 { :blank } else { :emptied(chunk.start.samples) }
  }

  :text(Span { start: chunk.start, end: chunk.end(), size: chunk.text.size })
}

// A clue for each page of the log.
type Ring { clues: [Clue] } where LogPages.of(clues.size) is not none

fn Ring.size(self) -> Size { @clues.size }

fn Ring.at(self, serial: Size) -> Clue { @clues[serial % @clues.size] }

fn Ring.serial_of(self, index: Size) -> Size { @clues.size + index }

// Serials in a row. `to` is past their end.
data Run { from: Size, to: Size }

fn Run.size(self) -> Int { @to - @from }

// The log as its text shows it, before any allowance for ruined pages. The fields are State's.
data Outline { first_page: Size, log_size: Size, samples: Int, released: Int }

// Takes a clue for each page of the log. The totals and the patrol's history start again.
pub fn state_from(clues: [Clue]) -> State {
  require LogPages.of(clues.size) is not none

  // A ruined page never passes in silence. It's kept, and so is a sample that no page can give.
  claim every index in 0..clues.size {
    if clues[index] is :ruined { not result.is_free(index) }
  } by {
    state.free_page_is_past_the_end(result, index)
  }

  claim if clues.has(:ruined) {
    result.samples > result.released and every clue in clues {
      if clue is :text(span) { span.end.samples < result.samples }
    }
  }

  ring = Ring { clues }
  if clues.find(:ruined) is some(first_ruined) { return state_with_ruins(ring, first_ruined) }

  log = outline_of_text(ring) else empty_outline(ring, index_after_last_release(ring))
  State {
    log_pages: ring.size(),
    log_size: log.log_size,
    samples: log.samples,
    released: log.released,
    first_page: log.first_page,
    written_pages: log.log_size.ceil_div(chunk_capacity),
  }
}

// The rule for ruined pages. The sound ones can't tell what those held, since a destroyed journal
// may have kept newer text from reaching them. So the log is stretched over every ruined page, and
// one more sample is taken to be lost, which fills out the log's last page.
fn state_with_ruins(ring: Ring, first_ruined: Size) -> State {
  // If there was kept text and none is left, it was in the ruined pages.
  log = outline_of_text(ring) else empty_outline(ring, first_ruined)
  past_text = Run { from: log.log_size.ceil_div(chunk_capacity), to: log.first_page + ring.size() }
  free = longest_sound_run(ring, past_text)
  State {
    log_pages: ring.size(),
    log_size: free.from * chunk_capacity,
    samples: max(log.released, last_ended_sample(ring)) + 1,
    released: log.released,
    first_page: free.to - ring.size(),
    written_pages: free.from,
  }
}

// The most serials in a row, out of these, that have no ruined page. If they're all ruined, it's an
// empty run after the ruined pages that they start with, since the log may have gone on into those.
fn longest_sound_run(ring: Ring, within: Run) -> Run {
  claim within.from <= result.from <= result.to
  claim every serial in result.from..result.to { ring.at(serial) is not :ruined }

  var first_sound = within.from
  while first_sound < within.from + ring.size() and ring.at(first_sound) is :ruined {
    first_sound += 1
  }

  var longest = Run { from: first_sound, to: first_sound }, start = first_sound
  for serial in first_sound..within.to {
    if ring.at(serial) is :ruined {
      start = serial + 1
    } else if serial + 1 - start > longest.size() {
      longest = Run { from: start, to: serial + 1 }
    }
  }

  longest
}

fn last_ended_sample(ring: Ring) -> Int {
  ring.clues.map(clue => if clue is :text(span) { span.end.samples } else { 0 }).max() else 0
}

// The most samples that any emptied page records as released.
fn recorded_releases(ring: Ring) -> Int {
  ring.clues.map(clue => if clue is :emptied(released) { released } else { 0 }).max() else 0
}

// Returns none if the pages record that all of their text was released.
fn outline_of_text(ring: Ring) -> Outline? {
  recorded = recorded_releases(ring)
  (last_page, newest) = try newest_text(ring, recorded)
  log_size = last_page * chunk_capacity + newest.size
  lap = Run { from: last_page + 1 - ring.size(), to: last_page + 1 }
  released = max(recorded, overwritten_samples(ring, lap))

  // A sample with no end keeps its number, and is reported as lost.
  samples = newest.end.samples_begun()
  Outline { first_page: first_kept_page(ring, lap, released), log_size, samples, released }
}

// A log that keeps nothing, and goes on from the page at this index.
fn empty_outline(ring: Ring, index: Size) -> Outline {
  (first_page, released) = (ring.serial_of(index), recorded_releases(ring))
  Outline { first_page, log_size: first_page * chunk_capacity, samples: released, released }
}

// Going on from a record of the releases spares it for a whole lap.
fn index_after_last_release(ring: Ring) -> Size {
  record = Clue.emptied(recorded_releases(ring))
  ring.clues.find_last_where(clue => clue == record).map(index => index + 1) else 0
}

// The page that's furthest along the stream, with its serial, unless its text has been released.
fn newest_text(ring: Ring, released: Int) -> (Size, Span)? {
  var newest: (Size, Span)? = none
  for index, clue in ring.clues {
    :text(span) = clue else continue
    if span.end.samples_begun() <= released { continue }
    if newest is some((_, rival)) and span.start < rival.start { continue }
    newest = (ring.serial_of(index), span)
  }

  newest
}

// A page is only reused once it's free, so every sample that touched it before was released.
fn overwritten_samples(ring: Ring, lap: Run) -> Int {
  var released = 0, newest = Position { samples: 0 }
  for serial in lap.from..lap.to {
    :text(span) = ring.at(serial) else continue

    // What came just before this page was in the one that now has the newest text.
    if serial == lap.from { released = span.start.samples_begun() }

    // Text that's out of order is an earlier lap's, which a destroyed journal failed to replace.
    if span.start < newest {
      released = max(released, span.end.samples_begun())
    } else {
      newest = span.start
    }
  }

  released
}

// The lap's first serial that may hold a kept sample, or else its end.
fn first_kept_page(ring: Ring, lap: Run, released: Int) -> Size {
  // A log with a page that it has never used hasn't come across the join.
  floor = if ring.clues.has(:blank) { ring.serial_of(0) } else { 0 }
  var first = lap.to, has_earlier_samples = false
  for serial in reverse lap.from..lap.to {
    match ring.at(serial) {
      :text(span) if span.end.samples_begun() > released => {
        (first, has_earlier_samples) = (serial, span.start.samples_begun() > released)
      }
      // A blank page may be one that a write never reached.
      :ruined | :blank if has_earlier_samples and first == serial + 1 and serial >= floor => {
        first = serial
      }
      else => {}
    }
  }

  first
}
