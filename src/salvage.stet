// Works out the state from the log's pages, once both of its copies are destroyed.
//
// Every chunk says where in the stream it starts, so the newest one is the log's end, and the lap
// of pages that leads up to it is in order. A sample only counts as released if the pages show that
// it was. Any other that's missing is reported as lost.
//
// The sound pages can't tell what a ruined one held, since a destroyed journal may have kept newer
// text from reaching them. So if any page is ruined, one more sample is taken to be lost.
import ./samples { Chunk, Position, chunk_capacity }
import ./state { LogPages, State }

// Where a page's text is in the stream.
pub data Span { start: Position, end: Position, size: Size }

// What a page of the log says about the state.
pub type Clue =
  | ruined
  | empty(released: Int)  // At least this many samples had been released when it was written.
  | text(Span)

pub fn Clue.of(payload: [u8]) -> Clue {
  chunk = Chunk.from_payload(payload) else return :empty(0)
  if chunk.text.is_empty() { return :empty(chunk.start.samples) }
  :text(Span { start: chunk.start, end: chunk.end(), size: chunk.text.size })
}

// Takes a clue for each page of the log. The totals and the patrol's history start again.
//
// Only a serial's remainder matters, so the end is put in the second lap, to leave a lap before it.
pub fn state_from(clues: [Clue]) -> State {
  require LogPages.of(clues.size) is not none

  // A ruined page never passes in silence. It's kept, and so is a sample that no page can give.
  claim every index in 0..clues.size {
    if clues[index] is :ruined { not result.is_free(index) }
  } by {
    state.free_page_is_past_the_end(result, index)
  }

  claim if clues.has(:ruined) {
    result.samples > result.released and every clue in clues {
      if clue is :text(span) { span.end.samples < result.samples }
    }
  }

  log_pages = clues.size
  recorded = clues.map(clue => if clue is :empty(released) { released } else { 0 }).max() else 0
  (text_size, end) = end_of_text(clues, recorded)
  text_pages = text_size.ceil_div(chunk_capacity)

  // The log may have gone straight on into ruined pages.
  var next = text_pages
  while next < text_pages + log_pages and clues[next % log_pages] is :ruined { next += 1 }

  lap_start = next - log_pages
  released = max(recorded, overwritten_samples(clues, lap_start, text_pages))
  oldest = first_kept_page(clues, lap_start, text_pages, released)

  // The log is stretched over any other ruined pages, at whichever end leaves it the most room.
  (used_pages, page_limit) = longest_sound_run(clues, next, oldest + log_pages)
  has_ruin = clues.has(:ruined)
  State {
    log_pages,
    // The sample that a ruined page is taken to hold fills out the last page.
    log_size: if has_ruin { used_pages * chunk_capacity } else { text_size },
    // That sample is reported as lost, and so is one with no end. Both keep their numbers.
    samples: if has_ruin {
      max(released, last_ended_sample(clues)) + 1
    } else {
      end.samples_begun()
    },
    released,
    first_page: page_limit - log_pages,
    written_pages: used_pages,
  }
}

fn last_ended_sample(clues: [Clue]) -> Int {
  clues.map(clue => if clue is :text(span) { span.end.samples } else { 0 }).max() else 0
}

// The most serials in a row, between `from` and `to`, that have no ruined page. The second number
// is past their end.
fn longest_sound_run(clues: [Clue], from: Size, to: Size) -> (Size, Size) {
  require not clues.is_empty()

  claim from <= result.0 <= result.1
  claim every serial in result.0..result.1 { clues[serial % clues.size] is not :ruined }

  var longest = (from, from), start = from
  for serial in from..to {
    if clues[serial % clues.size] is :ruined {
      start = serial + 1
    } else if serial + 1 - start > longest.1 - longest.0 {
      longest = (start, serial + 1)
    }
  }

  longest
}

// The log's size and its place in the stream, as far as its sound pages go.
fn end_of_text(clues: [Clue], released: Int) -> (Size, Position) {
  var newest: (Size, Span)? = none
  for index, clue in clues {
    :text(span) = clue else continue
    if span.end.samples_begun() <= released { continue }
    if newest is some((_, rival)) and span.start < rival.start { continue }
    newest = (index, span)
  }

  if newest is some((index, span)) {
    return ((clues.size + index) * chunk_capacity + span.size, span.end)
  }

  // No kept text is left, so if there was any, it's in the ruined pages. If there are none, going
  // on from a record of the releases spares it for a whole lap.
  record = if released > 0 { clues.find_last_where(clue => clue == :empty(released)) } else { none }
  next = clues.find(:ruined) else record.map(index => index + 1) else 0
  ((clues.size + next) * chunk_capacity, Position { samples: released })
}

// A page is only reused once it's free, so every sample that touched it before was released.
fn overwritten_samples(clues: [Clue], from: Size, to: Size) -> Int {
  var released = 0, newest = Position { samples: 0 }
  for serial in from..to {
    :text(span) = clues[serial % clues.size] else continue

    // What came just before this page was in the one that now has the newest text.
    if serial == to - clues.size { released = span.start.samples_begun() }

    // Text that's out of order is an earlier lap's, which a destroyed journal failed to replace.
    if span.start < newest {
      released = max(released, span.end.samples_begun())
    } else {
      newest = span.start
    }
  }

  released
}

// The first serial from `from` to `to` that may hold a kept sample, or else `to`.
fn first_kept_page(clues: [Clue], from: Size, to: Size, released: Int) -> Size {
  // A log with a page that it has never used hasn't come across the join.
  floor = if clues.has(:empty(0)) { clues.size } else { 0 }
  var first = to, has_earlier_samples = false
  for serial in reverse from..to {
    match clues[serial % clues.size] {
      :text(span) if span.end.samples_begun() > released => {
        (first, has_earlier_samples) = (serial, span.start.samples_begun() > released)
      }
      // A blank page may be one that a write never reached.
      :ruined | :empty(0) if has_earlier_samples and first == serial + 1 and serial >= floor => {
        first = serial
      }
      else => {}
    }
  }

  first
}
