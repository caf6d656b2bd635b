// Appending samples, reading them back and releasing them.
part of store

// The samples don't fit, so none of them has been stored.
pub data LogFull { needed_bytes: Size, free_bytes: Size }

// The sample hasn't been stored yet, so nothing has been released.
pub data NoSuchSample { number: Int }

// Stores each line as a sample, durably, and all of them or none. Every line ends with a newline.
//
// A long append takes several commits. Only the last one touches the page where the log ended, or
// moves that end, so until then the log reads as it did before.
pub fn Store.append(edit self, lines: [u8]) {
  require lines.is_empty() or lines.ends_with("\n")

  // It doesn't return until the journal has committed the log's new end, which counts every line.
  claim if succeeds and not lines.is_empty() { @is_saved() }
  claim if succeeds {
    @state.samples == old @state.samples + lines.count(byte => byte == '\n')
  }

  // The commits that make room on the way still have the old end.
  claim before Store.queue(store, _) {
    store.state.samples == old @state.samples and store.state.log_size == old @state.log_size
  }

  if lines.is_empty() { return }
  var (first_serial, first) = @open_chunk()
  start = first_serial * chunk_capacity + first.text.size
  free_bytes = @state.page_limit() * chunk_capacity - start
  if lines.size > free_bytes { fail LogFull { needed_bytes: lines.size, free_bytes } }

  @clean_past_end((start + lines.size).ceil_div(chunk_capacity))

  var done = first.fill(lines), end = first.end(), serial = first_serial + 1
  while done < lines.size {
    invariant done <= lines.size
      and end.samples == old @state.samples + lines[..done].count(byte => byte == '\n')
    invariant if done < lines.size { serial * chunk_capacity == start + done }

    var chunk = Chunk { start: end }
    done += chunk.fill(lines[done..])
    end = chunk.end()
    @queue_chunk(serial, chunk)
    serial += 1
    @state.written_pages = serial
  }

  @queue_chunk(first_serial, first)
  @state.written_pages = serial
  @state.log_size = start + lines.size
  @state.samples = end.samples
  @commit()
}

fn Store.queue_chunk(edit self, serial: Size, chunk: Chunk) {
  proved require @state.log_size / chunk_capacity <= serial < @state.page_limit()

  // So new text never goes in a kept page, unless that's the one that the log ends in.
  spec was = old @state
  claim before Store.queue(_, written) {
    every kept in was.first_page..was.used_pages() {
      if written.address() == was.address_of(kept) {
        kept == serial and kept == was.log_size / chunk_capacity
      }
    }
  }

  @queue(Page.new(@state.address_of(serial), chunk.to_payload()))
}

// Gives up the samples from 1 to `through`, durably, and all of them or none. Their pages keep
// their text until an append needs the room.
pub fn Store.release(edit self, through: Int) {
  spec was = old @state
  claim if through > was.samples { fails and @state == was }
  claim if succeeds { @state.released == max(through, was.released) }
  claim if succeeds and through > was.released { @is_saved() }

  // It never renumbers a sample, and giving up the last one frees the whole log.
  claim @state.samples == was.samples and @state.log_size == was.log_size
  claim if succeeds and through == was.samples and through > was.released {
    @state.bytes_used() == 0
  }

  // No commit saves part of a release, or frees pages without one.
  claim before Store.commit(store) {
    (store.state.released == was.released and store.state.first_page == was.first_page)
      or (store.state.released == through
        and last Store.first_page_after(_, _) returned found
        and found == store.state.first_page)
  }

  if through > @state.samples { fail NoSuchSample { number: through } }
  if through <= @state.released { return }

  first_page = @first_page_after(through)
  @finish_reading()

  @state.first_page = first_page
  @state.released = through
  @commit()
}

// Passes the kept samples from `from` to `to` that survive to `deliver`, in order and with their
// numbers, and returns those that don't. It repairs the pages that it reads.
pub fn Store.read<E>(
  edit self,
  deliver: fn(Int, [u8]) fails E,
  from: Int = 1,
  to: Int? = none,
) -> List<SampleRange> {
  (first, last) = (max(from, @state.released + 1), min(to else @state.samples, @state.samples))
  if first > last { return [] }

  var assembler = Assembler.new(first, last)
  for serial in @first_page_after(first - 1)..@state.used_pages() {
    chunk = @read_chunk(serial) else continue
    assembler.add(chunk, deliver)
    if assembler.is_done() { break }
  }

  @finish_reading()
  assembler.finish()
}

// Returns the serial of the first page that may hold any part of a sample after this one, by
// bisection. A page that can't be read may have held whatever its sound neighbors don't rule out.
fn Store.first_page_after(edit self, number: Int) -> Size {
  // Its repairs are written, so the caller can read the same pages without counting a flip twice.
  claim if succeeds and (old @queued).is_empty() { @queued.is_empty() }

  if number == @state.released { return @state.first_page }
  if number == @state.samples { return @state.used_pages() }

  var low = @state.first_page, high = @state.used_pages()
  while low < high {
    middle = (low + high) / 2
    (serial, chunk) = @first_chunk_in(middle, high) else {
      high = middle
      continue
    }

    if not chunk.goes_past(number) {
      low = serial + 1
    } else if chunk.start.samples > number {
      high = middle
    } else {
      // The next sample is in this page, and has filled any earlier ones since it began.
      earlier_bytes = if chunk.start.samples == number { chunk.start.offset } else { 0 }
      low = max(low, serial - earlier_bytes.ceil_div(chunk_capacity))
      break
    }
  }

  @write_queued()
  low
}

fn Store.first_chunk_in(edit self, from: Size, to: Size) -> (Size, Chunk)? {
  for serial in from..to {
    if @read_chunk(serial) is some(chunk) { return (serial, chunk) }
  }

  none
}

// Returns none if the page has no kept samples to give.
//
// The state has the last word on where the log ends, and on what's kept. A page can only hold more
// than that, or still hold an earlier lap's text, if the journal was destroyed in mid-commit.
fn Store.read_chunk(edit self, serial: Size) -> Chunk? {
  index = @state.index_of(serial)
  sound = @inspect(index) else {
    @regions_to_check.add(@state.region_of(index))
    return none
  }

  var chunk = try Chunk.from_payload(sound.payload())
  chunk.text.truncate(@state.log_size - serial * chunk_capacity)
  if chunk.goes_past(@state.released) { chunk } else { none }
}

// Returns the chunk that the next sample starts in, and its page's serial. That's a new one if the
// last is full, lost or free.
fn Store.open_chunk(edit self) -> (Size, Chunk) {
  claim @state.samples == old @state.samples and @state.log_size == old @state.log_size
  claim if succeeds { result.0 >= @state.log_size / chunk_capacity }
  claim if succeeds {
    result.1.start.samples + result.1.text.count(byte => byte == '\n') == @state.samples
  }

  serial = @state.log_size / chunk_capacity
  end = Position { samples: @state.samples }
  if @state.bytes_used() % chunk_capacity > 0 {
    found = @read_chunk(serial)
    @finish_reading()
    if found is some(last) and last.end() == end { return (serial, last) }
  }

  (@state.used_pages(), Chunk { start: end })
}

// Mends the pages past the log's end, and erases any text left there, which could be read as
// samples if the state or a later commit's page were lost. It looks at the serials before `end`,
// and at one commit's worth more, since a journal that's destroyed in mid-commit leaves pages that
// the state knows nothing of.
fn Store.clean_past_end(edit self, end: Size) {
  claim @state.samples == old @state.samples and @state.log_size == old @state.log_size
  claim before Store.queue(store, _) {
    store.state.samples == old @state.samples and store.state.log_size == old @state.log_size
  }

  // If the last page is free, the ring comes back to it before `page_limit`.
  from = @state.log_size / chunk_capacity
  lap_end = min(@state.page_limit(), from + @state.log_pages)
  for serial in from..min(end + journal.max_pages, lap_end) {
    if @state.is_free(@state.index_of(serial)) {
      @clean_free_page(serial)
    } else {
      @trim_last_page(serial)
    }
  }

  @finish_reading()
}

// Cuts the text of the page that the log ends in back to that end. A lost one is left as it is.
fn Store.trim_last_page(edit self, serial: Size) {
  proved require @state.log_size / chunk_capacity <= serial < @state.page_limit()

  sound = @inspect(@state.index_of(serial)) else return
  var chunk = Chunk.from_payload(sound.payload()) else return
  kept = @state.log_size - serial * chunk_capacity
  if chunk.text.size <= kept { return }

  chunk.text.truncate(kept)
  @queue_chunk(serial, chunk)
}

// Rebuilds the page if it's ruined, and empties it if its text could mislead.
fn Store.clean_free_page(edit self, serial: Size) {
  proved require @state.is_free(@state.index_of(serial))

  index = @state.index_of(serial)
  sound = @inspect(index) else {
    @rebuild_free_page(index)
    @recount_losses_near(index)
    return
  }

  // Released text from an earlier lap stays, since its numbers can't be taken for a newer sample's.
  // But a short last page is emptied once it's free, or a salvage could take it for the log's end.
  chunk = Chunk.from_payload(sound.payload()) else return
  is_last_page = serial < @state.used_pages()
  if chunk.goes_past(@state.released) or (is_last_page and not chunk.text.is_empty()) {
    @queue(@empty_page(@state.address_of(serial)))
  }
}

// A ruined page that a release freed may still be counted as lost, where it would hide a new loss.
fn Store.recount_losses_near(edit self, index: Size) {
  region = @state.region_of(index)
  if @state.released > 0 and @state.lost_pages[region] > 0 { @regions_to_check.add(region) }
}

// Empties the pages past the log's end, so that they can never be taken for samples.
fn Store.undo_unfinished_append(edit self) {
  used = @state.used_pages()
  if @state.written_pages <= used { return }

  // This is a commit of its own, so that it's done again if a destroyed journal spoils it.
  @clean_past_end(@state.written_pages)
  @state.written_pages = used
  @note(:undone)
}
