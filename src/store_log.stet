// Appending samples, reading them back and releasing them.
part of store

// The samples don't fit, so none of them has been stored.
pub data LogFull { needed_bytes: Size, free_bytes: Size }

// The sample hasn't been stored yet, so nothing has been released.
pub data NoSuchSample { number: Int }

// Stores each line as a sample, durably, and all of them or none. Every line ends with a newline.
//
// A long append takes several commits. Only the last one touches the page where the log ended, or
// moves that end, so until then the log reads as it did before.
pub fn Store.append(edit self, lines: [u8]) {
  require lines.is_empty() or lines.ends_with("\n")

  // It doesn't return until the journal has committed the log's new end, which counts every line.
  claim if succeeds and not lines.is_empty() { @is_saved() }
  claim if succeeds {
    @state.samples == old @state.samples + lines.count(byte => byte == '\n')
  }

  // The commits that make room on the way still have the old end.
  claim before Store.queue(store, _) {
    store.state.samples == old @state.samples and store.state.log_size == old @state.log_size
  }

  if lines.is_empty() { return }
  var (first_index, first) = @open_chunk()
  @save_findings()

  start = first_index * chunk_capacity + first.text.size
  free_bytes = @state.capacity() - start
  if lines.size > free_bytes { fail LogFull { needed_bytes: lines.size, free_bytes } }

  @erase_leftovers((start + lines.size).ceil_div(chunk_capacity))

  var done = first.fill(lines), end = first.end(), index = first_index + 1
  while done < lines.size {
    invariant done <= lines.size
      and end.samples == old @state.samples + lines[..done].count(byte => byte == '\n')

    var chunk = Chunk { start: end }
    done += chunk.fill(lines[done..])
    end = chunk.end()
    @queue(Page.new(first_log_page + index, chunk.to_payload()))
    index += 1
    @state.written_pages = index
  }

  @queue(Page.new(first_log_page + first_index, first.to_payload()))
  @state.written_pages = index
  @state.log_size = start + lines.size
  @state.samples = end.samples
  @commit()
}

// Gives up the samples from 1 to `last`, durably, and all of them or none.
pub fn Store.release(edit self, last: Int) {
  if last > @state.samples { fail NoSuchSample { number: last } }
  if last <= @state.released { return }

  @state.released = last
  @commit()
}

// Passes the kept samples from `from` to `to` that survive to `deliver`, in order and with their
// numbers, and returns those that don't. It repairs the pages that it reads.
pub fn Store.read<E>(
  edit self,
  deliver: fn(Int, [u8]) fails E,
  from: Int = 1,
  to: Int? = none,
) -> List<Gap> {
  (first, last) = (max(from, @state.released + 1), min(to else @state.samples, @state.samples))
  if first > last { return [] }

  var assembler = Assembler.new(first, last), regions_with_losses = Set<Region>()
  for index in @first_page_after(first - 1, edit regions_with_losses)..@state.used_pages() {
    chunk = @read_chunk(index, edit regions_with_losses) else continue
    assembler.add(chunk, deliver)
    if assembler.is_done() { break }
  }

  @report_losses(regions_with_losses)
  assembler.finish()
}

// Returns the first page that may hold any part of a sample after this one, by bisection. A page
// that can't be read may have held whatever the sound pages on either side don't rule out.
fn Store.first_page_after(edit self, number: Int, edit regions_with_losses: Set<Region>) -> Size {
  if number == 0 { return 0 }

  var low = 0, high = @state.used_pages()
  while low < high {
    middle = (low + high) / 2
    (index, chunk) = @first_chunk_in(middle, high, edit regions_with_losses) else {
      high = middle
      continue
    }

    if not chunk.goes_past(number) {
      low = index + 1
    } else if chunk.start.samples > number {
      high = middle
    } else {
      // The next sample is in this page, and has filled any earlier ones since it began.
      earlier_bytes = if chunk.start.samples == number { chunk.start.offset } else { 0 }
      low = max(low, index - earlier_bytes.ceil_div(chunk_capacity))
      break
    }
  }

  // The repairs are saved now, or reading those pages again would count their flips twice.
  @save_findings()
  low
}

fn Store.first_chunk_in(
  edit self,
  from: Size,
  to: Size,
  edit regions_with_losses: Set<Region>,
) -> (Size, Chunk)? {
  for index in from..to {
    if @read_chunk(index, edit regions_with_losses) is some(chunk) { return (index, chunk) }
  }

  none
}

// Returns none if the page has no samples to give. Pass the set to `report_losses` afterwards.
fn Store.read_chunk(edit self, index: Size, edit regions_with_losses: Set<Region>) -> Chunk? {
  sound = @inspect(index) else {
    regions_with_losses.add(@state.region_of(index))
    return none
  }

  @chunk_in(sound, index)
}

fn Store.report_losses(edit self, regions: Set<Region>) {
  // The repairs are saved first, or the visits would count their flips again.
  @save_findings()
  for region in regions { @visit(region) }
  @save_findings()
}

// Returns the chunk that the next sample starts in, and its page. That's a new one if the last is
// full or lost.
fn Store.open_chunk(edit self) -> (Size, Chunk) {
  claim @state.samples == old @state.samples and @state.log_size == old @state.log_size
  claim if succeeds {
    result.1.start.samples + result.1.text.count(byte => byte == '\n') == @state.samples
  }

  (index, used) = (@state.log_size / chunk_capacity, @state.log_size % chunk_capacity)
  end = Position { samples: @state.samples }
  if used > 0 {
    if @inspect(index) is some(sound) {
      if @chunk_in(sound, index) is some(last) and last.end() == end { return (index, last) }
    } else {
      @visit(@state.region_of(index))
    }
  }

  (@state.used_pages(), Chunk { start: end })
}

// Erases any text past the log's end, which could be read as samples if the state or a later
// commit's page were lost. It looks at the pages before `end`, and at one commit's worth more,
// since a journal that's destroyed in mid-commit leaves pages that the state knows nothing of.
fn Store.erase_leftovers(edit self, end: Size) {
  claim @state.samples == old @state.samples and @state.log_size == old @state.log_size
  claim before Store.queue(store, _) {
    store.state.samples == old @state.samples and store.state.log_size == old @state.log_size
  }

  for index in @state.log_size / chunk_capacity..min(end + journal.max_pages, @state.log_pages) {
    address = first_log_page + index
    sound = @inspect(index) else {
      if index >= @state.used_pages() { @rebuild_free_page(index) }
      continue
    }

    var chunk = Chunk.from_payload(sound.payload()) else continue
    kept = max(@state.log_size - index * chunk_capacity, 0)
    if chunk.text.size <= kept { continue }

    chunk.text.truncate(kept)
    @queue(if kept == 0 { Page.blank(address) } else { Page.new(address, chunk.to_payload()) })
  }

  if not @queued.is_empty() { @commit() }
}

// The state has the last word on where the log ends. A page can only hold more than that if the
// journal was destroyed in mid-commit.
fn Store.chunk_in(self, sound: Page, index: Size) -> Chunk? {
  var chunk = try Chunk.from_payload(sound.payload())
  chunk.text.truncate(@state.log_size - index * chunk_capacity)
  chunk
}

// Blanks the pages past the log's end, so that they can never be taken for samples.
fn Store.undo_unfinished_append(edit self) {
  used = @state.used_pages()
  if @state.written_pages <= used { return }

  // This is a commit of its own, so that it's done again if a destroyed journal spoils it.
  @erase_leftovers(@state.written_pages)
  @state.written_pages = used
  @note(:undone)
}
