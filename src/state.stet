// What the store knows about itself. It fits in one page, and every commit saves it twice.
//
// The log is a ring. A page's index is its place in the ring, and its serial is how many pages the
// log had used before it. The two are the same until the log wraps.
import bytes { Bytes }
import ./findings { Finding }
import ./layout
import ./page
import ./samples { chunk_capacity }
import ./schedule { Schedule, region_count }

// Each of the patrol's regions needs a page, and each page needs an address.
pub type LogPages = Int where region_count <= it <= page.max_count - layout.first_log_page

pub data State {
  log_pages: LogPages,

  // Where the log ends, in bytes of chunk text since serial 0. An append happens when these two are
  // saved.
  log_size: Size = 0,
  samples: Size = 0,

  // The last sample that has been given up, and the serial of the oldest page that isn't free. A
  // release happens when these two are saved.
  released: Size = 0,
  first_page: Size = 0,

  // No page from this serial on has been written. It's only past the log's end during a long
  // append.
  written_pages: Size = 0,

  schedule: Schedule = Schedule.new(),

  // How many pages of each region were beyond repair when it was last checked whole.
  lost_pages: [u32; region_count] = [0; region_count],

  totals: Totals = Totals {},
}
  where log_size <= (first_page + log_pages) * chunk_capacity,
    written_pages <= first_page + log_pages,
    released <= samples,
    first_page <= log_size.ceil_div(chunk_capacity)

pub State is Bytes { is_saved = true }

// Over the store's whole life.
pub data Totals {
  rounds: Size = 0,
  corrected_bits: Size = 0,
  rebuilt_pages: Size = 0,
  recovered_writes: Size = 0,
  abandoned_writes: Size = 0,
}

// The serial that follows the log's last page.
pub fn State.used_pages(self) -> Size { @log_size.ceil_div(chunk_capacity) }

pub fn State.capacity(self) -> Size { @log_pages * chunk_capacity }

// The log can't grow into this serial, which would be its oldest page again.
pub fn State.page_limit(self) -> Size { @first_page + @log_pages }

// Once nothing is kept, the log's last page is free too, and its end comes before `first_page`.
pub fn State.bytes_used(self) -> Size { max(@log_size - @first_page * chunk_capacity, 0) }

pub fn State.index_of(self, serial: Size) -> Size { serial % @log_pages }

pub fn State.address_of(self, serial: Size) -> page.Address {
  layout.first_log_page + @index_of(serial)
}

pub fn State.is_free(self, index: Size) -> Bool {
  // No page from the oldest kept one to the log's end is ever taken for a free one.
  claim every serial in @first_page..@used_pages() {
    if @index_of(serial) == index { not result }
  }

  // The rest of the lap is free.
  claim every serial in @used_pages()..@page_limit() {
    if @index_of(serial) == index { result }
  }

  (index - @first_page).floor_mod(@log_pages) >= @used_pages() - @first_page
}

pub proof fn free_page_is_past_the_end(state: State, index: Size) {
  require index < state.log_pages

  spec serial = state.first_page + (index - state.first_page).floor_mod(state.log_pages)
  claim if state.is_free(index) {
    state.used_pages() <= serial < state.page_limit() and serial % state.log_pages == index
  }
}

// The region's pages, counted from the start of the log. The second number is past its end.
pub fn State.pages_of(self, region: schedule.Region) -> (Size, Size) {
  pages = u32(@log_pages)
  (schedule.first_page(region, pages), schedule.first_page(region + 1, pages))
}

pub spec fn State.has_log_page(self, address: Int) -> Bool {
  0 <= address - layout.first_log_page < @log_pages
}

pub fn State.region_of(self, index: Size) -> schedule.Region {
  require index < @log_pages

  schedule.region_of(index, u32(@log_pages))
}

pub fn State.note_errors(edit self, index: Size, errors: u32) {
  @schedule.note_errors(@region_of(index), errors)
}

pub fn Totals.count(edit self, finding: Finding) {
  match finding {
    :corrected(_, bits) => @corrected_bits += bits
    :rebuilt(_) => @rebuilt_pages += 1
    :recovered => @recovered_writes += 1
    :abandoned | :undone => @abandoned_writes += 1
    :lost(_) => {}  // It's found again at every visit, so it can't just be added up.
  }
}
