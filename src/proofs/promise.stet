// What each step of the journal changes, and what that leaves true.
part of promise

// No settled page outside the journal has changed.
spec fn spares_data(was: [Cell], now: [Cell]) -> Bool {
  was.size == now.size and every at in 0..was.size {
    if is_data(at) and was[at].status is :settled { now[at] == was[at] }
  }
}

spec fn spares_scratch(was: [Cell], now: [Cell]) -> Bool {
  was.size == now.size and every at in 0..was.size {
    if layout.manifest <= at < journal_end and was[at].status is :settled { now[at] == was[at] }
  }
}

pub proof fn data_is_kept(was: [Cell], now: [Cell], promise: Promise) {
  require spares_data(was, now)
  claim if holds(was, promise.before) { holds(now, promise.before) }
  claim if holds_the_rest(was, promise) { holds_the_rest(now, promise) }
}

spec fn keeps_data_and_scratch(was: Memory, now: Memory) -> Bool {
  promise = was.promise
  (if holds(was.cells, promise.before) { holds(now.cells, promise.before) })
    and (if holds_the_rest(was.cells, promise) { holds_the_rest(now.cells, promise) })
    and (if has_staged(was.cells, promise.staged) {
      has_staged(now.cells, promise.staged) and now.cells.size >= journal_end
    })
}

pub proof fn data_and_scratch_are_kept(was: Memory, now: Memory) {
  require spares_data(was.cells, now.cells), spares_scratch(was.cells, now.cells)
  claim keeps_data_and_scratch(was, now)
}

// What writing a flag and syncing does, whether it's finished or a reset stops it.
pub spec fn sets_flag(
  was: Memory,
  now: Memory,
  address: layout.Flag,
  image: Block,
  is_finished: Bool,
) -> Bool {
  now.promise == was.promise
    and now.page_count == was.page_count
    and address < was.page_count
    and keeps_data_and_scratch(was, now)
    and every at in 0..was.page_count {
      cell = if at == address { was.cells[at].after_write(image, :written) } else { was.cells[at] }
      if is_finished {
        now.cells[at] == cell.after_sync()
      } else {
        now.cells[at] == cell or now.cells[at] == cell.after_reset()
      }
    }
}

proof fn a_page_is_sound(cell: Cell, written: Page) {
  require cell.holds(written.block)
  claim is_sound(cell) and page.mend(cell.block) == written

  prove hamming.has_one_flip_per_word_at_most(written.block, written.block)
}

pub proof fn slots_are_filled(was: Memory, now: [Cell], pages: [Page], manifest: Page) {
  require is_at_rest(was),
    now.size == was.cells.size,
    now.size > layout.manifest,
    pages.size <= layout.slot_count
  require lists(manifest, pages), now[layout.manifest].holds(manifest.block)
  require every each in pages { each.address() < now.size and is_data(each.address()) }
  require every at in first_slot..now.size {
    if at < first_slot + pages.size {
      now[at].holds(pages[at - first_slot].block)
    } else {
      now[at] == was.cells[at].after_sync()
    }
  }

  claim has_staged(now, pages)

  unfold has_staged(was.cells, was.promise.staged)
  a_page_is_sound(now[layout.manifest], manifest)
}

pub proof fn all_includes_the_rest(cells: [Cell], promise: Promise) {
  claim if holds(cells, promise.before) { holds_the_rest(cells, promise) }
}

// The pages before `end` have been written to their places.
pub spec fn awaits_sync(cells: [Cell], pages: [Page], end: Int) -> Bool {
  every at in 0..cells.size {
    if last_write(pages, end, at) is some(block) { cells[at].awaits_sync(block) }
  }
}

pub spec fn spares_the_rest(was: [Cell], now: [Cell], pages: [Page]) -> Bool {
  was.size == now.size and every at in 0..was.size {
    if last_write(pages, pages.size, at) is none { now[at] == was[at] }
  }
}

pub proof fn each_page_is_written(pages: [Page], end: Int, slot: Int) {
  require 0 <= slot < end <= pages.size
  claim last_write(pages, end, pages[slot].address()) is not none

  if slot < end - 1 { each_page_is_written(pages, end - 1, slot) }
}

proof fn journal_is_not_written(pages: [Page], end: Int, address: Int) {
  require not is_data(address), every each in pages { is_data(each.address()) }
  claim last_write(pages, end, address) is none

  if 0 < end <= pages.size { journal_is_not_written(pages, end - 1, address) }
}

pub proof fn only_its_pages_change(was: Memory, now: Memory) {
  require is_applying(was),
    now.promise == was.promise,
    spares_the_rest(was.cells, now.cells, was.promise.staged)
  claim is_applying(now)

  spec pages = was.promise.staged
  prove every at in staging_flag..journal_end { now.cells[at] == was.cells[at] } by {
    journal_is_not_written(pages, pages.size, at)
  }
}

pub proof fn commit_is_finished(was: [Cell], now: [Cell], promise: Promise) {
  require promise.after.follows(promise.before, promise.staged)
  require holds_the_rest(was, promise), awaits_sync(was, promise.staged, promise.staged.size)
  require was.size == now.size,
    every at in 0..was.size {
      if is_data(at) { now[at] == was[at].after_sync() }
    }

  claim holds(now, promise.after) and promise.after.follows(promise.after, promise.staged)
}

pub proof fn scratch_is_blank(cells: [Cell]) {
  require cells.size >= journal_end
  require every at in layout.manifest..journal_end { cells[at].holds(Page.blank(at).block) }
  claim has_staged(cells, [])

  a_page_is_sound(cells[layout.manifest], Page.blank(layout.manifest))
}

// No page outside the journal is torn, and it's safe to write the scratch area or else the applying
// flag.
pub spec fn can_abandon(memory: Memory, applying: Block) -> Bool {
  (is_at_rest(memory) or is_staging(memory) or is_staged(memory))
    and if flag.is_safely_lowered(applying_flag, applying) {
      stays_lowered(memory.cells)
    } else {
      is_at_rest(memory) or is_staged(memory) or memory.cells[applying_flag].margin is :narrow
    }
}

// `now` is the memory as a boot finds it, with these blocks in its flags.
pub proof fn flags_show_the_state(was: Memory, now: Memory, staging: Block, applying: Block) {
  require is_recoverable(was), now.promise == was.promise, now.page_count == was.page_count
  require may_find(was.cells, staging_flag, staging), may_find(was.cells, applying_flag, applying)
  require every at in 0..was.page_count { now.cells[at] == was.cells[at].after_boot(at, applying) }

  spec is_staging_up = hamming.distance(staging, flag.lowered(staging_flag)) > 128
  spec is_applying_up = hamming.distance(applying, flag.lowered(applying_flag)) > 128
  claim if is_applying_up {
    (is_at_rest(now) or is_staged(now) or is_applying(now))
      and has_staged(was.cells, was.promise.staged)
  }

  claim if not is_applying_up { can_abandon(now, applying) }
  claim if not is_applying_up and not is_staging_up {
    is_at_rest(now) and has_staged(was.cells, was.promise.staged)
  }

  data_and_scratch_are_kept(was, now)
}
