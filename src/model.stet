// What the proofs assume that resets and radiation can do to a page. None of this is ever run.
//
// A reset may come before, in or after any write or sync. It leaves each page that has been written
// since the last sync in any state at all, and radiation flips at most one bit in each code word of
// a page until it's next written whole. `may_read_as` has the two exceptions, which are for flags.
import ./flag
import ./hamming { Block, distance }
import ./layout { applying_flag, staging_flag }

pub spec type Status =
  | settled  // It has been written and synced.
  | written  // It's waiting for a sync.
  | torn     // A reset or a failure came first, so no sync will settle it.

// What boots have seen of the applying flag since it was last written whole.
pub spec type Margin =
  | unknown
  | wide    // It was within 64 bits of lowered.
  | narrow  // It was, but flips have since taken it further.

// One page of the memory.
pub spec data Cell {
  block: Block,  // the last thing that was written to it
  status: Status,
  is_rewrite: Bool = false,  // whether it was settled with that block, and has had no other since
  margin: Margin = :unknown,
}

pub spec fn Cell.holds(self, block: Block) -> Bool { @status is :settled and @block == block }

pub spec fn Cell.awaits_sync(self, block: Block) -> Bool { @status is :written and @block == block }

// Nothing else has been written over this block since it was settled.
pub spec fn Cell.keeps(self, block: Block) -> Bool {
  @block == block and (@status is :settled or @is_rewrite)
}

// Could a boot find this in the page?
pub spec fn Cell.may_read_as(self, address: Int, found: Block) -> Bool {
  (if @status is :settled { hamming.has_one_flip_per_word_at_most(@block, found) })
    // Raising a raised flag again may ruin it, but doesn't happen to spell out the lowered image.
    and (if staging_flag <= address <= applying_flag and @keeps(flag.raised(address)) {
      distance(found, flag.lowered(address)) > 128
    })
    // Radiation adds at most 64 flips to what a boot saw. Once it has narrowed that margin, a reset
    // in the flag's lowering is taken only to cut the write short, and not to garble it.
    and (if address == applying_flag and @margin is not :unknown {
      distance(found, flag.lowered(applying_flag)) <= 128
    })
}

pub spec fn Cell.after_write(self, block: Block, status: Status) -> Cell {
  Cell {
    block,
    status,
    is_rewrite: @keeps(block),
    margin: if @margin is :narrow and block == flag.lowered(applying_flag) {
      :narrow
    } else {
      :unknown
    },
  }
}

pub spec fn Cell.after_sync(self) -> Cell {
  if @status is :written { Cell { block: @block, status: :settled } } else { self }
}

pub spec fn Cell.after_reset(self) -> Cell {
  if @status is :written { Cell { ..self, status: :torn } } else { self }
}

// `applying` is what the boot found in the applying flag.
pub spec fn Cell.after_boot(self, address: Int, applying: Block) -> Cell {
  if address != applying_flag { return @after_reset() }

  is_near = distance(applying, flag.lowered(applying_flag)) <= 64
  margin: Margin = if is_near { :wide } else if @margin is :unknown { :unknown } else { :narrow }
  Cell { ..@after_reset(), margin }
}
