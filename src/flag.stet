// A page that holds one bit for the journal: raised or lowered.
//
// A flag has just two possible images, which differ in nearly every bit. So it's read by which one
// it's near, and that corrects all that the page's Hamming codes could, and more.
import ./hamming { Block }
import ./layout { Flag, applying_flag, staging_flag }
import ./page { Page }

// One for each code word, which is the most that radiation is expected to flip.
const expected_flips = 64

// A page that's further than this from both images was being written.
const max_flips = 2 * expected_flips

pub type Reading =
  | lowered(flips: Size)
  | raised(flips: Size)
  | barely_lowered  // A reset tore a write of it, and left it near the lowered image.
  | torn            // A reset tore a write of it in any other way.

const lowered_images = [image(staging_flag, 0x55), image(applying_flag, 0x55)]
const raised_images = [image(staging_flag, 0xaa), image(applying_flag, 0xaa)]

fn image(address: Flag, byte: u8) -> Block { Page.new(address, [byte; page.capacity]).block }

pub fn lowered(address: Flag) -> Block { lowered_images[address - staging_flag] }

pub fn raised(address: Flag) -> Block { raised_images[address - staging_flag] }

proof fn is_near_one_image_at_most(address: Flag, found: Block) {
  claim hamming.distance(found, lowered(address)) > max_flips
    or hamming.distance(found, raised(address)) > max_flips

  hamming.opposite_rows_are_far_apart(lowered(address), raised(address), 2, 7)

  hamming.triangle_inequality(found, lowered(address), raised(address))
}

// Each byte is from one image or the other, as after any number of writes that were cut short.
pub spec fn is_mixture(address: Flag, found: Block) -> Bool {
  every at in 0..page.size {
    page.to_bytes(found)[at] == page.to_bytes(lowered(address))[at]
      or page.to_bytes(found)[at] == page.to_bytes(raised(address))[at]
  }
}

// Set `is_after_reset` if the other flag has already shown that there was a reset.
pub fn read(address: Flag, found: Block, is_after_reset: Bool = false) -> Reading {
  claim never panics

  // One flipped bit per code word never changes a flag. The flips are counted exactly, unless a
  // reset could have left the very same bits.
  claim if hamming.has_one_flip_per_word_at_most(lowered(address), found) {
    not result.is_raised()
      and (result == :lowered(hamming.distance(found, lowered(address)))
        or is_mixture(address, found))
  }

  claim if hamming.has_one_flip_per_word_at_most(raised(address), found) {
    result.is_raised()
      and (result == :raised(hamming.distance(found, raised(address)))
        or is_mixture(address, found))
  }

  claim result.is_raised() == (hamming.distance(found, lowered(address)) > max_flips)

  // Any damage at all is noticed, so that it gets repaired.
  claim (result == :lowered(0)) == (found == lowered(address))

  proof is_near_one_image_at_most(address, found)
  (down, up) = (lowered(address), raised(address))
  is_cut_short = looks_cut_short(found, down, up, is_after_reset)

  from_lowered = hamming.distance(found, down)
  if from_lowered <= max_flips {
    is_torn = is_cut_short or looks_torn_and_struck(found, down, up)
    return if is_torn { :barely_lowered } else { :lowered(from_lowered) }
  }

  from_raised = hamming.distance(found, up)
  is_torn = from_raised > max_flips or is_cut_short or looks_torn_and_struck(found, up, down)
  if is_torn { :torn } else { :raised(from_raised) }
}

// Would this still read as lowered after a flip in every word? A flag that was lowered whole would.
pub fn is_safely_lowered(address: Flag, found: Block) -> Bool {
  claim if hamming.has_one_flip_per_word_at_most(lowered(address), found) { result }

  hamming.distance(found, lowered(address)) <= max_flips - expected_flips
}

// A flag is only written while either reading is safe. Its repair may be torn too, though, and a
// raised flag is the one that gets repaired when it matters, so a torn flag counts as raised.
pub fn Reading.is_raised(self) -> Bool { self is :raised(_) | :torn }

pub fn Reading.flips(self) -> Size {
  match self {
    :lowered(flips) | :raised(flips) => flips
    :barely_lowered | :torn => 0
  }
}

// Writes that were cut short can leave a flag as near to an image as a burst of flips does, so only
// the shape tells: each byte is from one image or the other. A burst can turn whole bytes too, but
// seldom at an end of the page, where a torn raising or lowering leaves the raised image's.
fn looks_cut_short(found: Block, down: Block, up: Block, is_after_reset: Bool) -> Bool {
  if found == down or found == up { return false }

  (bytes, down_bytes, up_bytes) = (page.to_bytes(found), page.to_bytes(down), page.to_bytes(up))
  for at in 0..page.size {
    if bytes[at] != down_bytes[at] and bytes[at] != up_bytes[at] { return false }
  }

  last = page.size - 1
  is_after_reset or bytes[0] == up_bytes[0] or bytes[last] == up_bytes[last]
}

// Flips spoil that shape. But if one in each word can't account for the damage to the `near` image,
// and fewer can once a write is cut short, there was a reset too.
fn looks_torn_and_struck(found: Block, near: Block, far: Block) -> Bool {
  claim if not hamming.has_one_flip_per_word_at_most(near, found) and not result {
    every cut in 0..=page.size {
      not explains_better(spliced(near, far, cut), near, found)
        and not explains_better(spliced(far, near, cut), near, found)
    }
  }

  if not hamming.has_double_flip(near, found) { return false }

  for cut in 0..=page.size {
    if explains_better(spliced(near, far, cut), near, found) { return true }
    if explains_better(spliced(far, near, cut), near, found) { return true }
  }

  false
}

fn explains_better(torn: Block, whole: Block, found: Block) -> Bool {
  hamming.distance(found, torn) < hamming.distance(found, whole)
    and not hamming.has_double_flip(torn, found)
}

fn spliced(head: Block, tail: Block, cut: Size) -> Block {
  require cut <= page.size

  claim page.to_bytes(result) == cut_short(head, page.to_bytes(tail), cut)

  var bytes = page.to_bytes(tail)
  bytes[..cut].copy_from(page.to_bytes(head)[..cut])
  page.from_bytes(bytes)
}

// What a write of `image` leaves if a reset stops it after `cut` bytes.
spec fn cut_short(image: Block, over: [u8], cut: Int) -> [u8] {
  require over.size == page.size, 0 <= cut <= page.size

  page.to_bytes(image)[..cut] + over[cut..]
}

spec fn image_of(address: Flag, is_up: Bool) -> Block {
  if is_up { raised(address) } else { lowered(address) }
}

// Two resets in a row are never blamed on radiation, wherever they cut two writes of a flag. Only a
// raising that's torn, and then undone by a lowering that's torn sooner, needs the other flag's
// word.
pub proof fn two_tears_are_not_flips(
  address: Flag,
  was_up: Bool,
  first_cut: Size,
  is_second_up: Bool,
  second_cut: Size,
  found: Block,
  is_after_reset: Bool,
) {
  require first_cut <= page.size, second_cut <= page.size
  require is_after_reset or was_up or is_second_up

  spec whole = page.to_bytes(image_of(address, was_up))
  spec torn = cut_short(image_of(address, not was_up), whole, first_cut)

  require page.to_bytes(found) == cut_short(image_of(address, is_second_up), torn, second_cut)

  claim read(address, found, is_after_reset).flips() == 0

  page.bytes_tell_blocks_apart(found, lowered(address))
  page.bytes_tell_blocks_apart(found, raised(address))
  prove is_mixture(address, found)
  spec bytes = page.to_bytes(found)
  spec up = page.to_bytes(raised(address))
  prove is_after_reset
    or bytes[0] == up[0]
    or bytes[page.size - 1] == up[page.size - 1]
    or found == lowered(address)
}

// Nor is radiation blamed for more than it did to a flag that a reset had torn, unless it could
// have left the very same bits by itself.
pub proof fn struck_tear_is_not_flips(
  address: Flag,
  was_up: Bool,
  cut: Size,
  torn: Block,
  found: Block,
  is_after_reset: Bool,
) {
  require cut <= page.size

  spec whole = page.to_bytes(image_of(address, was_up))

  require page.to_bytes(torn) == cut_short(image_of(address, not was_up), whole, cut)
  require hamming.has_one_flip_per_word_at_most(torn, found)

  claim read(address, found, is_after_reset).flips() <= hamming.distance(found, torn)
    or hamming.has_one_flip_per_word_at_most(lowered(address), found)
    or hamming.has_one_flip_per_word_at_most(raised(address), found)

  page.bytes_tell_blocks_apart(
    torn,
    spliced(image_of(address, not was_up), image_of(address, was_up), cut),
  )
}
