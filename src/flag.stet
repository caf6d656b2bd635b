// A page that holds one bit for the journal: raised or lowered.
//
// A flag has just two possible images, which differ in nearly every bit. So it's read by which one
// it's near, and that corrects all that the page's Hamming codes could, and more.
import ./hamming { Block }
import ./page { Address, Page }

// One for each code word, which is the most that radiation is expected to flip.
const expected_flips = 64

// A page that's further than this from both images was being written.
const max_flips = 2 * expected_flips

pub type Reading =
  | lowered(flips: Size)
  | raised(flips: Size)
  | barely_lowered  // A reset tore a write of it, and left it near the lowered image.
  | torn            // A reset tore a write of it in any other way.

pub fn lowered(address: Address) -> Block { Page.new(address, [u8(0x55); page.capacity]).block }

pub fn raised(address: Address) -> Block { Page.new(address, [u8(0xaa); page.capacity]).block }

// Set `is_after_reset` if the other flag has already shown that there was a reset.
pub fn read(address: Address, found: Block, is_after_reset: Bool = false) -> Reading {
  (down, up) = (lowered(address), raised(address))
  is_cut_short = looks_cut_short(found, down, up, is_after_reset)

  from_lowered = hamming.distance(found, down)
  if from_lowered <= max_flips {
    return if is_cut_short { :barely_lowered } else { :lowered(from_lowered) }
  }

  from_raised = hamming.distance(found, up)
  if from_raised <= max_flips and not is_cut_short { :raised(from_raised) } else { :torn }
}

// Would this still read as lowered after a flip in every word? A flag that was lowered whole would.
pub fn is_safely_lowered(address: Address, found: Block) -> Bool {
  hamming.distance(found, lowered(address)) <= max_flips - expected_flips
}

// A flag is only written while either reading is safe. Its repair may be torn too, though, and a
// raised flag is the one that gets repaired when it matters, so a torn flag counts as raised.
pub fn Reading.is_raised(self) -> Bool { self is :raised(_) | :torn }

pub fn Reading.flips(self) -> Size {
  match self {
    :lowered(flips) | :raised(flips) => flips
    :barely_lowered | :torn => 0
  }
}

// Writes that were cut short can leave a flag as near to an image as a burst of flips does, so only
// the shape tells: each byte is from one image or the other. A burst can turn whole bytes too, but
// seldom at an end of the page, where a torn raising or lowering leaves the raised image's.
fn looks_cut_short(found: Block, down: Block, up: Block, is_after_reset: Bool) -> Bool {
  if found == down or found == up { return false }

  (bytes, down_bytes, up_bytes) = (page.to_bytes(found), page.to_bytes(down), page.to_bytes(up))
  for at in 0..page.size {
    if bytes[at] != down_bytes[at] and bytes[at] != up_bytes[at] { return false }
  }

  last = page.size - 1
  is_after_reset or bytes[0] == up_bytes[0] or bytes[last] == up_bytes[last]
}
