// A page that holds one bit for the journal: raised or lowered.
//
// A flag has just two possible images, which differ in nearly every bit. So it's read by which one
// it's near, and that corrects all that the page's Hamming codes could, and more.
import ./hamming { Block }
import ./page { Address, Page }

// Two for each code word. A page that's further than this from both images was being written.
const max_flips = 128

pub type Reading =
  | lowered(flips: Size)
  | raised(flips: Size)
  | barely_lowered  // A reset tore a write of it, and left it near the lowered image.
  | torn            // A reset tore a write of it in any other way.

pub fn lowered(address: Address) -> Block { Page.new(address, [u8(0x55); page.capacity]).block }

pub fn raised(address: Address) -> Block { Page.new(address, [u8(0xaa); page.capacity]).block }

pub fn read(address: Address, found: Block) -> Reading {
  (down, up) = (lowered(address), raised(address))
  is_cut_short = is_spliced(found, down, up) or is_spliced(found, up, down)

  from_lowered = hamming.distance(found, down)
  if from_lowered <= max_flips {
    return if is_cut_short { :barely_lowered } else { :lowered(from_lowered) }
  }

  from_raised = hamming.distance(found, up)
  if from_raised <= max_flips and not is_cut_short { :raised(from_raised) } else { :torn }
}

// A flag is only written while either reading is safe. Its repair may be torn too, though, and a
// raised flag is the one that gets repaired when it matters, so a torn flag counts as raised.
pub fn Reading.is_raised(self) -> Bool { self is :raised(_) | :torn }

pub fn Reading.flips(self) -> Size {
  match self {
    :lowered(flips) | :raised(flips) => flips
    :barely_lowered | :torn => 0
  }
}

// Is this the first bytes of one image and the rest of the other? A write that stopped within a few
// bytes of either end is as near to an image as a burst of flips is, and only this shape tells.
fn is_spliced(found: Block, head: Block, tail: Block) -> Bool {
  if found == head or found == tail { return false }

  (bytes, head_bytes) = (page.to_bytes(found), page.to_bytes(head))
  var cut = 0
  while bytes[cut] == head_bytes[cut] { cut += 1 }
  bytes[cut..] == page.to_bytes(tail)[cut..]
}
