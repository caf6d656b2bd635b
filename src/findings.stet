// What the engine reports about the damage that it meets.
import ./page { Address }

pub type Finding =
  | corrected(Address, bits: Size)  // Radiation, which the codes undid.
  | rebuilt(Address)  // Radiation beyond the codes, in a page that could be made anew.
  | lost(Address)  // Radiation beyond repair.
  | recovered  // A reset, after the journal had the whole write.
  | abandoned  // A reset, before the write had changed anything.
  | undone  // A reset, between the commits of a long append.

pub fn Finding.line(self) -> Text {
  match self {
    :corrected(address, bits) => "page {address}: corrected {bits.with_noun("bit", "bits")}"
    :rebuilt(address) => "page {address}: too damaged to correct, but rebuilt with nothing lost"
    :lost(address) => "page {address}: beyond repair"
    :recovered => "reset: recovered an interrupted write from the journal"
    :abandoned => "reset: abandoned a write that hadn't changed anything yet"
    :undone => "reset: undid an append that had only been partly stored"
  }
}
