// Where things are in the memory, by page address.
import ./page { Address }

pub const staging_flag = 1
pub const applying_flag = 2
pub type Flag = Address where staging_flag <= it <= applying_flag

pub const manifest = 3
pub const first_slot = 4
pub const slot_count = 59
pub const journal_end = first_slot + slot_count  // one past the journal's last page

// The two copies of the state are kept apart, with the journal between them.
pub const first_state_copy = 0
pub const second_state_copy = journal_end
pub const state_copies: [Address; 2] = [first_state_copy, second_state_copy]

pub const first_log_page = second_state_copy + 1

pub fn is_in_journal(address: Address) -> Bool { staging_flag <= address < journal_end }
