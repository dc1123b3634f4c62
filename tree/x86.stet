// Entries as an x86-64 processor reads them. An empty one is 0, and the others are laid out so:
//
//   bit 0        present
//   bit 1        writable
//   bit 2        user
//   bit 7        large: above level 0, the entry is a page, and not a link to a table
//   bits 12-51   the physical address
//   bit 63       no execute

import ./address { Permissions, Physical }
import ./entry { Level }

const present_bit: u64 = 1 << 0
const writable_bit: u64 = 1 << 1
const user_bit: u64 = 1 << 2
const large_bit: u64 = 1 << 7
const no_execute_bit: u64 = 1 << 63

pub fn leaf(page: Physical, permissions: Permissions, level: Level) -> u64 {
  claim if is_frame_address(page) {
    is_present(result)
      and is_large(result) == (level > 0)
      and target_of(result) == page
      and permissions_of(result) == permissions
  }

  u64(page)
    | present_bit
    | (if level > 0 { large_bit } else { 0 })
    | (if permissions.writable { writable_bit } else { 0 })
    | (if permissions.user { user_bit } else { 0 })
    | (if permissions.executable { 0 } else { no_execute_bit })
}

// The processor allows only what every entry on the way to a page allows. So a link allows
// everything, and leaves the decision to the leaf.
pub fn link(table: Physical) -> u64 {
  claim if is_frame_address(table) {
    is_present(result)
      and not is_large(result)
      and target_of(result) == table
      and permissions_of(result) == Permissions { writable: true, executable: true, user: true }
  }

  u64(table) | present_bit | writable_bit | user_bit
}

// The rest says what a processor makes of a word. It has its own numbers, so that a slip in the
// constants above can't satisfy it.

pub spec fn is_frame_address(at: Physical) -> Bool { u64(at) % 4096 == 0 and u64(at) < 1 << 52 }

// The word is present, and has none of the bits that this package doesn't use.
pub spec fn is_present(word: u64) -> Bool { word & 0x7ff0_0000_0000_0f79 == 1 }

pub spec fn is_large(word: u64) -> Bool { word & 0x80 != 0 }

pub spec fn target_of(word: u64) -> Physical { Physical(word & 0x000f_ffff_ffff_f000) }

pub spec fn permissions_of(word: u64) -> Permissions {
  Permissions { writable: word & 2 != 0, user: word & 4 != 0, executable: word >> 63 == 0 }
}
