// Entries as an x86-64 processor reads them. An empty one is 0, and the others are laid out so:
//
//   bit 0        present
//   bit 1        writable
//   bit 2        user
//   bit 7        large: above level 0, the entry is a page, and not a link to a table
//   bits 12-51   the physical address
//   bit 63       no execute

import ./address { Permissions, Physical }
import ./entry { Level }

const present_bit: u64 = 1 << 0
const writable_bit: u64 = 1 << 1
const user_bit: u64 = 1 << 2
const large_bit: u64 = 1 << 7
const no_execute_bit: u64 = 1 << 63

pub fn leaf(page: Physical, permissions: Permissions, level: Level) -> u64 {
  u64(page)
    | present_bit
    | (if level > 0 { large_bit } else { 0 })
    | (if permissions.writable { writable_bit } else { 0 })
    | (if permissions.user { user_bit } else { 0 })
    | (if permissions.executable { 0 } else { no_execute_bit })
}

// The processor allows only what every entry on the way to a page allows. So a link allows
// everything, and leaves the decision to the leaf.
pub fn link(table: Physical) -> u64 { u64(table) | present_bit | writable_bit | user_bit }
