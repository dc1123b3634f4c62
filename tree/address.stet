// Addresses and permissions, as callers give them.

// These are separate types so that passing one in place of the other doesn't compile.
pub type Virtual = distinct u64
pub type Physical = distinct u64

// A mapped page can always be read. Everything else has to be asked for.
pub data Permissions { writable: Bool = false, executable: Bool = false, user: Bool = false }

pub const page_bits = 12
pub const page_bytes: u64 = 1 << page_bits

// Physical addresses have 52 bits. A frame is 4 KiB of physical memory.
pub const frame_count = 1 << (52 - page_bits)
pub type Frame = Int where 0 <= it < frame_count

pub fn frame_address(frame: Frame) -> Physical { Physical(u64(frame) << page_bits) }
