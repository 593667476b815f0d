// How a memory's bytes and bits are numbered.

// 256 TiB, which leaves room in an Int to number every bit.
pub const max_memory_size = 1 << 48

pub type Address = Int where 0 <= it < max_memory_size

// Eight times a byte's address, plus the bit's place in it, where 0 is the least significant.
pub type Bit = Int where 0 <= it < 8 * max_memory_size
