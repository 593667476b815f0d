// What a write put in the memory.

// The most bytes that are compared at a time. Both sides then fit in a core's cache.
pub const max_window = 128 * 1024

// Some bytes that repeat from address 0 to the end of the memory. `bytes` goes on for a window past
// its first period, so that a window which starts anywhere in that period is one slice.
pub type Pattern { bytes: List<u8>, period: Size }
  where period > 0 and bytes.size == period + max_window

pub fn Pattern.repeating(take unit: List<u8>) -> Pattern {
  require unit.size > 0

  period = unit.size
  unit.reserve(max_window)
  while unit.size < period + max_window {
    unit.append(copy unit[..min(unit.size, period + max_window - unit.size)])
  }

  Pattern { bytes: unit, period }
}

// The bytes that were written from `start` on.
pub fn Pattern.window(self, start: Size, size: Size) -> [u8] {
  require size <= max_window

  @bytes[start % @period..][..size]
}

pub fn Pattern.byte_at(self, address: Size) -> u8 { @bytes[address % @period] }
