// What a write put in the memory.
import ./scan { max_window }

// Some bytes that repeat from address `start` on. `bytes` goes on for a window past its first
// period, so that a window which starts anywhere in that period is one slice.
pub type Pattern { start: Size, bytes: List<u8>, period: Size }
  where period > 0 and bytes.size == period + max_window

pub fn Pattern.repeating(take unit: List<u8>) -> Pattern {
  require unit.size > 0

  period = unit.size
  unit.reserve(max_window)
  while unit.size < period + max_window {
    unit.append(copy unit[..min(unit.size, period + max_window - unit.size)])
  }

  Pattern { start: 0, bytes: unit, period }
}

// Reuses this pattern's memory for a part of another, which only answers for the addresses from
// `start` up to `end`. `load` supplies their bytes.
pub fn Pattern.into_excerpt<E>(
  take self,
  start: Size,
  end: Size,
  load: fn(edit [u8]) fails E,
) -> Pattern {
  require start < end

  var bytes = take @bytes
  bytes.grow_to(end - start + max_window, 0)
  bytes.truncate(end - start + max_window)
  load(edit bytes[..end - start])
  Pattern { start, bytes, period: end - start }
}

// The bytes that were written from `address` on.
pub fn Pattern.window(self, address: Size, size: Size) -> [u8] {
  require size <= max_window

  @bytes[@position(address)..][..size]
}

pub inline fn Pattern.byte_at(self, address: Size) -> u8 { @bytes[@position(address)] }

// Division is slow, and the usual patterns don't need it.
inline fn Pattern.position(self, address: Size) -> Size {
  offset = address - @start
  if @period.is_power_of_two() { return offset & (@period - 1) }
  if offset < @period { offset } else { offset % @period }
}
