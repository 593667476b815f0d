// What a write put in the memory.
import ./scan { max_window }

// Some bytes that repeat from address `start` on. `bytes` goes on for a window past its first
// period, so that a window which starts anywhere in that period is one slice.
pub type Pattern { start: Size, bytes: List<u8>, period: Size }
  where period > 0 and bytes.size == period + max_window

// The byte that was written at an address.
pub spec fn Pattern.written(self, address: Int) -> u8 {
  @bytes[(address - @start).floor_mod(@period)]
}

// An excerpt has only some addresses, and a pattern that repeats has them all.
pub spec fn Pattern.covers(self, start: Int, end: Int) -> Bool {
  @start <= start and (end <= @start + @period or repeats(@bytes, @bytes[..@period]))
}

spec fn repeats(bytes: [u8], unit: [u8]) -> Bool {
  unit.size > 0 and every i in 0..bytes.size { bytes[i] == unit[i % unit.size] }
}

pub spec fn Pattern.is_repeating(self, unit: [u8]) -> Bool {
  @start == 0 and @period == unit.size and repeats(@bytes, unit)
}

pub fn Pattern.repeating(take unit: List<u8>) -> Pattern {
  require unit.size > 0
  claim result.is_repeating(old unit)
  claim every end: Size { result.covers(0, end) }
  claim every address: Size {
    result.written(address) == (old unit)[address % old unit.size]
  }

  period = unit.size
  unit.reserve(max_window)
  while unit.size < period + max_window {
    invariant unit.size >= period and repeats(unit, old unit)
    invariant unit.size % period == 0 or unit.size == period + max_window

    prove every i in 0..unit.size { (unit.size + i) % period == i % period }
    unit.append(copy unit[..min(unit.size, period + max_window - unit.size)])
  }

  Pattern { start: 0, bytes: unit, period }
}

// Reuses this pattern's memory for a part of another, which only answers for the addresses from
// `start` up to `end`. `load` supplies their bytes.
pub fn Pattern.load_excerpt<E>(edit self, start: Size, end: Size, load: fn(edit [u8]) fails E) {
  require start < end
  claim if succeeds { @covers(start, end) }

  (@start, @period) = (start, end - start)
  @bytes.grow_to(@period + max_window, 0)
  @bytes.truncate(@period + max_window)
  load(edit @bytes[..@period])
}

// The bytes that were written from `address` on.
pub fn Pattern.window(self, address: Size, size: Size) -> [u8] {
  require size <= max_window
  claim result.size == size
  claim if @covers(address, address + size) {
    every i in 0..size { result[i] == @written(address + i) }
  }

  @bytes[@position(address)..][..size]
}

pub inline fn Pattern.byte_at(self, address: Size) -> u8 {
  claim result == @written(address)

  @bytes[@position(address)]
}

// Division is slow, and the usual patterns don't need it.
inline fn Pattern.position(self, address: Size) -> Size {
  require address >= @start
  claim result == (address - @start) % @period

  offset = address - @start
  if @period.is_power_of_two() { return offset & (@period - 1) }
  if offset < @period { offset } else { offset % @period }
}
