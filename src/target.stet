// The part of the memory that a test's beam was aimed at.
import ./memory { Bit }

// The addresses of its first and last bytes.
pub data Target { first: Size, last: Size } where first <= last

pub fn Target.whole(memory_size: Size) -> Target { Target { first: 0, last: memory_size - 1 } }

pub fn Target.bytes(self) -> Int { @last - @first + 1 }

pub inline fn Target.has(self, bit: Bit) -> Bool { 8 * @first <= bit < 8 * (@last + 1) }
