import io
import random
import system { FakeDisk }

with Fs, Disk, FileInfo, FileControl = FakeDisk.new()

const memory_size = 40

type Place = Int where 0 <= it < 8 * memory_size

// Which of the test's fills to look in, and for which bits.
data Lookup { fill: Size, bits: List<Place> } where fill < 5 and bits.size > 0

test "a fill's bits are as they were written, whatever was looked up before" (
  lookups: List<Lookup>,
) {
  var rng = random.new(1)
  units = [1, 3, 7, memory_size, memory_size].map(size => rng.bytes(size))
  io.make_folders("d")
  io.save("d/a", units[3])
  io.save("d/b", units[4])
  fills: List<Fill> = [
    :short(units[0]),
    :short(units[1]),
    :long(Pattern.repeating(units[2])),
    :image(Image.open("d", "a", memory_size, stays_open: true)),
    :image(Image.open("d", "b", memory_size, stays_open: false)),
  ]

  var cache = PatternCache(fills)
  for lookup in lookups {
    bits: List<Bit> = lookup.bits.sorted().map(place => Bit(place))
    unit = units[lookup.fill]
    values = cache.values_of(lookup.fill, bits)
    for k, bit in bits {
      expect ((values[k / 64] >> (k % 64)) & 1) == ((unit[bit / 8 % unit.size] >> (bit % 8)) & 1)
    }
  }
}

test "an excerpt is used again only if it has every address that's asked for" {
  io.make_folders("d")
  io.save("d/a", "abcdefgh")
  fills: List<Fill> = [:image(Image.open("d", "a", 8, stays_open: true))]
  var cache = PatternCache(fills)
  cache.load(0, 2, 6)
  (start, end) = (each(1, 2, 3), each(5, 6, 7))
  expect cache.has(0, start, end) == (start >= 2 and end <= 6)
  cache.load(0, start, end)
  expect cache.get(0).window(start, end - start) == "abcdefgh".bytes[start..end]
}

test "bits of a pattern file are found on each side of the end of one read" {
  addresses = [3, max_read + 2, max_read + 3, 2 * max_read + 4]
  var contents = List.filled(2 * max_read + 5, u8(0))
  for address in addresses { contents[address] = 1 }
  io.make_folders("d")
  io.save("d/a", contents)
  fills: List<Fill> = [:image(Image.open("d", "a", contents.size, stays_open: true))]
  var cache = PatternCache(fills)
  bits: List<Bit> = addresses.flat_map(address => [Bit(8 * address), Bit(8 * address + 1)])
  expect cache.values_of(0, bits) == [0b01_01_01_01]
}
