// What each write put in the memory, and the patterns that one core makes from that.
import ./files { Image }
import ./memory { Bit }
import ./pattern { Pattern }
import ./pieces { max_read }
import ./plan { Source }

// A Pattern takes at least a window's memory, and a plan may have thousands of short ones, so each
// is made only while it's needed.
pub type Fill = short(List<u8>) | long(Pattern) | image(Image)

pub spec fn Fill.is_from(self, source: Source, folder: Path) -> Bool {
  match self {
    :short(bytes) => source is :repeat(unit) and bytes == unit
    :long(pattern) => source is :repeat(unit) and pattern.is_repeating(unit)
    :image(image) => source is :image(name) and image.is_named(folder, name)
  }
}

// A long pattern repeats through the whole memory, and isn't an excerpt.
pub spec fn Fill.is_whole(self) -> Bool {
  if self is :long(pattern) {
    every end: Size { pattern.covers(0, end) }
  } else {
    true
  }
}

// The pattern has what was written to the addresses from `start` up to `end`.
pub spec fn Fill.is_given_by(self, pattern: Pattern, start: Int, end: Int) -> Bool {
  pattern.covers(start, end) and match self {
    :short(bytes) => pattern.is_repeating(bytes)
    :long(long) => pattern == long
    :image(image) => every contents: List<u8> {
      if image.holds(contents) {
        every address in start..end { contents.get(address) == pattern.written(address) }
      }
    }
  }
}

spec fn Fill.has_value(self, bit: Bit, value: Bool) -> Bool {
  match self {
    :short(bytes) => bytes.size > 0 and value == has_bit(bytes[bit / 8 % bytes.size], bit % 8)
    :long(pattern) => value == has_bit(pattern.written(bit / 8), bit % 8)
    :image(image) => every contents: List<u8> {
      if image.holds(contents) {
        contents.get(bit / 8) is some(byte) and value == has_bit(byte, bit % 8)
      }
    }
  }
}

// The addresses from `start` up to `end` of one fill.
data FillRange { fill: Size, start: Size, end: Size }

// Keeps the latest short pattern, and the latest excerpt of a file, which are often used again.
pub type PatternCache {
  pub readonly fills: [Fill],
  short: Pattern = Pattern.repeating([0]),
  short_of: Size? = none,
  excerpt: Pattern = Pattern.repeating([0]),
  excerpt_of: FillRange? = none,
}
  claim every fill in @fills { fill.is_whole() }
  claim if @short_of is some(at) {
    @fills.get(at) is some(fill) and fill is :short(bytes) and @short.is_repeating(bytes)
  }
  claim every end: Size { @short.covers(0, end) }
  claim if @excerpt_of is some(range) { @excerpt.covers(range.start, range.end) }

// The excerpt isn't stale. A type's claim can't speak of files, so each method has to say this.
pub spec fn PatternCache.is_fresh(self) -> Bool {
  if @excerpt_of is some(range) {
    @fills.get(range.fill) is some(fill) and fill.is_given_by(@excerpt, range.start, range.end)
  }
}

pub fn PatternCache.new(fills: [Fill]) -> PatternCache {
  proved require every fill in fills { fill.is_whole() }
  claim identical(result.fills, fills)

  PatternCache { fills }
}

// Work on other addresses begins with this, so that its claims needn't rest on any earlier work.
pub fn PatternCache.drop_excerpt(edit self) {
  claim identical(@fills, old @fills) and @is_fresh()

  @excerpt_of = none
}

// Whether `get` has a fill's bytes at the addresses from `start` up to `end`.
pub fn PatternCache.has(self, fill: Size, start: Size, end: Size) -> Bool {
  require fill < @fills.size

  match @fills[fill] {
    :short(_) => @short_of == fill
    :long(_) => true
    :image(_) => @excerpt_of is some(range)
      and range.fill == fill
      and range.start <= start
      and end <= range.end
  }
}

pub fn PatternCache.get(self, fill: Size) -> read Pattern {
  require fill < @fills.size

  match @fills[fill] {
    :short(_) => @short
    :long(long) => long
    :image(_) => @excerpt
  }
}

// Makes or reads what `get` needs for the addresses from `start` up to `end`.
pub fn PatternCache.load(edit self, fill: Size, start: Size, end: Size) {
  require fill < @fills.size, start < end
  claim never uses files except [files.read]
  claim identical(@fills, old @fills)
  claim if succeeds { @has(fill, start, end) and @get(fill).covers(start, end) }
  claim if succeeds and (old self).is_fresh() {
    @is_fresh() and @fills[fill].is_given_by(@get(fill), start, end)
  }

  // So the reads under one write are all compared with the same pattern, even if its file changes.
  claim if (old self).has(fill, start, end) { @get(fill) == (old self).get(fill) }

  if @has(fill, start, end) { return }
  match @fills[fill] {
    :short(bytes) => (@short, @short_of) = (Pattern.repeating(bytes), fill)
    :long(_) => {}
    :image(image) => {
      @drop_excerpt()
      @excerpt.load_excerpt(start, end, (edit bytes) => image.read(start, edit bytes))
      @excerpt_of = FillRange { fill, start, end }
    }
  }
}

// What a fill wrote to some bits, which are in order, 64 to a mask.
pub fn PatternCache.values_of(edit self, fill: Size, bits: [Bit]) -> List<u64> {
  require fill < @fills.size
  claim never uses files except [files.read]
  claim identical(@fills, old @fills)
  claim if succeeds and bits.is_sorted() {
    result.size == bits.size.ceil_div(64)
      and every k, bit in bits { @fills[fill].has_value(bit, value_at(result, k)) }
  }

  @drop_excerpt()
  var values = List.filled(bits.size.ceil_div(64), u64(0)), done: Size = 0
  while done < bits.size {
    invariant identical(@fills, old @fills) and @is_fresh()
    invariant values.size == bits.size.ceil_div(64) and done <= bits.size
    invariant every k in done..bits.size { not value_at(values, k) }
    invariant if bits.is_sorted() {
      every k in 0..done { @fills[fill].has_value(bits[k], value_at(values, k)) }
    }

    // In a large piece the bits may be far apart, so this loads just those that one read reaches.
    start = bits[done] / 8
    end = done + bits[done..].partition_point(bit => bit / 8 < start + max_read)
    @load(fill, start, bits[end - 1] / 8 + 1)
    prove every k in done..end {
      if bits.is_sorted() {
        @fills[fill].has_value(bits[k], has_bit(@get(fill).written(bits[k] / 8), bits[k] % 8))
      }
    } by {
      prove if bits.is_sorted() { start <= bits[k] / 8 <= bits[end - 1] / 8 }
    }

    put_values(edit values, bits, done, end, @get(fill))
    done = end
  }

  values
}

spec fn value_at(values: [u64], k: Int) -> Bool { has_bit(values.get(k / 64) else 0, k % 64) }

// Adds to `values` those of the bits from position `first` up to `end`.
inline fn put_values(edit values: [u64], bits: [Bit], first: Size, end: Size, pattern: Pattern) {
  require first <= end <= bits.size
  claim every k, bit in bits {
    value_at(values, k)
      == (value_at(old values, k)
        or (first <= k < end and has_bit(pattern.written(bit / 8), bit % 8)))
  }

  // Finding a byte may take a division, so its bits share it.
  var address = -1, byte: u8 = 0
  for k in first..end {
    invariant address == -1 or byte == pattern.written(address)
    invariant every i, bit in bits {
      value_at(values, i)
        == (value_at(old values, i)
          or (first <= i < k and has_bit(pattern.written(bit / 8), bit % 8)))
    }

    bit = bits[k]
    if bit / 8 != address { (address, byte) = (bit / 8, pattern.byte_at(bit / 8)) }
    values[k / 64] |= u64((byte >> (bit % 8)) & 1) << (k % 64)
  }
}
