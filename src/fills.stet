// What each write put in the memory, and the patterns that one core makes from that.
import ./files { Image }
import ./memory { Bit }
import ./pattern { Pattern }
import ./plan { Source }

// A Pattern takes at least a window's memory, and a plan may have thousands of short ones, so each
// is made only while it's needed.
pub type Fill = short(List<u8>) | long(Pattern) | image(Image)

pub spec fn Fill.is_from(self, source: Source, folder: Path) -> Bool {
  match self {
    :short(bytes) => source is :repeat(unit) and bytes == unit
    :long(pattern) => source is :repeat(unit) and pattern.is_repeating(unit)
    :image(image) => source is :image(name) and image.is_named(folder, name)
  }
}

pub spec fn Fill.is_whole(self) -> Bool {
  if self is :long(pattern) {
    every end: Size { pattern.covers(0, end) }
  } else {
    true
  }
}

// The pattern has what was written to the addresses from `start` up to `end`.
pub spec fn Fill.is_given_by(self, pattern: Pattern, start: Int, end: Int) -> Bool {
  pattern.covers(start, end) and match self {
    :short(bytes) => pattern.is_repeating(bytes)
    :long(long) => pattern == long
    :image(image) => every contents: List<u8> {
      if image.holds(contents) {
        every address in start..end { contents.get(address) == pattern.written(address) }
      }
    }
  }
}

// The addresses from `start` up to `end` of one fill.
data Part { fill: Size, start: Size, end: Size }

// Keeps the latest short pattern, and the latest excerpt of a file, which are often used again.
pub type PatternCache {
  pub readonly fills: [Fill],
  short: Pattern = Pattern.repeating([0]),
  short_of: Size? = none,
  excerpt: Pattern = Pattern.repeating([0]),
  excerpt_of: Part? = none,
}
  claim every fill in @fills { fill.is_whole() }

// Neither of those is stale. A type's claim can't speak of files, so `load` has to say this.
pub spec fn PatternCache.is_fresh(self) -> Bool {
  (if @short_of is some(at) {
    @fills.get(at) is some(:short(bytes))
      and @short.is_repeating(bytes)
      and every end: Size { @short.covers(0, end) }
  })
    and if @excerpt_of is some(part) {
      @fills.get(part.fill) is some(fill)
        and fill is :image(_)
        and fill.is_given_by(@excerpt, part.start, part.end)
    }
}

pub fn PatternCache.new(fills: [Fill]) -> PatternCache {
  proved require every fill in fills { fill.is_whole() }
  claim identical(result.fills, fills) and result.is_fresh()

  PatternCache { fills }
}

// Whether `get` has a fill's bytes at the addresses from `start` up to `end`.
pub fn PatternCache.has(self, fill: Size, start: Size, end: Size) -> Bool {
  require fill < @fills.size

  match @fills[fill] {
    :short(_) => @short_of == fill
    :long(_) => true
    :image(_) =>
      @excerpt_of is some(part) and part.fill == fill and part.start <= start and end <= part.end
  }
}

pub fn PatternCache.get(self, fill: Size) -> read Pattern {
  require fill < @fills.size

  match @fills[fill] {
    :short(_) => @short
    :long(long) => long
    :image(_) => @excerpt
  }
}

// Makes or reads what `get` needs for the addresses from `start` up to `end`.
pub fn PatternCache.load(edit self, fill: Size, start: Size, end: Size) {
  require fill < @fills.size, start < end
  claim never uses files except [files.read]
  claim identical(@fills, old @fills)
  claim if succeeds { @has(fill, start, end) }
  claim if succeeds and (old self).is_fresh() {
    @is_fresh() and @fills[fill].is_given_by(@get(fill), start, end)
  }

  // So the reads under one write are all compared with the same pattern, even if its file changes.
  claim if (old self).has(fill, start, end) { @get(fill) == (old self).get(fill) }

  if @has(fill, start, end) { return }
  match @fills[fill] {
    :short(bytes) => (@short, @short_of) = (Pattern.repeating(bytes), fill)
    :long(_) => {}
    :image(image) => {
      @excerpt_of = none
      @excerpt.load_excerpt(start, end, (edit bytes) => image.read(start, edit bytes))
      @excerpt_of = Part { fill, start, end }
    }
  }
}

// What was written to some bits, which are in order, 64 to a mask.
pub fn Fill.values_of(self, bits: [Bit], edit buffer: [u8]) -> List<u64> {
  var values = List.filled(bits.size.ceil_div(64), u64(0))

  // The buffer has an image's bytes from `start` up to `end`.
  var start: Size = 0, end: Size = 0
  for k, bit in bits {
    address = bit / 8
    byte = match self {
      :short(bytes) => bytes[address % bytes.size]
      :long(pattern) => pattern.byte_at(address)
      :image(image) => {
        if address >= end {
          (start, end) = (address, min(address + buffer.size, bits[bits.size - 1] / 8 + 1))
          image.read(start, edit buffer[..end - start])
        }

        buffer[address - start]
      }
    }

    values[k / 64] |= u64((byte >> (bit % 8)) & 1) << (k % 64)
  }

  values
}
