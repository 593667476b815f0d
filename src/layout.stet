// The map from addresses to physical cells. README.md describes its format.
import settings
import ./lines { Line, Mistake }
import ./memory { Bit, max_memory_size }

pub data Cell { bank: Int, row: Int, column: Int }

// One bit of a bank, a row or a column. It's the XOR of the bits that `inputs` picks from a Bit, in
// which b0 to b2 are the lowest three, and a0 is the next.
data Term { inputs: u64, is_inverted: Bool }

// A cell's bank, row and column are side by side in one number, its key, so keys sort by bank, then
// by row, and then by column. The bank has the bits above these.
pub data Grid { row_width: Width, column_width: Width }

// The most bits that a Bit or a key can have.
pub const max_width = 51

pub type Width = Int where 0 <= it <= max_width

pub inline fn Grid.cell(self, key: Int) -> Cell {
  Cell {
    bank: key >> @column_width >> @row_width,
    row: (key >> @column_width) & ((1 << @row_width) - 1),
    column: key & ((1 << @column_width) - 1),
  }
}

// Bit 0 of the memory has the key `origin`.
pub type Layout {
  pub readonly size: Size,
  pub readonly grid: Grid,
  origin: Int,
  to_key: Wiring,
  to_bit: Wiring,
}

pub inline fn Layout.key(self, bit: Bit) -> Int { @to_key.apply(bit) ^ @origin }

pub inline fn Layout.bit(self, key: Int) -> Bit { @to_bit.apply(key ^ @origin) }

// A function in which each bit of the input flips some bits of the output. It has a table for each
// byte of the input, with the combined effect of that byte's bits.
type Wiring { tables: List<[Int; 256]> }

fn Wiring.new(effects: [u64]) -> Wiring {
  Wiring {
    tables: effects.chunks(8).map(eight => {
      var outputs = [0; 256]
      for i, effect in eight {
        for lower in 0..1 << i { outputs[(1 << i) + lower] = outputs[lower] ^ Int(effect) }
      }

      outputs
    }),
  }
}

inline fn Wiring.apply(self, input: Int) -> Int {
  var output = 0, left = input
  for outputs in @tables {
    output ^= outputs[left & 255]
    left >>= 8
  }

  output
}

// A byte's address and the bit's place in it, as in 0x1f.7.
pub fn bit_name(bit: Bit) -> Text { "0x{(bit / 8).hex(1)}.{bit % 8}" }

pub fn parse(text: Str) -> Layout {
  given = lines.split(text)
  for i, line in given {
    if line.keyword is not "size" | "bank" | "row" | "column" {
      fail line.mistake("expected size, bank, row or column")
    }

    if given[..i].any(earlier => earlier.keyword == line.keyword) {
      fail line.mistake("{line.keyword} is given twice")
    }
  }

  size = parse_size(required(given, "size"))
  width = Int(u64(size - 1).bit_width()) + 3
  bank = given.first_where(line => line.keyword == "bank")
  bank_terms = if bank is some(line) { parse_terms(line, width) } else { List<Term>() }
  row_terms = parse_terms(required(given, "row"), width)
  column_terms = parse_terms(required(given, "column"), width)

  terms = bank_terms + row_terms + column_terms
  if terms.size != width {
    message = "{size} bytes need {width} terms in all, but there are {terms.size}"
    fail Mistake { line: none, message }
  }

  effects = List.filled_by(width, i => key_of(terms, term => ((term.inputs >> i) & 1) == 1))
  Layout {
    size,
    grid: Grid { row_width: row_terms.size, column_width: column_terms.size },
    origin: Int(key_of(terms, term => term.is_inverted)),
    to_key: Wiring(effects),
    to_bit: Wiring(invert(effects)),
  }
}

fn required(given: [Line], keyword: Str) -> Line {
  given.first_where(line => line.keyword == keyword)
    else fail Mistake { line: none, message: "there's no {keyword} line" }
}

fn parse_size(line: Line) -> Size {
  if settings.SizeBase.binary.parse_size(line.rest) is some(size) and 1 <= size <= max_memory_size {
    return size
  }

  fail line.mistake("expected a size from 1 byte to 256TiB, such as 4096 or 64MiB")
}

// Reads words such as a3, ~a3^a9 and a7..a0. A Bit of this memory has `width` bits.
fn parse_terms(line: Line, width: Int) -> List<Term> {
  var terms = List<Term>()
  for word in line.rest.words() {
    if word.cut_text("..") is (first, some(last)) {
      from = parse_input(line, first, width)
      to = parse_input(line, last, width)
      if first[0] != last[0] { fail line.mistake("{word} mixes a and b") }
      for step in 0..=(to - from).abs() {
        terms.push(Term {
          inputs: u64(1) << (from + step * (to - from).sign()),
          is_inverted: false,
        })
      }
    } else {
      var inputs: u64 = 0
      for name in word.trim_prefix("~").split('^') {
        inputs ^= u64(1) << parse_input(line, name, width)
      }

      terms.push(Term { inputs, is_inverted: word.starts_with("~") })
    }
  }

  terms
}

// Returns the place in a Bit that a name such as a3 or b0 stands for.
fn parse_input(line: Line, name: Str, width: Int) -> Int {
  if name.strip_prefix("b")?.parse_digits(10) is some(n) and n < 3 { return Int(n) }
  if name.strip_prefix("a")?.parse_digits(10) is some(n) and n < width - 3 { return Int(n) + 3 }
  fail line.mistake("\"{name}\" isn't one of this memory's address bits, or b0 to b2")
}

// Has a bit for each term, with the first term's highest.
fn key_of(terms: [Term], is_set: fn(Term) -> Bool) -> u64 {
  var key: u64 = 0
  for term in terms { key = (key << 1) | u64(is_set(term)) }
  key
}

// Given how each bit of a Bit changes a key, returns how each bit of a key changes the Bit, by
// Gaussian elimination. Two bits share a cell just if an effect is the XOR of earlier ones.
fn invert(effects: [u64]) -> List<u64> {
  var basis = List<(u64, Bit)>()
  for i, effect in effects {
    (left, lower) = reduce(effect, basis)
    if left == 0 {
      fail Mistake { line: none, message: "{bit_name(lower)} and {bit_name(1 << i)} share a cell" }
    }

    basis.push((left, lower | (1 << i)))
  }

  List.filled_by(effects.size, i => u64(reduce(u64(1) << i, basis).1))
}

// Cancels what it can of `effect`, and returns the rest, and the Bit that causes what was canceled.
// Each of `basis` has an effect whose highest bit is different from the others', and its cause.
fn reduce(effect: u64, basis: [(u64, Bit)]) -> (u64, Bit) {
  var left = effect, canceled: Bit = 0
  for (known, cause) in basis {
    if (left ^ known) < left {
      left ^= known
      canceled ^= cause
    }
  }

  (left, canceled)
}
