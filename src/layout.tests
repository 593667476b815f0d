import random

fn place(map: Str, address: Int, bit: Int) -> (Int, Int, Int) {
  layout = parse(map)
  cell = layout.grid.cell(layout.key(8 * address + bit))
  expect layout.bit(layout.key(8 * address + bit)) == 8 * address + bit
  (cell.bank, cell.row, cell.column)
}

const interleaved = "size 256\nbank a7\nrow a6..a2\ncolumn b2..b0 a1 a0"

test place {
  interleaved, 0x00, 0                           => (0, 0, 0)
  interleaved, 0x01, 0                           => (0, 0, 1)
  interleaved, 0x00, 1                           => (0, 0, 4)
  interleaved, 0x8e, 7                           => (1, 3, 30)
  "size 4\nrow a0..a1\ncolumn b0..b2", 1, 3      => (0, 2, 6)
  "size 3\nrow a1 a0^a1\ncolumn b2 b1 ~b0", 2, 0 => (0, 3, 1)
  "size 256TiB\nrow a47..a20\ncolumn a19..a0 b2..b0", 0xffff_ffff_ffff, 7 => (0, 0xfffffff, 0x7fffff)
}

fn refusal(map: Str) -> Text {
  _ = parse(map) catch mistake { return "{mistake.line else 0}: {mistake.message}" }
  "accepted"
}

test refusal {
  ""                                      => "0: there's no size line"
  "size 2\nrow a0"                        => "0: there's no column line"
  "size 2\nrows a0"                       => "2: expected size, bank, row or column"
  "size 2\nrow a0\nrow b0"                => "3: row is given twice"
  "size 0"                                => "1: expected a size from 1 byte to 256TiB, such as 4096 or 64MiB"
  "size 257TiB"                           => "1: expected a size from 1 byte to 256TiB, such as 4096 or 64MiB"
  "size 2\nrow a1"                        => `2: "a1" isn't one of this memory's address bits, or b0 to b2`
  "size 2\nrow b3"                        => `2: "b3" isn't one of this memory's address bits, or b0 to b2`
  "size 2\nrow a0^"                       => `2: "" isn't one of this memory's address bits, or b0 to b2`
  "size 2\nrow a0..b0"                    => "2: a0..b0 mixes a and b"
  "size 2\nrow a0\ncolumn b1 b0"          => "0: 2 bytes need 4 terms in all, but there are 3"
  "size 2\nrow a0^b0\ncolumn b2 b1 b0^a0" => "0: 0x0.1 and 0x1.0 share a cell"
  "size 2\nrow a0^a0\ncolumn b2..b0"      => "0: 0x0.0 and 0x1.0 share a cell"
}

// A term of a map of 3 or 4 bytes, as a bit for each of b0, b1, b2, a0 and a1.
type Inputs = u8 where 1 <= it < 32

test "a map is accepted just if each bit has its own cell" (terms: [Inputs; 5], is_full: Bool) {
  size = if is_full { 4 } else { 3 }
  names = ["b0", "b1", "b2", "a0", "a1"]
  words = terms.map(term => {
    List.filled_by(5, i => i).filter(i => ((term >> i) & 1) == 1).map(i => names[i]).join("^")
  })

  cells = List.filled_by(8 * size, bit => {
    values = terms.map(term => Int((term & u8(bit)).count_ones()) % 2)
    Cell { bank: values[0], row: 2 * values[1] + values[2], column: 2 * values[3] + values[4] }
  })

  map = "size {size}\nbank {words[0]}\nrow {words[1..3].join(" ")}\ncolumn {words[3..].join(" ")}"
  if Set.of(cells).size < cells.size {
    expect refusal(map).ends_with("share a cell")
  } else {
    layout = parse(map)
    expect List.filled_by(cells.size, bit => layout.grid.cell(layout.key(bit))) == cells
    for bit in 0..cells.size { expect layout.bit(layout.key(bit)) == bit }
  }
}

// A map with one row, and a term for each mask of a Bit's bits.
fn one_row_map(terms: [u64]) -> Text {
  names = List.filled_by(terms.size, i => if i < 3 { "b{i}" } else { "a{i - 3}" })
  words = terms.map(term => {
    List
      .filled_by(terms.size, i => i)
      .filter(i => ((term >> i) & 1) == 1)
      .map(i => names[i])
      .join("^")
  })

  "size {1 << (terms.size - 3)}\nrow\ncolumn {words.join(" ")}"
}

test "a scrambled map of any width is followed both ways, or refused if it shares a cell" (
  seed: u32,
) {
  var rng = random.new(seed)
  width = rng.between(4, max_width)

  // XORing one term into another leaves each bit its own cell.
  var terms = List.filled_by(width, i => u64(1) << i)
  for _ in 0..3 * width {
    (a, b) = (rng.below(width), rng.below(width))
    if a != b { terms[a] ^= terms[b] }
  }

  layout = parse(one_row_map(terms))
  for _ in 0..20 {
    bit = rng.below(1 << width)
    var key = 0
    for term in terms { key = 2 * key + (term & u64(bit)).count_ones() % 2 }
    expect layout.key(bit) == key and layout.bit(key) == bit
  }

  terms[0] = terms[1] ^ terms[width - 1]
  expect refusal(one_row_map(terms)).ends_with("share a cell")
}
