import random
import ./layout { Cell, Width }

// Each bank is a square, whose rows and columns have `width` bits.
fn label_cells(cells: [Cell], width: Width, reach: Size) -> List<u32> {
  tagged = cells.map(cell => {
    (u64((((cell.bank << width) | cell.row) << width) | cell.column) << tag_width)
      | u64(1000 * (cell.column % 9))
  })

  label(tagged, Grid { row_width: width, column_width: width }, reach)
}

// Draws the groups of the #s in a picture, with a letter for each. A / ends a row, and a | a bank.
fn lettered(picture: Str, reach: Size) -> Text {
  var cells = List<Cell>(), at = Cell { bank: 0, row: 0, column: 0 }
  for c in picture.bytes {
    if c == '#' { cells.push(at) }
    at = match c {
      '|' => Cell { bank: at.bank + 1, row: 0, column: 0 }
      '/' => Cell { ..at, row: at.row + 1, column: 0 }
      else => Cell { ..at, column: at.column + 1 }
    }
  }

  labels = label_cells(cells, 4, reach)
  var drawn = "", next = 0
  for c in picture.bytes {
    drawn.push(if c == '#' { 'a' + u8(labels[next]) } else { c })
    next += Int(c == '#')
  }

  drawn
}

test lettered {
  "", 1        => ""
  "##.#", 1    => "aa.c"
  "##.#", 2    => "aa.a"
  "##", 0      => "ab"
  "#.#/.#.", 1 => "a.a/.a."
  "..#/#..", 1 => "..a/b.."
  "#/./#", 1   => "a/./b"
  "#/./#", 2   => "a/./a"
  "#|#", 9     => "a|b"
}

test "the groups are those found by trying every pair" (seed: u32) {
  var rng = random.new(seed), cells = List<Cell>()
  reach = rng.below(4)
  odds = rng.between(2, 16)
  for n in 0..2 * 16 * 16 {
    if rng.below(odds) == 0 {
      cells.push(Cell { bank: n / 256, row: n / 16 % 16, column: n % 16 })
    }
  }

  expect_groups_of_pairs(cells, 4, reach)
}

test "at a wide reach, cells about that far apart are grouped as trying every pair groups them" (
  seed: u32,
) {
  var rng = random.new(seed), cells = List<Cell>()
  reach = rng.between(max_narrow_reach, 30)
  odds = rng.between(reach * reach / 2, 3 * reach * reach) + 30
  for n in 0..2 * 64 * 64 {
    if rng.below(odds) == 0 {
      cells.push(Cell { bank: n / 4096, row: n / 64 % 64, column: n % 64 })
    }
  }

  expect_groups_of_pairs(cells, 6, reach)
}

fn expect_groups_of_pairs(cells: [Cell], width: Width, reach: Size) {
  var expected = List.filled_by(cells.size, i => i)
  for i, a in cells {
    for j, b in cells {
      if a.bank == b.bank and max((a.row - b.row).abs(), (a.column - b.column).abs()) <= reach {
        (low, high) = (min(expected[i], expected[j]), max(expected[i], expected[j]))
        if low != high {
          expected = expected.map(each => if each == high { low } else { each })
        }
      }
    }
  }

  expect label_cells(cells, width, reach).map(each => Int(each)) == expected
}
