// Groups cells that are physical neighbors.
import masks
import sorted { SortedMap }
import ./layout { Grid, max_width }

// A cell's key, with a tag in the bits below it that's for the caller's use.
pub type Tagged = u64

pub const tag_width = 64 - max_width

pub inline fn key_of(cell: Tagged) -> Int { Int(cell >> tag_width) }

// Unless the flips are crowded, a cell's earlier neighbors are among this many cells before it.
const lookback = 8

// Up to this reach, a cell has so few neighbors that it's quickest to visit them all.
const max_narrow_reach = 4

// Gives each cell the position of the first cell in its group. Two cells are neighbors if they're
// in one bank, and at most `reach` rows and `reach` columns apart. A group has all of its members'
// neighbors. The cells have to be in order.
pub fn label(cells: [Tagged], grid: Grid, reach: Size) -> List<u32> {
  // Each cell points to an earlier one in its group, or else to itself.
  var parents = if reach <= max_narrow_reach {
    join_all_neighbors(cells, grid, reach)
  } else {
    join_nearest_neighbors(cells, grid, reach)
  }

  for i in 0..parents.size { parents[i] = parents[parents[i]] }
  parents
}

// A cell's earlier neighbors on one side are all neighbors of each other, so it's enough to join
// the one whose column is nearest on each side. The time for that doesn't grow with the reach.
fn join_nearest_neighbors(cells: [Tagged], grid: Grid, reach: Size) -> List<u32> {
  var parents = List.filled_by(cells.size, i => u32(i))

  // The position of each column's latest cell, among those from `oldest` on, whose rows are in
  // reach.
  var latest = SortedMap<Int, Size>(), oldest: Size = 0
  for i, tagged in cells {
    key = key_of(tagged)
    cell = grid.cell(key)
    loop {
      other = grid.cell(key_of(cells[oldest]))
      if other.bank == cell.bank and cell.row - other.row <= reach { break }
      if latest.get(other.column) == oldest { _ = latest.remove(other.column) }
      oldest += 1
    }

    left = latest.iter().at_most(cell.column).descending().first()?.value
    right = latest.iter().greater_than(cell.column).first()?.value
    for nearest in [left, right] {
      if nearest is some(j) and are_neighbors(key_of(cells[j]), key, grid, reach) {
        join(edit parents, j, i)
      }
    }

    _ = latest.put(cell.column, i)
  }

  parents
}

simd fn join_all_neighbors(cells: [Tagged], grid: Grid, reach: Size) -> List<u32> {
  var parents = List.filled(cells.size, u32(0)), corner: Size = 0

  // Only earlier cells are visited, since the later ones will visit this one.
  for i, cell in cells {
    key = key_of(cell)
    if i < lookback or rows_apart(key_of(cells[i - lookback]), key, grid) <= reach {
      parents[i] = u32(i)
      join_by_search(cells[..i], key, grid, reach, edit corner, edit parents)
      continue
    }

    recent = cells[i - lookback..][..lookback]
    var near: u64 = 0
    for k in 0..lookback {
      near |= if are_neighbors(key_of(recent[k]), key, grid, reach) { u64(1) << k } else { 0 }
    }

    // Most cells have one earlier neighbor or none, and this needs no branch to tell which.
    parents[i] = u32(i - lookback + masks.first_set_bit(near | (1 << lookback)))
    while near.count_ones() > 1 {
      near = masks.clear_first_set_bit(near)
      join(edit parents, i - lookback + masks.first_set_bit(near), i)
    }
  }

  parents
}

// Counts as if each bank's rows followed those of the bank before.
inline fn rows_apart(earlier: Int, key: Int, grid: Grid) -> Int {
  (key >> grid.column_width) - (earlier >> grid.column_width)
}

inline fn are_neighbors(earlier: Int, key: Int, grid: Grid, reach: Size) -> Bool {
  (a, b) = (grid.cell(earlier), grid.cell(key))
  (a.bank == b.bank) & (b.row - a.row <= reach) & ((b.column - a.column).abs() <= reach)
}

// Joins the cell that comes after `earlier` with each of its neighbors there. `corner` only moves
// forward, to the first cell that isn't before the top left corner of the neighborhood.
fn join_by_search(
  earlier: [Tagged],
  key: Int,
  grid: Grid,
  reach: Size,
  edit corner: Size,
  edit parents: [u32],
) {
  cell = grid.cell(key)
  row_size = 1 << grid.column_width
  left = max(cell.column - reach, 0)
  top_row = key - cell.column - min(cell.row, reach) * row_size
  top_left = if cell.row < reach { top_row } else { top_row + left }
  while corner < earlier.size and key_of(earlier[corner]) < top_left { corner += 1 }

  var j = corner
  while j < earlier.size {
    other = key_of(earlier[j])
    column = grid.cell(other).column
    if (column - cell.column).abs() <= reach {
      join(edit parents, j, earlier.size)
      j += 1
    } else {
      next = other - column + left + (if column < left { 0 } else { row_size })
      j += earlier[j..].partition_point(each => key_of(each) < next)
    }
  }
}

inline fn join(edit parents: [u32], a: Size, b: Size) {
  (one, other) = (root(edit parents, a), root(edit parents, b))
  parents[max(one, other)] = min(one, other)
}

// Halves the path as it goes.
inline fn root(edit parents: [u32], start: Size) -> u32 {
  var at = u32(start)
  while parents[at] != at {
    parents[at] = parents[parents[at]]
    at = parents[at]
  }

  at
}
