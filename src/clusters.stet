// Groups cells that are physical neighbors.
import graph
import ./layout { Cell }

// Gives each cell the position of the first cell in its group. Two cells are neighbors if they're
// in one bank, and at most `reach` rows and `reach` columns apart. A group has all of its members'
// neighbors. The cells have to be in order of bank, row and column.
pub fn label(cells: [Cell], reach: Size) -> List<Size> {
  var groups = graph.UnionFind.new()

  // The first cell that isn't before the top left corner of the current cell's neighborhood.
  var corner: Size = 0
  for i, cell in cells {
    left = cell.column - reach
    while is_before(cells[corner], Cell { ..cell, row: cell.row - reach, column: left }) {
      corner += 1
    }

    // Only earlier cells are visited, since the later ones will visit this one.
    var j = corner
    while j < i {
      other = cells[j]
      if (other.column - cell.column).abs() <= reach {
        _ = groups.union(j, i)
        j += 1
      } else {
        row = if other.column < left { other.row } else { other.row + 1 }
        j += cells[j..i].partition_point(each => is_before(each, Cell {
          ..cell,
          row,
          column: left,
        }))
      }
    }
  }

  List.filled_by(cells.size, i => groups.find(i))
}

fn is_before(a: Cell, b: Cell) -> Bool { (a.bank, a.row, a.column) < (b.bank, b.row, b.column) }
