// Reads a floor from a drawing, in which each square takes four columns and two rows:
//
//     +--------      o    a door that is geared to no other
//     | . | .        1-9  doors with the same digit are geared together
//     |---o          H    heavy doors, which are geared together too
//     | .  ###       M    a door with a motor of its own
//
// Doors that share a mark take turns to be reversed, in reading order. ### is a trunk.
import ./doors { Door, Group, Wings }
import ./grid { Pivot, Square }

pub fn read_doors(drawing: Str) -> Map<Pivot, Door> {
  rows = drawing.lines()
  var found = Map<Pivot, Door>()
  for square in grid.squares() {
    pivot = grid.pivot_at(square.x, square.y) else continue
    (column, row) = (4 * pivot.x, 2 * pivot.y)
    mark = ink(rows, column, row)
    if mark == ' ' { continue }

    wings = Wings {
      north: ink(rows, column, row - 1) == '|',
      east: ink(rows, column + 2, row) == '-',
      south: ink(rows, column, row + 1) == '|',
      west: ink(rows, column - 2, row) == '-',
    }

    is_reversed = found.count((_, door) => door.group.mark == mark) % 2 == 1
    found[pivot] = Door { wings, group: group_for(mark, pivot), is_reversed }
  }

  found
}

// Returns the squares that have this mark in their middle.
pub fn find(drawing: Str, mark: Char) -> List<Square> {
  rows = drawing.lines()
  grid.squares().filter(square => ink(rows, 4 * square.x + 2, 2 * square.y + 1) == mark)
}

fn group_for(mark: Char, pivot: Pivot) -> Group {
  own_id = pivot.y * grid.width + pivot.x
  match mark {
    'o' => Group { id: own_id, mark, drive: :hand }
    'M' => Group { id: own_id, mark, drive: :motor }
    '1'..='9' => Group { id: 0, mark, drive: :hand }
    'H' => Group { id: 0, mark, drive: :heavy }
    else => panic("a blueprint has an unknown kind of door")
  }
}

// A drawing may stop short, and the rest of the floor is then bare.
fn ink(rows: [Str], column: Int, row: Int) -> Char { Char(rows.get(row)?.get(column) else ' ') }
