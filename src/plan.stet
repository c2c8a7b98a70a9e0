// The hotel as it is on opening day.
import ./grid { Square }

// blueprint.stet explains the marks. The lobby runs along the south wall.
pub const drawing = """
  +-------------------------------------------------------+
  | .   .   . | .   . | .   . | .   . | .   . | .   .   . |
  |   1--- ---o       2---    o    ---3--- ---o    ---4   |
  | . | .   . | . | . | .   . | . | .   . | . | . | . | . |
  |    ---o--- ---M--- ---o--- ---5---    M    ---o---    |
  | . | .  ###| . | .   . | . | .   . | . |###  .   .   . |
  |---o---    3    ---o--- ---H---    o--- ---1--- ---o---|
  | .   .   . | . | .   . | . | .   . | . | .   . | . | . |
  |    ---5--- ---H--- ---o       o--- ---H--- ---2---    |
  | . | .   . | . | .   .   . | . | .   . | . | .   . | . |
  |---o       o--- ---4--- ---M--- ---o---    o    ---o---|
  | . | . | .   .  ###| . | . | . | .   .   . | .   . | . |
  |    ---M--- ---o---    o       1--- ---o--- ---3---    |
  | . | .   . | .   .   . | .   .   . | . | . | .   .   . |
  |   2---    o       o--- ---o       o       5    ---o   |
  | .   .   . | .   .   .   .   .   .   .   . | .   .   . |
  +-------------------------------------------------------+
  """

// A delivery ends at the room's doormat. `tip` is the least that it pays, in dollars. Guests
// enter along the south wall, so a mat there could be reached without a move to notice it.
pub data Room { number: Int, mat: Square, tip: Int } where mat.y < grid.height - 1

pub const rooms: List<Room> = [
  Room { number: 101, mat: Square { x: 0, y: 4 }, tip: 3 },
  Room { number: 102, mat: Square { x: 13, y: 4 }, tip: 3 },
  Room { number: 201, mat: Square { x: 0, y: 2 }, tip: 5 },
  Room { number: 202, mat: Square { x: 13, y: 2 }, tip: 5 },
  Room { number: 301, mat: Square { x: 0, y: 0 }, tip: 8 },
  Room { number: 302, mat: Square { x: 4, y: 0 }, tip: 6 },
  Room { number: 303, mat: Square { x: 9, y: 0 }, tip: 6 },
  Room { number: 304, mat: Square { x: 13, y: 0 }, tip: 8 },
]
