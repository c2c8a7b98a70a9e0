// Draws the floor as one guest sees it, in the same style as a blueprint.
import ./floor { Floor }
import ./grid { Square }
import ./hotel { Hotel }
import ./names { Name }
import ./plan

pub const legend = """
   @  you        [@] your suitcase   <*> your room    101 another room
  Ann a guest    [A] her suitcase    ### a trunk      --- and | are wings
   o  a door     1-9 geared doors     H  heavy doors   M  a motor    X  a wedge
  """

pub fn draw(shown: Hotel, viewer: Name) -> Text {
  squares = grid.squares()
  wall_size = 4 * grid.width - 1
  var lines: List<Text> = [
    " " + squares[..grid.width].map(square => "   {square.column()}").join(""),
    "  +{"-".repeat(wall_size)}+",
  ]
  for row in squares.chunks(grid.width) {
    y = row[0].y
    if y > 0 {
      lines.push("  {row.map(square => north_side(shown.floor, square)).join("")}|")
    }

    cells = row.map(square => west_side(shown.floor, square) + middle(shown, viewer, square))
    lines.push("{y + 1} {cells.join("")}|")
  }

  sign = " lobby "
  beside_sign = "=".repeat((wall_size - sign.size) / 2)
  lines.push("  +{beside_sign}{sign}{beside_sign}+")
  lines.join("\n")
}

// This begins with the square's northwest corner.
fn north_side(maze: Floor, square: Square) -> Text {
  "{corner(maze, square)}{if maze.wing(square, :north) is none { "   " } else { "---" }}"
}

fn corner(maze: Floor, square: Square) -> Char {
  if square.x == 0 { return '|' }
  pivot = grid.pivot_at(square.x, square.y) else return ' '
  door = maze.doors.get(pivot) else return ' '
  if maze.wedges.has(pivot) { 'X' } else { door.group.mark }
}

fn west_side(maze: Floor, square: Square) -> Str {
  if square.x == 0 or maze.wing(square, :west) is not none { "|" } else { " " }
}

fn middle(shown: Hotel, viewer: Name, square: Square) -> Text {
  thing = shown.floor.thing_at(square) else return carpet(shown, viewer, square)
  match thing {
    :guest(name) => if name == viewer { " @ " } else { name.first_bytes(3).pad_start(2).pad_end(3) }
    :suitcase(name) => if name == viewer { "[@]" } else { "[{name[..1]}]" }
    :trunk(_) => "###"
  }
}

fn carpet(shown: Hotel, viewer: Name, square: Square) -> Text {
  if shown.errands.get(viewer) is some(errand) and errand.job.room.mat == square { return "<*>" }
  room = plan.rooms.first_where(each => each.mat == square) else return " . "
  "{room.number}"
}
