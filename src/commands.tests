expect parse(each("who", " WHO ")) == :who
expect parse("Say  Hold the door! ") == :say("Hold the door!")
expect parse(each("dance", "who else", "say", "say  ", "say a\rb", "say \u{1b}[2J")) is none
expect parse("take") == :take_job(:oldest_ordinary) and parse("take 12") == :take_job(:number(12))
expect parse(each("take grand", "Take  GRAND")) == :take_job(:grand)
expect parse(each("take five", "take 99999999999999999999")) is none
expect parse(each("give up", "giveup", "lobby")) == :give_up
expect parse(each("", " ", "l", "look", "map")) == :look

expect parse(each("nne", "N n east", "go nn e", "push north ne"))
  == :act(:go([:north, :north, :east]))

expect parse(each("preview sw", "p south west")) == :act(:preview([:south, :west]))
expect parse(each("nnx", "go", "preview", "p up")) is none
expect parse(each("wedge n", "wedge north")) == :act(:wedge(:north))
expect parse(each("wedge", "wedge ne", "kick bo")) is none
expect parse(each("swap w", "SWAP West")) == :act(:swap(:west))
expect parse(each("n swap w", "go swap w", "swap w n")) is none

// Every run of up to five of the letters n, e, s and w, with the path that it spells.
fn short_runs() -> List<(Text, List<Direction>)> {
  var runs = List<(Text, List<Direction>)>()
  for size in 1..=5 {
    for number in 0..4.pow(size) {
      path = List.filled_by(size, at => Direction.all[number / 4.pow(at) % 4])
      runs.push((path.map(direction => direction.name[..1]).join(""), path))
    }
  }

  runs
}

test "any run of initials is a path, however it's typed, except for `news` by itself" {
  for (run, path) in short_runs() {
    for typed in [run, run.upper_ascii(), " {run[..1].upper_ascii()}{run[1..]}\t\r"] {
      if run == "news" {
        expect parse(typed) is some(command) and command is not :act(_)
      } else {
        expect parse(typed) == :act(:go(path))
      }

      expect parse("go {typed}") == :act(:go(path))
      expect parse("preview {typed}") == :act(:preview(path))
      expect parse("{typed} n") == :act(:go(path + [Direction.north]))
    }
  }
}
