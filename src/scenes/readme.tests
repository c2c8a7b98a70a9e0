// The example in README.md, which is read from there so that it can't go stale.
import server/scenarios { wait }
import ../main { ask, receive, send, with_server }
import ../plan

with scenarios

const readme: Str = embed "../../README.md"

// The indented blocks of the example: its transcript, a part of the map, and the end of a reply.
fn example_blocks() -> List<List<Text>> {
  section = readme.cut_text("## Your first delivery").1 else panic("the example is missing")
  paragraphs = section.cut_text("\n## ").0.split_text("\n\n")
  paragraphs
    .filter(text => text.starts_with("    "))
    .map(text => text.lines().map(line => Text(line[4..])))
}

fn path_to(room: Int) -> Text {
  row = readme.lines().first_where(line => line.starts_with("| {room} |")) else panic("no path")
  row.split('`').list()[1]
}

// Whether the text is the pattern, in which each … stands for anything.
fn fits(text: Str, pattern: Str) -> Bool {
  (start, more) = pattern.cut_text("…")
  rest = more else return text == pattern
  left = text.strip_prefix(start) else return false
  for at in 0..=left.size {
    if fits(left[at..], rest) { return true }
  }

  false
}

test "the example delivers to any room, wherever the motors are and however slowly it's typed" {
  room = each(plan.rooms).number
  (beats, pause) = (each(0..4), each(0s, 14m))
  [transcript, map_part, ending] = example_blocks() else panic("the example has three blocks")
  exchanges = transcript.join("\n").split_text("\n> ").map(exchange => Text(exchange))
  with_server(() => {
    wait(beats * 5s)
    expect receive("Ann") == exchanges[0]
    for exchange in exchanges[1..] {
      (line, shown) = exchange.cut('\n')
      wait(pause)
      var reply = send("Ann", line)

      // Giving up at once leaves the floor as it was, so this is a way to pick the room.
      while line == "take" and not reply.lines().last_items(2)[0].contains("to room {room} ") {
        _ = send("Ann", "give up")
        reply = send("Ann", line)
      }

      expect fits(reply, shown else "")
    }

    map = ask("Ann", "look")
    rows = [0, 12, 13, 14, 15, 16].map(at => Text("{map[at][..2]}{map[at][14..27]}".trim_end()))
    expect rows == map_part
    wait(pause)
    expect fits(send("Ann", path_to(room)), "…\n{ending.join("\n")}")
  })
}
