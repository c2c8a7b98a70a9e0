// Putting an empty floor back as it began.
import random
import server/scenarios { close, wait }
import ../blueprint
import ../grid { Direction }
import ../main { check_in, layout_seen_by, look_around, send, start_jobs, with_server }

with scenarios

// This takes all three trunks to the northeast corner, where they jam every door that leads to them
// or to rooms 202 and 304.
const barricade = """
  nwwwnnwnnwwsssseeenwnnnwsswssseeeenneswneswnesswwnnwnwwsseeenwnwswsseeeennesswnwes
  wneenwwwnwwsseseeeenwwseenwwseennwsenwseewwneeseeswwwneeeswwwneeeswwneeeeswwwneees
  ewwwneeeeswwwneeesenswwwwneeenesswwwnwnwnnnnneesssesssesennwwwseeenwsnnwnwnnesssss
  seennnnwwssssennweennwnwsssesnnwsssennnnnnwssssenennnnwwssssseennnwssenwwnnwsseenn
  eswwwnneeseswneswswnnenwwsseensswnnneswnessenwwswnesewwnenesessswnnwwnneeswnese
  """

fn trunks_in(drawing: Str) -> Text {
  blueprint.find(drawing, '#').map(square => "{square}").join(" ")
}

test "a guest can't leave rooms walled off for good" {
  with_server(() => {
    check_in("Bo")
    start_jobs(["Ann"])
    _ = send("Ann", "drop\n{barricade}\nquit")
    wait(1s)
    expect trunks_in(look_around("Bo")) == "l1 m2 m3"
    wait(2m)
    expect trunks_in(look_around("Bo")) == "c3 k3 e6"
  })
}

// state.tests shows that every room can be reached in that layout.
test "whatever guests do, the floor is as on opening day two minutes after they've left it" {
  var rng = random.new(each(0..8))
  steps = List.filled_by(100, _ => Direction.all[rng.below(4)].name)
  with_server(() => {
    check_in("Cy")
    opening_day = layout_seen_by("Cy")
    start_jobs(["Ann", "Bo"])
    _ = send("Ann", steps[..50].join("\n"))
    _ = send("Bo", steps[50..].join("\n"))
    wait(10s)
    close("Ann")
    _ = send("Bo", "give up")
    expect layout_seen_by("Cy") != opening_day
    wait(2m)
    expect layout_seen_by("Cy") == opening_day
  })
}

test "the floor isn't tidied around a guest" {
  with_server(() => {
    start_jobs(["Ann"])
    expect send("Ann", "wwnwn").contains("Door d6:e7 turns")
    before = layout_seen_by("Ann")
    wait(5m)
    expect layout_seen_by("Ann") == before
  })
}
