import ./grid { Pivot, Square }
import ./jobs
import ./plan
import ./sketches { anns_suitcase, bo, sketch }

const b2 = Square { x: 1, y: 1 }

expect of_event(:carried("Ann", bo, b2), "Ann") == "Your push carries Bo to b2."
expect of_event(:carried("Ann", bo, b2), "Bo") == "Ann's push carries you to b2."
expect of_event(:swapped("Ann", bo, b2), "Ann") == "You change places with Bo."

expect of_event(:swapped("Bo", anns_suitcase, b2), "Ann")
  == "Bo changes places with your suitcase. It's at b2."

expect of_stop(:jammed(:collision(Pivot { x: 1, y: 1 }, bo, anns_suitcase, b2)), "Ann")
  == "Jammed! Door a1:b2 would sweep Bo into your suitcase at b2."

const d3 = Square { x: 3, y: 2 }
const middle_door = Pivot { x: 4, y: 2 }

expect of_stop(:jammed(:trunk(middle_door, d3)), "Ann")
  == "Jammed! Door d2:e3 can't shift the trunk at d3."

expect of_stop(:jammed(:collision(middle_door, anns_suitcase, :trunk(0), d3)), "Bo")
  == "Jammed! Door d2:e3 would sweep Ann's suitcase into a trunk at d3."

expect of_stop(:motor_driven(middle_door), "Ann") == "Door d2:e3 only turns by its motor."

expect of_stop(:too_heavy(middle_door, "Bo"), "Ann")
  == "Door d2:e3 is too heavy for one, and Bo is shoving against you."

expect of_stop(:occupied(anns_suitcase), "Bo") == "You bump into Ann's suitcase."

expect of_wedge_refusal(:already_wedged(middle_door, "Bo"), "Ann")
  == "There's no need. Door d2:e3 is held by Bo's wedge."

test "the machinery gives each door's spin, and what jams a motor" {
  sketched = sketch("""
    +--------------------------------------------
    | . |###  .   .   .   .   .   .   .   .   .
    |   M       1       1       o       H       H
    """)
  expect of_machinery(sketched, "Ann").lines()[1..] == [
    "1  c1:d2 clockwise, e1:f2 counterclockwise",
    "H  i1:j2 clockwise, k1:l2 counterclockwise (takes two)",
    "M  a1:b2 clockwise, by motor",
    "   Jammed! Door a1:b2 can't shift the trunk at b1.",
  ]
}

test "whoever causes a grand delivery reads of it, and of no share but their own" {
  job = jobs.Job { number: 5, contents: "hats", room: plan.rooms[6], tip: 28, is_grand: true }
  report = Report {
    events: [:delivered("Ann", job, 22), :shared("Ann", "Bo", 3), :shared("Ann", "Cy", 3)],
  }

  delivered = "Delivered! Room 303 sends Ann back to the lobby with a $22 tip."
  expect of_report(report, "Di") == [delivered]
  expect of_report(report, "Bo") == [delivered, "Ann has delivered. Your share is $3."]
}
