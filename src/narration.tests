import ./grid { Pivot, Square }
import ./sketches { anns_suitcase, bo }

const b2 = Square { x: 1, y: 1 }

expect of_event(:carried("Ann", bo, b2), "Ann") == "Your push carries Bo to b2."
expect of_event(:carried("Ann", bo, b2), "Bo") == "Ann's push carries you to b2."

expect of_stop(:jammed(:collision(Pivot { x: 1, y: 1 }, bo, anns_suitcase, b2)), "Ann")
  == "Jammed! Door a1:b2 would sweep Bo into your suitcase at b2."
