expect parse(each("who", " WHO ")) == :who
expect parse("Say  Hold the door! ") == :say("Hold the door!")
expect parse(each("dance", "who else", "say", "say  ", "say a\rb", "say \u{1b}[2J")) is none
expect parse("take") == :take_job(none) and parse("take 12") == :take_job(12)
expect parse(each("take five", "take 99999999999999999999")) is none
expect parse(each("give up", "giveup", "lobby")) == :give_up
expect parse(each("", " ", "l", "look", "map")) == :look

expect parse(each("nne", "N n east", "go nn e", "push north ne"))
  == :act(:go([:north, :north, :east]))

expect parse(each("preview sw", "p south west")) == :act(:preview([:south, :west]))
expect parse(each("nnx", "go", "preview", "p up")) is none
expect parse(each("wedge n", "wedge north")) == :act(:wedge(:north))
expect parse(each("wedge", "wedge ne", "kick bo")) is none
