expect parse(each("who", " WHO ")) == :who
expect parse("Say  Hold the door! ") == :say("Hold the door!")
expect parse(each("dance", "who else", "say", "say  ", "say a\rb", "say \u{1b}[2J")) is none
