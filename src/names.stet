// Everyone sees a guest's name, so it mustn't be able to pass for anything else.
pub type Name = Text where 1 <= it.size <= 16 and it.bytes.all(byte => byte.is_letter())

// Capitalizes the name, so that "ann" and "ANN" are the same guest.
pub fn parse(line: Str) -> Name? {
  name = try Name.of(line.trim())
  Name.of(name[..1].upper_ascii() + name[1..].lower_ascii())
}

// Someone who types "quit" at the prompt for a name wants to leave.
pub fn means_quit(name: Name) -> Bool { name == "Quit" }

// No guest has one of these names. Replies call their reader "you", and someone who types "help" or
// "quit" isn't giving their name.
pub fn is_reserved(name: Name) -> Bool { name is "You" | "Your" | "Help" or means_quit(name) }

expect parse(each("ann", " ANN ", "Ann")) == "Ann"
expect parse(each("", "ann lee", "r2d2", "élan", "abcdefghijklmnopq")) is none
expect is_reserved(each("You", "Your", "Help", "Quit"))
