// What a guest can type.

pub type Command = who | say(Text) | help | quit

pub const help = """
  who            list the guests
  say WORDS      speak to everyone
  help, quit
  """

pub fn parse(line: Str) -> Command? {
  (first, rest) = line.trim().cut(' ')
  if first.equals_no_case_ascii("say") {
    speech = (try rest).trim()

    // With a control character, speech could pass for someone else's, or take over a terminal.
    return if speech.chars.any(char => char.is_unsafe_to_print()) { none } else { :say(speech) }
  }

  match line.lower_ascii().words().list() {
    ["who"] => :who
    ["help" | "?"] => :help
    ["quit"] => :quit
    else => none
  }
}
