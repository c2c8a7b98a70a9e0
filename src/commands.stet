// What a guest can type.

pub type Command = jobs | take_job(Int?) | give_up | look | who | say(Text) | help | quit

pub const help = """
  jobs           read the lobby's board
  take [NUMBER]  take that job, or else the oldest, and enter the maze
  give up        drop your job and return to the lobby, from anywhere
  look           draw the map, as an empty line does
  who            list the guests
  say WORDS      speak to everyone
  help, quit
  """

pub fn parse(line: Str) -> Command? {
  (first, rest) = line.trim().cut(' ')
  if first.equals_no_case_ascii("say") {
    speech = (try rest).trim()

    // With a control character, speech could pass for someone else's, or take over a terminal.
    return if speech.chars.any(char => char.is_unsafe_to_print()) { none } else { :say(speech) }
  }

  match line.lower_ascii().words().list() {
    ["jobs"] => :jobs
    ["take"] => :take_job(none)
    ["take", number] => :take_job(try number.to_int())
    ["give", "up"] | ["giveup" | "lobby"] => :give_up
    [] | ["look" | "l" | "map"] => :look
    ["who"] => :who
    ["help" | "?"] => :help
    ["quit"] => :quit
    else => none
  }
}
