// What a guest can type.
import ./grid { Direction }
import ./jobs { Choice }

pub type Command =
  | act(Action)
  | jobs
  | take_job(Choice)
  | give_up
  | look
  | doors
  | who
  | say(Text)
  | news
  | help
  | quit

// These are only for a guest who is out on a job.
pub type Action =
  | go(List<Direction>)
  | preview(List<Direction>)
  | swap(Direction)
  | drop
  | grab
  | wedge(Direction)
  | unwedge
  | kick(Direction)

pub const help = """
  jobs           read the lobby's board
  take [NUMBER]  take that job, or the oldest ordinary one, and enter the maze
  take grand     take the grand job, which takes two and pays them both
  n, e, s, w     take a step, or several, as in 'nne'. Step into a wing to push
  preview STEPS  see what those steps would do, as in 'preview nne' or 'p nne'
  swap SIDE      change places with another guest or their suitcase on that
                 side, as in 'swap w', unless there's a wing between you
  drop, grab     stop towing your suitcase, or start again
  wedge SIDE     put your wedge under the door on that side, as in 'wedge n'
  unwedge        take your wedge back, from anywhere
  kick SIDE      knock anyone's wedge out of the door on that side
  give up        drop your job and return to the lobby, from anywhere
  look           draw the map, as an empty line does
  doors          list the gears and the motors
  who            list the guests and their tips
  say WORDS      speak to everyone
  help, quit
  A grand suitcase can't be delivered until a heavy door has swept it. Get it
  beside an H door and push, and you call for a shove. Those whose shove first
  sweeps it share a quarter of the tip when you deliver, and you get the rest.
  """

pub const farewell = "Do come round again."

pub fn parse(line: Str) -> Command? {
  (first, rest) = line.trim().cut(' ')
  if first.equals_no_case_ascii("say") {
    speech = (try rest).trim()

    // With a control character, speech could pass for someone else's, or take over a terminal.
    return if speech.chars.any(char => char.is_unsafe_to_print()) { none } else { :say(speech) }
  }

  lowered = line.lower_ascii()
  words = lowered.words().list()
  match words {
    ["jobs"] => :jobs
    ["take"] => :take_job(:oldest_ordinary)
    ["take", "grand"] => :take_job(:grand)
    ["take", number] => :take_job(:number(try number.to_int()))
    ["give", "up"] | ["giveup" | "lobby"] => :give_up
    [] | ["look" | "l" | "map"] => :look
    ["doors"] => :doors
    ["who"] => :who
    ["news"] => :news  // It would otherwise be a path.
    ["help" | "?"] => :help
    ["quit"] => :quit
    ["swap", side] => :act(:swap(try parse_side(side)))
    ["drop"] => :act(:drop)
    ["grab"] => :act(:grab)
    ["wedge", side] => :act(:wedge(try parse_side(side)))
    ["unwedge"] => :act(:unwedge)
    ["kick", side] => :act(:kick(try parse_side(side)))
    ["preview" | "p", _, ..] => :act(:preview(try parse_path(words[1..])))
    ["go" | "push", _, ..] => :act(:go(try parse_path(words[1..])))
    else => :act(:go(try parse_path(words)))
  }
}

fn parse_side(word: Str) -> Direction? {
  [direction] = (try parse_path([word])) else return none
  direction
}

// Each word is a direction, or a run of their initials.
fn parse_path(words: [Str]) -> List<Direction>? {
  var path = List<Direction>()
  for word in words {
    if Direction.from_name(word) is some(direction) {
      path.push(direction)
      continue
    }

    for initial in word.bytes {
      path.push(try Direction.all.first_where(direction => direction.name[0] == initial))
    }
  }

  path
}
