// The whole reply to each command. narration.stet words the events and refusals that go into them.
import ./commands
import ./guests { Guests }
import ./hotel { Hotel, Report }
import ./jobs { Board }
import ./names { Name }
import ./narration
import ./picture

pub const in_the_lobby = "You're in the lobby. Type 'jobs', or 'take' one."
pub const in_the_lobby_already = "You're in the lobby already."
pub const dropped = "You let go of your suitcase. Type 'grab' to tow it again."
pub const grabbed = "You'll tow your suitcase whenever it's within reach."
pub const unwedged = "Your wedge is in your pocket."
pub const about_news = "News arrives by itself, on lines that begin with a star."

pub fn help() -> Text { "{commands.help}\n{picture.legend}" }

pub fn said(speech: Str) -> Text { "You say: {speech}" }

pub fn gave_up(board: Board) -> Text {
  "A porter takes your suitcase, and shows you back to the lobby.\n{list_jobs(board)}"
}

pub fn list_jobs(board: Board) -> Text { board.jobs.map(job => "{job}").join("\n") }

// The best tipped come first.
pub fn list_guests(everyone: Guests, seen: Hotel) -> Text {
  lines = everyone.names().sorted_by(name => -everyone.tips(name)).map(name => {
    "{name} is {narration.whereabouts(seen, name)}, with ${everyone.tips(name)} in tips."
  })

  lines.join("\n")
}

// The story goes below the map, where it can't scroll out of sight.
pub fn recount(seen: Hotel, report: Report, name: Name) -> Text {
  ([picture.draw(seen, name)] + narration.of_report(report, name) + [status(seen, name)]).join("\n")
}

pub fn preview(imagined: Hotel, report: Report, name: Name) -> Text {
  "If you did that now:\n{recount(imagined, report, name)}\nThat was a preview. Nothing has moved."
}

pub fn look(seen: Hotel, name: Name) -> Text { recount(seen, Report {}, name) }

fn status(seen: Hotel, name: Name) -> Text {
  errand = seen.errands.get(name) else return in_the_lobby
  (square, suitcase) = (seen.square_of(name), seen.floor.places[:suitcase(name)])
  grip = match (seen.floor.is_within_reach(square, suitcase), errand.is_towing) {
    (_, false) => "dropped"
    (true, true) => "in tow"
    (false, true) => "out of reach"
  }

  places = "You're {narration.whereabouts(seen, name)}. Your suitcase is {grip} at {suitcase}."
  reminder = if errand.is_waiting() { "\nIt has yet to be swept by a heavy door." } else { "" }
  "{errand.job}\n{places}{reminder}"
}
