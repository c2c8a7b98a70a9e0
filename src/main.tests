// A scene runs the real main on a simulated network and clock, so a wait takes no time and a race
// can be repeated. scenes/ has a file of them for each topic, and these are the helpers that
// several topics share.
import server/scenarios { write_bytes }
import ./plan

with scenarios

pub const goodbye = "The hotel is closing. Goodbye."
pub const in_the_lobby = "You're in the lobby. Type 'jobs', or 'take' one."
pub const not_a_name = "A name is 1 to 16 letters from A to Z. What name, please?"
pub const reserved_reply = "That name is reserved. What other name, please?"
pub const too_long = "A line can have 256 bytes at most."
pub const waiting = "It has yet to be swept by a heavy door."

pub fn with_server(scenario: fn()) {
  scenarios.run(main, settings: ["--listen", "127.0.0.1:8090"], scenario)
}

// Sends a line on the named connection, which stays open, and returns what arrives.
pub fn send(connection: Str, line: Str) -> Text {
  write_bytes(connection, "{line}\n", 1s).bytes().utf8_lossy().trim_end()
}

pub fn receive(connection: Str) -> Text {
  write_bytes(connection, "", 200ms).bytes().utf8_lossy().trim_end()
}

// Returns the lines of the reply, without any news that came with it.
pub fn ask(name: Str, line: Str) -> List<Text> {
  send(name, line).lines().filter(heard => not heard.starts_with("* ")).map(heard => Text(heard))
}

pub fn check_in(name: Str) {
  expect receive(name).ends_with("What name, please?")
  expect send(name, name).starts_with("Welcome, {name}.")
}

// The first guest enters at g8, and the second at e8, each with a suitcase to the east.
pub fn start_jobs(guests: [Str]) {
  for name in guests {
    check_in(name)
    expect send(name, "take").contains("Your suitcase is in tow")
  }
}

// Where `who` says that everyone is, as in "Ann g8, Bo lobby".
pub fn roll_call(asker: Str) -> Text {
  lines = ask(asker, "who")
  lines.map(line => line.cut(',').0.replace(" is at", "").replace(" is in the", "")).join(", ")
}

// The map that the guest is shown, as a blueprint.
pub fn look_around(name: Str) -> Text { ask(name, "look")[1..].map(row => row[2..]).join("\n") }

// The guest's map without the motors' doors, which turn with nobody's help.
pub fn layout_seen_by(name: Str) -> Text {
  planned = plan.drawing.lines()
  var layout = ""
  for y, row in look_around(name).lines() {
    for x, mark in row.char_list() {
      is_on_a_motor = [-1, 0, 1].any(dy => {
        [-3, -2, -1, 0, 1, 2, 3].any(dx => planned.get(y + dy)?.get(x + dx) == 'M')
      })

      layout.push_char(if is_on_a_motor { ' ' } else { mark })
    }

    layout.push('\n')
  }

  layout
}
