// Checking in under a name.
import tasks
import server/scenarios { close, wait, write_bytes }
import ../main { check_in, not_a_name, receive, reserved_reply, send, with_server }

with scenarios

// The word in every mix of capital and small letters.
fn spellings(word: Str) -> List<Text> {
  if word.is_empty() { return [""] }
  spellings(word[1..]).flat_map(rest => ["{word[..1]}{rest}", "{word[..1].upper_ascii()}{rest}"])
}

test "a name belongs to one guest until they leave" {
  with_server(() => {
    check_in("Ann")
    expect send("other", "ann lee").contains(not_a_name)
    expect send("other", "ANN") == "Ann is already staying here. What other name, please?"
    if each(true, false) {
      close("Ann")
    } else {
      expect write_bytes("Ann", "quit\n", 1s).is_closed()
    }

    wait(1s)
    expect send("other", "ann").starts_with("Welcome, Ann.")
  })
}

test "of those who ask for one name at once, one gets it" {
  with_server(() => {
    replies = simulate(only: [], () => tasks.map_index(3, i => send("client-{i}", "Ann")))
    expect replies.count(reply => reply.contains("Welcome, Ann.")) == 1
  })
}

test "the longest line is just a bad name, and a longer one ends the connection" {
  with_server(() => {
    _ = receive("Ann")
    expect send("Ann", "x".repeat(256)) == not_a_name
    expect send("Ann", "Ann").starts_with("Welcome, Ann.")

    _ = receive("other")
    reply = write_bytes("other", "{"x".repeat(257)}\n", 1s)
    expect reply.bytes().utf8_lossy() == "That line is too long. Goodbye.\n" and reply.is_closed()
  })
}

test "nobody is called You, Your, Help or Quit" {
  with_server(() => {
    _ = receive("Young")
    for name in ["you", "YOUR", "help"] { expect send("Young", name) == reserved_reply }
    expect send("Young", "Young").starts_with("Welcome, Young.")

    _ = receive("other")
    farewell = write_bytes("other", "quit\n", 1s)
    expect farewell.bytes().utf8_lossy() == "Do come round again.\n\n" and farewell.is_closed()
    expect send("Young", "who") == "Young is in the lobby, with $0 in tips."
  })
}

test "a reserved word isn't a name however it's typed, but the names nearest to it are" {
  word = each("you", "your", "help", "quit")
  with_server(() => {
    for typed in spellings(word) + [" {word}\t\r"] {
      _ = receive("caller")
      reply = write_bytes("caller", "{typed}\n", 1s)
      expect reply.bytes().utf8_lossy().trim_end()
        == if word == "quit" { "Do come round again." } else { reserved_reply }
      expect reply.is_closed() == (word == "quit")
      close("caller")
    }

    for name in ["{word}s", "a{word}", "{word[..2]}"] {
      expect send(name, name).contains("Welcome, ")
    }
  })
}
