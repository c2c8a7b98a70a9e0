test "a guest who falls behind is told so once, and hears news again after catching up" {
  var guests = Guests(), tx = Tx.for_test()
  expect guests.check_in("Ann")
  for _ in 0..100 { guests.post_game_news(edit tx, "Ann", "x".repeat(1000)) }
  lines = guests.take_news("Ann").lines().map(line => line.first_bytes(30))
  expect lines.size == 17 and lines.last() == "* You missed some news."

  guests.post_game_news(edit tx, "Ann", "Hello")
  expect guests.take_news("Ann") == "* Hello\n"
}

test "talk and news of the game each have their own limit, and stay in order" {
  var guests = Guests(), tx = Tx.for_test()
  expect guests.check_in("Ann")
  for _ in 0..2 {
    var expected = ""
    for round in 0..100 {
      (talk, game) = ("Talk {round}".pad_end(1000), "Game {round}".pad_end(500))
      guests.post_talk(edit tx, "Bo", talk)
      guests.post_game_news(edit tx, "Ann", game)
      if round <= 16 {
        expected += if round < 16 { "* {talk}\n" } else { "* You missed some talk.\n" }
      }

      if round <= 32 {
        expected += if round < 32 { "* {game}\n" } else { "* You missed some news.\n" }
      }
    }

    expect guests.take_news("Ann") == expected
  }
}

test "a guest who is missing news of the game still hears talk" {
  var guests = Guests(), tx = Tx.for_test()
  expect guests.check_in("Ann")
  for _ in 0..100 { guests.post_game_news(edit tx, "Ann", "x".repeat(1000)) }
  guests.post_talk(edit tx, "Bo", "Hello")
  expect guests.take_news("Ann").ends_with("* You missed some news.\n* Hello\n")
}
