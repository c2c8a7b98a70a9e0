test "a guest who falls behind is told so once, and hears news again after catching up" {
  var guests = Guests(), tx = Tx.for_test()
  expect guests.check_in("Ann")
  for _ in 0..100 { guests.tell(edit tx, "Ann", "x".repeat(1000)) }
  lines = guests.take_news("Ann").lines().map(line => line.first_bytes(30))
  expect lines.size == 17 and lines.last() == "* You missed some news."

  guests.tell(edit tx, "Ann", "Hello")
  expect guests.take_news("Ann") == "* Hello\n"
}
