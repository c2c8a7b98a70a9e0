// Changing places with another guest, or with their suitcase.
part of hotel

// A swap can finish the delivery of either guest, or both.
pub fn Hotel.swap(edit self, name: Name, direction: Direction) -> List<Event> fails SwapRefusal {
  proved require not @is_in_lobby(name)

  swapped = @change_places(name, direction)
  [swapped] + @deliver()
}

fn Hotel.change_places(edit self, name: Name, direction: Direction) -> Event fails SwapRefusal {
  proved require not @is_in_lobby(name)

  thing = @floor.swap(name, direction)
  @errands[name].lean = none
  if thing is :guest(other) { @errands[other].lean = none }
  :swapped(name, thing, @floor.places[thing])
}
