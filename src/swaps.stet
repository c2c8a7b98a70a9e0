// Changing places with another guest, or with their suitcase.
part of hotel

// A swap can finish the delivery of either guest, or both.
pub fn Hotel.swap(edit self, name: Name, direction: Direction) -> List<Event> fails SwapRefusal {
  proved require not @is_in_lobby(name)
  claim never panics
  claim if fails { identical(self, old self) }
  claim if fails SwapRefusal(why) { (old @floor).refuses_swap(name, direction, why) }
  claim if succeeds {
    every why: SwapRefusal { not (old @floor).refuses_swap(name, direction, why) }
  }

  // After the two have changed places, all that happens is that those who've arrived deliver.
  claim before Hotel.deliver(so_far) { (old self).swaps_into(name, direction, so_far) }
  claim if succeeds {
    any Hotel.deliver(delivered) returned _ { identical(self, delivered) }
  }

  claim (old self).carries_minutes_into(self)
  claim if succeeds { @nobody_is_at_their_room() }
  claim if succeeds { pay.accounts_for_jobs(old self, result, self) }
  claim if succeeds {
    pay.accounts_for_shares(old self, :swap_or_motor, result, self)
  }

  // A swap neither readies a grand suitcase nor delivers one that's waiting.
  claim (old self).readies_nothing(self)
  claim every other: Name {
    if (old self).is_waiting(other) { @is_waiting(other) }
  }

  swapped = @change_places(name, direction)
  [swapped] + @deliver()
}

fn Hotel.change_places(edit self, name: Name, direction: Direction) -> Event fails SwapRefusal {
  proved require not @is_in_lobby(name)
  claim if fails { identical(self, old self) }
  claim if fails SwapRefusal(why) { (old @floor).refuses_swap(name, direction, why) }
  claim if succeeds {
    (old self).swaps_into(name, direction, self) and not pay.is_payment(result)
  }

  thing = @floor.swap(name, direction)
  @errands[name].lean = none
  if thing is :guest(other) { @errands[other].lean = none }
  track_minutes(edit @errands, [:guest(name), thing], @floor)
  :swapped(name, thing, @floor.places[thing])
}
