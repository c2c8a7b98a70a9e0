// Making a way in for a newcomer, when guests who linger have crowded them all.
part of hotel

// A guest who has had their job for this long can be sent back.
const patience = 60s

// Sends back the fewest lingering guests whose going leaves a way in, and returns them. That's
// nobody if there's a way in already, or if their going wouldn't open one.
pub fn Hotel.make_way(edit self, now: MonotonicTime) -> List<Name> {
  party = pairs_by_the_lobby()
      .filter_map(((a, b)) => @lingerers_blocking(a, b, now))
      .min_by(guests => (guests.size, guests.map(name => @errands[name].taken_at).sorted()))
    else return []

  for name in party { @return_to_lobby(name) }
  party
}

// Returns who would have to go for these squares to be a way in, or none if a porter can't clear
// it.
fn Hotel.lingerers_blocking(self, a: Square, b: Square, now: MonotonicTime) -> List<Name>? {
  if not @floor.is_within_reach(a, b) { return none }

  var guests = List<Name>()
  for square in [a, b] {
    thing = @floor.thing_at(square) else continue
    match thing {
      :guest(name) | :suitcase(name) if now - @errands[name].taken_at >= patience =>
        guests.push_unique(name)
      else => return none
    }
  }

  guests
}

// The terms below are only for claims, so keep them apart from the code.

pub spec fn Hotel.is_lingering(self, name: Name, now: MonotonicTime) -> Bool {
  @errands.get(name) is some(errand) and now - errand.taken_at >= 60s and @is_on_row_8(name)
}

spec fn Hotel.is_on_row_8(self, name: Name) -> Bool {
  @floor.places.get(:guest(name))?.y == 7 or @floor.places.get(:suitcase(name))?.y == 7
}

pub spec fn Hotel.all_on_row_8_linger(self, now: MonotonicTime) -> Bool {
  every name: Name {
    if @is_on_row_8(name) { @is_lingering(name, now) }
  }
}

// No job has ended unless its guest was lingering, and a newcomer who had no way in has their
// place.
pub spec fn Hotel.only_makes_way(self, newcomer: Name, now: MonotonicTime, next: Hotel) -> Bool {
  every name, errand in @errands {
    next.errands.get(name) == errand
      or (@is_lingering(name, now)
        and next.is_in_lobby(name)
        and @is_in_lobby(newcomer)
        and not @has_a_way_in()
        and @gives_place(name, newcomer, next))
  }
}

// The newcomer or their suitcase has a square that this guest or their suitcase had.
spec fn Hotel.gives_place(self, name: Name, newcomer: Name, next: Hotel) -> Bool {
  next.floor.places.get(:guest(newcomer)) is some(a)
    and next.floor.places.get(:suitcase(newcomer)) is some(b)
    and (@occupies(name, a) or @occupies(name, b))
}

spec fn Hotel.occupies(self, name: Name, square: Square) -> Bool {
  @floor.places.get(:guest(name)) == square or @floor.places.get(:suitcase(name)) == square
}
