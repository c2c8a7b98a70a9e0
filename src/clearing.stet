// What a porter may and must do to clear a way in. These terms and lemmas are only for claims, so
// keep them apart from the code in porters.stet.
part of hotel

// A job has only ended if its guest was lingering, and a newcomer with no way in has their place.
pub spec fn Hotel.only_makes_way(self, newcomer: Name, now: MonotonicTime, next: Hotel) -> Bool {
  every name, errand in @errands {
    next.errands.get(name) == errand
      or (@is_lingering(name, now)
        and next.is_in_lobby(name)
        and @is_in_lobby(newcomer)
        and not @has_a_way_in()
        and @gives_place(name, newcomer, next))
  }
}

// Before the newcomer enters: whoever has gone was lingering, and stood in each way in that's open.
pub spec fn Hotel.only_clears_way(self, now: MonotonicTime, next: Hotel) -> Bool {
  every name: Name {
    next.errands.get(name) == @errands.get(name)
      or (@is_lingering(name, now)
        and next.is_in_lobby(name)
        and not @has_a_way_in()
        and next.has_a_way_in()
        and every a: Square {
          every b: Square {
            if next.is_way_in(a, b) { @occupies(name, a) or @occupies(name, b) }
          }
        })
  }
}

// The newcomer or their suitcase has a square that this guest or their suitcase had.
spec fn Hotel.gives_place(self, name: Name, newcomer: Name, next: Hotel) -> Bool {
  next.floor.places.get(:guest(newcomer)) is some(a)
    and next.floor.places.get(:suitcase(newcomer)) is some(b)
    and (@occupies(name, a) or @occupies(name, b))
}

spec fn Hotel.occupies(self, name: Name, square: Square) -> Bool {
  @floor.places.get(:guest(name)) == square or @floor.places.get(:suitcase(name)) == square
}

// From here on, x stands for two squares of row 8, at x and x + 1.
spec fn Hotel.blocks(self, name: Name, x: Int) -> Bool {
  0 <= x < grid.width - 1
    and (@occupies(name, row_8_square(x)) or @occupies(name, row_8_square(x + 1)))
}

spec fn Hotel.all_block(self, party: [Name], x: Int) -> Bool {
  every name in party { @blocks(name, x) }
}

// No wing is between the two squares, and only lingering guests have anything on them.
spec fn Hotel.can_clear(self, x: Int, now: MonotonicTime) -> Bool {
  0 <= x < grid.width - 1
    and @floor.is_open(row_8_square(x), row_8_square(x + 1))
    and not @has_a_trunk_in(x)
    and every name: Name {
      if @blocks(name, x) { @is_lingering(name, now) }
    }
}

spec fn Hotel.has_a_trunk_in(self, x: Int) -> Bool {
  any thing, square in @floor.places {
    thing is :trunk(_) and square.y == 7 and x <= square.x <= x + 1
  }
}

// No wing is between the two squares, and only these guests have anything on them.
spec fn Hotel.opens_without(self, party: [Name], x: Int) -> Bool {
  0 <= x < grid.width - 1
    and @floor.is_open(row_8_square(x), row_8_square(x + 1))
    and every thing, square in @floor.places {
      if square == row_8_square(x) or square == row_8_square(x + 1) { belongs_to(thing, party) }
    }
}

// They're all lingering, their going opens a way in, and each of them stands in any way that it
// opens.
spec fn Hotel.may_be_sent_back(self, party: [Name], now: MonotonicTime) -> Bool {
  (every name in party { @is_lingering(name, now) })
    and (any x in 0..grid.width - 1 { @opens_without(party, x) })
    and every x in 0..grid.width - 1 {
      if @opens_without(party, x) { @all_block(party, x) }
    }
}

spec fn belongs_to(thing: Thing, party: [Name]) -> Bool {
  thing is :guest(name) | :suitcase(name) and party.has(name)
}

proof fn ways_in_after(before: Hotel, after: Hotel, party: [Name], x: Int) {
  require 0 <= x < grid.width - 1 and before.floor.thins_into(after.floor)
  require every thing, _ in before.floor.places {
    after.floor.places.has(thing) != belongs_to(thing, party)
  }

  claim after.is_way_in(row_8_square(x), row_8_square(x + 1)) == before.opens_without(party, x)
}

// No door reaches between b8 and c8, d8 and e8, and so on. That's six ways in, and too many for the
// trunks to block.
proof fn some_way_has_only_guests(hotel: Hotel) {
  claim any x in 0..grid.width - 1 {
    hotel.floor.is_open(row_8_square(x), row_8_square(x + 1)) and not hotel.has_a_trunk_in(x)
  }

  x = [1, 3, 5, 7, 9].first_where(x => not hotel.has_a_trunk_in(x)) else 11
  prove not hotel.has_a_trunk_in(x)
}

spec fn is_two_at_most(party: [Name]) -> Bool {
  party.size < 2 or (party.size == 2 and party[0] != party[1])
}

// If the smallest party's going opens some other way in too, that way's own party is among them and
// is no smaller. So the two are the same guests, and nobody goes for nothing.
proof fn smallest_party_will_do(
  hotel: Hotel,
  now: MonotonicTime,
  parties: [List<Name>?],
  fewest: List<Name>?,
) {
  require parties.size == grid.width - 1
  require every x in 0..grid.width - 1 { parties[x] == hotel.lingerers_blocking(x, now) }
  require fewest is none or parties.has(fewest)
  require every x in 0..grid.width - 1 {
    if parties[x] is some(party) { fewest is some(chosen) and chosen.size <= party.size }
  }

  claim if fewest is some(chosen) { hotel.may_be_sent_back(chosen, now) }
  claim if hotel.has_a_way_in() { fewest is some(chosen) and chosen.is_empty() }

  chosen = fewest else return
  prove every x in 0..grid.width - 1 {
    if hotel.opens_without(chosen, x) { hotel.all_block(chosen, x) }
  } by {
    prove hotel.can_clear(x, now)
    if parties[x] is some(party) {
      prove chosen.size <= party.size and is_two_at_most(party)
      prove every name: Name {
        if hotel.blocks(name, x) { chosen.has(name) }
      }

      prove parties[x] == hotel.lingerers_blocking(x, now)
      prove hotel.all_block(party, x)
      prove every name in party { chosen.has(name) }
      same_guests(party, chosen)
    }
  }
}

proof fn same_guests(part: [Name], whole: [Name]) {
  require is_two_at_most(part) and whole.size <= part.size
  require every name in part { whole.has(name) }
  claim every name in whole { part.has(name) }
}

proof fn blocks_either_way(before: Hotel, after: Hotel, party: [Name], a: Square, b: Square) {
  require every x in 0..grid.width - 1 {
    if after.is_way_in(row_8_square(x), row_8_square(x + 1)) { before.all_block(party, x) }
  }

  claim if after.is_way_in(a, b) {
    every name in party { before.occupies(name, a) or before.occupies(name, b) }
  }
}
