// Making a way in for a newcomer, when guests who linger have crowded them all.
part of hotel

// Sends back the fewest lingering guests whose going leaves a way in, and returns them. That's
// nobody if there's a way in already, or if their going wouldn't open one.
pub fn Hotel.make_way(edit self, now: MonotonicTime) -> List<Name> {
  claim (old @floor).thins_into(@floor)
  claim every name: Name {
    @errands.get(name) == if result.has(name) { none } else { (old @errands).get(name) }
  }

  claim every name in result { (old self).is_lingering(name, now) }
  claim if (old self).has_a_way_in() { result.is_empty() }
  claim if (old self).has_a_way_in()
      or (old self).all_on_row_8_linger(now)
      or not result.is_empty() {
    @has_a_way_in()
  }

  // Nobody goes for nothing, whichever way the newcomer then comes in.
  claim every x in 0..grid.width - 1 {
    if @is_way_in(row_8_square(x), row_8_square(x + 1)) { (old self).all_block(result, x) }
  }

  claim (old self).only_clears_way(now, self)

  proof some_way_has_only_guests(self)
  party = @fewest_lingerers(now) else return []
  for done, name in party {
    invariant every thing, _ in (old @floor).places {
      @floor.places.has(thing) != belongs_to(thing, party[..done])
    }

    invariant every other: Name {
      @errands.get(other) == if party[..done].has(other) { none } else { (old @errands).get(other) }
    }

    @return_to_lobby(name)
  }

  prove every x in 0..grid.width - 1 {
    @is_way_in(row_8_square(x), row_8_square(x + 1)) == (old self).opens_without(party, x)
  } by {
    ways_in_after(old self, self, party, x)
  }

  prove every a: Square {
    every b: Square {
      if @is_way_in(a, b) {
        every name in party { (old self).occupies(name, a) or (old self).occupies(name, b) }
      }
    }
  } by {
    blocks_either_way(old self, self, party, a, b)
  }

  party
}

// Returns the smallest party of lingering guests whose going would open a way in, if there is one.
// Of equally few, it picks those whose earliest job was taken first, and likewise for the next.
fn Hotel.fewest_lingerers(self, now: MonotonicTime) -> List<Name>? {
  claim if result is none {
    every x in 0..grid.width - 1 { not @can_clear(x, now) }
  }

  claim if result is some(party) { @may_be_sent_back(party, now) }
  claim if @has_a_way_in() { result is some(party) and party.is_empty() }

  parties = List.filled_by(grid.width - 1, x => @lingerers_blocking(x, now))
  fewest = copy parties.filter_map(party => party).min_by(party => (party.size, @job_times(party)))
  proof smallest_party_will_do(self, now, parties, fewest)
  fewest
}

// When each of them took their job, earliest first.
fn Hotel.job_times(self, party: [Name]) -> List<MonotonicTime> {
  party.map(name => @errands[name].taken_at).sorted()
}

// Returns who would have to go to open the way in at x and x + 1, if a porter can open it.
fn Hotel.lingerers_blocking(self, x: Int, now: MonotonicTime) -> List<Name>? {
  proved require 0 <= x < grid.width - 1
  claim never panics
  claim terminates
  claim (result is not none) == @can_clear(x, now)
  claim if @is_way_in(row_8_square(x), row_8_square(x + 1)) {
    result is some(party) and party.is_empty()
  }

  claim if result is some(party) {
    is_two_at_most(party)
      and @opens_without(party, x)
      and @all_block(party, x)
      and every name in party { @is_lingering(name, now) }
  }

  (a, b) = (row_8_square(x), row_8_square(x + 1))
  if not @floor.is_within_reach(a, b) { return none }

  var party = List<Name>()
  for square in [a, b] {
    thing = @floor.thing_at(square) else continue
    match thing {
      :guest(name) | :suitcase(name) if @errands[name].has_lingered(now) => party.push_unique(name)
      else => return none
    }
  }

  party
}
