// The minute that a guest may spend on row 8, after which they're lingering.
//
// Moves aren't told the time, so that a preview reads the same whenever it's made. So a minute is
// kept in two stages:
// 1. Whatever moves a guest or a suitcase calls `track_minutes` at once, which notes who has left
//    row 8 and who has just come onto it.
// 2. When the whole path, swap or beat of the motors is over, `settle` in state.stet calls
//    `start_minutes`, which gives the time to those who have just come.
// A new kind of move has to call `track_minutes` and be settled. Hotel's claims fail without the
// first, and State's without the second.
part of hotel

// A guest counts as on row 8 while they or their suitcase is there.
pub type Minute =
  | off_row_8
  | just_arrived  // No guest is left like this between commands.
  | since(MonotonicTime)

const patience = 60s

// Looks again at each guest who has moved, or whose suitcase has. Looking at everyone would slow a
// long path, and so would a call at each step.
inline fn track_minutes(edit errands: Map<Name, Errand>, moved: [Thing], seen: Floor) {
  proved require every thing in moved {
    if thing is :guest(name) | :suitcase(name) { errands.has(name) }
  }

  claim never panics
  claim minutes_are_up_to_date(old errands, moved, seen, errands)

  for done, thing in moved {
    invariant minutes_are_up_to_date(old errands, moved[..done], seen, errands)

    :guest(name) | :suitcase(name) = thing else continue
    edit errand = errands[name]
    if not has_a_thing_on_row_8(seen, name) {
      errand.minute = :off_row_8
    } else if errand.minute is :off_row_8 {
      errand.minute = :just_arrived
    }
  }
}

pub fn Hotel.start_minutes(edit self, now: MonotonicTime) {
  claim never panics
  claim identical(@floor, old @floor)
  claim every name: Name { @errands.has(name) == (old @errands).has(name) }
  claim every name, was in old @errands {
    is_new = (old self).on_row_8_since(name) is none and @is_on_row_8(name)
    @errands.get(name) == if is_new { Errand { ..was, minute: :since(now) } } else { was }
  }

  for _, edit errand in @errands {
    if errand.minute is :just_arrived { errand.minute = :since(now) }
  }
}

fn has_a_thing_on_row_8(seen: Floor, name: Name) -> Bool {
  seen.places.get(:guest(name))?.y == grid.height - 1
    or seen.places.get(:suitcase(name))?.y == grid.height - 1
}

fn Errand.has_lingered(self, now: MonotonicTime) -> Bool {
  @minute is :since(start) and now - start >= patience
}
