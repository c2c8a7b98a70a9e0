// The rules of play for guests who are out on a job. Anyone else is in the lobby, which is off the
// floor and has room for everybody.
part clearing
part deliveries
part events
part grand
part lingering
part minutes
part moves
part outcomes
part porters
part swaps
part sweeps
part wedging

import ./doors { Group }
import ./floor { Floor, Jam, SwapRefusal, Thing, Turn }
import ./grid { Direction, Pivot, Side, Spin, Square }
import ./jobs { Job }
import ./names { Name }
import ./pay

pub data Errand {
  job: Job,
  taken_at: MonotonicTime,
  minute: Minute = :off_row_8,
  is_towing: Bool = true,
  lean: Side? = none,  // the wing of a heavy door that they're pushing, while they wait for help
  is_swept: Bool = false,  // whether the heavy doors have swept a grand suitcase
  helpers: List<Name> = [],  // the other guests whose shove did that
}

pub type Hotel { pub readonly floor: Floor, pub readonly errands: Map<Name, Errand> = Map() }
  // A guest and their suitcase are on the floor exactly when the guest has a job.
  claim every name: Name {
    @floor.places.has(:guest(name)) == @errands.has(name)
      and @floor.places.has(:suitcase(name)) == @errands.has(name)
  }
  claim every _, owner in @floor.wedges { @errands.has(owner) }
  // A guest only leans on a wing that's beside them.
  claim every name, errand in @errands {
    if errand.lean is some(side) {
      @floor.places.get(:guest(name)) is some(square) and @floor.can_push(square, side)
    }
  }
  // Only a grand job has helpers, once its suitcase has been swept. Its own guest isn't one.
  claim every name, errand in @errands {
    errand.helpers.is_empty()
      or (errand.job.is_grand and errand.is_swept and not errand.helpers.has(name))
  }
  claim every _, errand in @errands { has_no_repeats(errand.helpers) }
  // Whatever has moved, each guest's minute has been tracked.
  claim every name, errand in @errands { (errand.minute is not :off_row_8) == @is_on_row_8(name) }

spec fn has_no_repeats(names: [Name]) -> Bool {
  every i in 0..names.size {
    every j in 0..i { names[i] != names[j] }
  }
}

pub fn Hotel.new(drawing: Str) -> Hotel { Hotel { floor: Floor(drawing) } }

pub fn Hotel.is_in_lobby(self, name: Name) -> Bool { not @errands.has(name) }

pub spec fn Hotel.job_of(self, name: Name) -> Job? { @errands.get(name)?.job }

pub fn Hotel.square_of(self, name: Name) -> Square {
  proved require not @is_in_lobby(name)
  claim never panics

  @floor.places[:guest(name)]
}

pub type EntryRefusal = has_a_job | entrances_full

// Brings a guest and their suitcase in from the lobby.
pub fn Hotel.enter(edit self, name: Name, job: Job, now: MonotonicTime) fails EntryRefusal {
  claim never panics
  claim succeeds == ((old self).is_in_lobby(name) and (old self).has_a_way_in())
  claim if fails { identical(self, old self) }
  claim if succeeds {
    @errands.get(name) == Errand { job, taken_at: now, minute: :since(now) }
  }

  claim if succeeds {
    @floor.places.get(:guest(name)) is some(guest)
      and @floor.places.get(:suitcase(name)) is some(suitcase)
      and (old self).is_way_in(guest, suitcase)
  }

  // No door turns, and whatever was on the floor stays where it was.
  claim @floor.thins_into(old @floor)
  claim every other: Name {
    other == name or @errands.get(other) == (old @errands).get(other)
  }

  claim if (old self).nobody_is_at_their_room() { @nobody_is_at_their_room() }

  if not @is_in_lobby(name) { fail EntryRefusal.has_a_job }
  (square, beside) = @entrance() else fail EntryRefusal.entrances_full

  // allow(slow-guard): a floor holds few things.
  @floor.put(:guest(name), square)

  // allow(slow-guard): likewise.
  @floor.put(:suitcase(name), beside)
  @errands[name] = Errand { job, taken_at: now, minute: :since(now) }
}

// Finds two free squares along the south wall with no wing between them, near the middle.
fn Hotel.entrance(self) -> (Square, Square)? {
  claim if result is some((a, b)) { @is_way_in(a, b) } else { not @has_a_way_in() }

  List
    .filled_by(grid.width - 1, x => (row_8_square(x), row_8_square(x + 1)))
    .filter(((a, b)) => @floor.is_free(a) and @floor.is_free(b) and @floor.is_within_reach(a, b))
    .min_by(((_, b)) => (b.x - grid.width / 2).abs())
}

fn row_8_square(x: Int) -> Square {
  require 0 <= x < grid.width

  Square { x, y: grid.height - 1 }
}

pub spec fn Hotel.has_a_way_in(self) -> Bool {
  y = grid.height - 1
  any x in 0..grid.width - 1 { @is_way_in(Square { x, y }, Square { x: x + 1, y }) }
}

spec fn Hotel.is_way_in(self, a: Square, b: Square) -> Bool {
  a.y == grid.height - 1
    and b.y == a.y
    and @floor.is_free(a)
    and @floor.is_free(b)
    and @floor.is_open(a, b)
}

// Ends the guest's job, if they have one.
pub fn Hotel.return_to_lobby(edit self, name: Name) {
  // Nothing can stop it, and it leaves nothing of theirs behind.
  claim never panics
  claim @is_in_lobby(name)
  claim not @floor.places.has(:guest(name)) and not @floor.places.has(:suitcase(name))
  claim every _, owner in @floor.wedges { owner != name }

  // Nobody else is disturbed.
  claim every other: Name {
    other == name or @errands.get(other) == (old @errands).get(other)
  }

  claim every pivot: Pivot {
    @floor.wedges.get(pivot) == (old @floor).strangers_wedge(name, pivot)
  }

  claim (old @floor).thins_into(@floor)

  @floor.leave(name)
  @errands.swap_remove(name)
}
