// The maze itself: its doors, and who and what stands where.
part turns

import ./blueprint
import ./doors { Door, Group }
import ./grid { Direction, Pivot, Side, Spin, Square }
import ./names { Name }

// A suitcase is known by the guest who is delivering it. Trunks are lost property.
pub type Thing = guest(Name) | suitcase(Name) | trunk(TrunkNumber)

// Six trunks could block every way in from the lobby, and no porter would move them.
pub type TrunkNumber = Int where 0 <= it < 5

pub type Floor {
  pub readonly doors: Map<Pivot, Door>,
  pub readonly places: Map<Thing, Square> = Map(),
  pub readonly wedges: Map<Pivot, Name> = Map(),  // who owns the wedge under each door
}
  // No two things are ever on one square.
  claim every thing, square in @places {
    every other, other_square in @places { thing == other or square != other_square }
  }
  claim gears_are_apart(@doors)
  // Each wedge is under a door, and nobody has two.
  claim every door, _ in @wedges { @doors.has(door) }
  claim every door, owner in @wedges {
    every other_door, other in @wedges { door == other_door or owner != other }
  }

// Linked doors mustn't share a square, or one turn could sweep something two ways.
fn gears_are_apart(all: Map<Pivot, Door>) -> Bool {
  all.all((a, door) => all.all((b, other) => {
    a == b or door.group != other.group or (a.x - b.x).abs() > 1 or (a.y - b.y).abs() > 1
  }))
}

pub fn Floor.new(drawing: Str) -> Floor {
  claim result.wedges.is_empty() and every thing, _ in result.places { thing is :trunk(_) }

  drawn = blueprint.read_doors(drawing)
  if not gears_are_apart(drawn) { panic("a blueprint links two doors that share a square") }

  var floor = Floor { doors: drawn }

  // allow(slow-guard): a floor holds few things.
  for number, square in blueprint.find(drawing, '#') { floor.put(:trunk(number), square) }
  floor
}

pub fn Floor.groups(self) -> List<Group> { Set.of(@doors.map((_, door) => door.group)).keys() }

pub fn Floor.motors(self) -> List<Group> {
  claim every group in result { group.drive is :motor }
  claim every _, door in @doors {
    if door.group.drive is :motor { result.count_of(door.group) == 1 }
  }

  @groups().filter(group => group.drive is :motor)
}

pub fn Floor.pivots_of(self, group: Group) -> List<Pivot> {
  @doors.filter((_, door) => door.group == group).keys()
}

pub fn Floor.thing_at(self, square: Square) -> Thing? {
  claim if result is some(thing) { @places.get(thing) == square } else { @is_free(square) }

  for thing, place in @places {
    if place == square { return thing }
  }

  none
}

pub fn Floor.is_free(self, square: Square) -> Bool { @places.all((_, place) => place != square) }

// Brings something in from the lobby. After that, it only moves by a step, a swap or a door.
pub fn Floor.put(edit self, thing: Thing, square: Square) {
  require @is_free(square) and not @places.has(thing)

  @places[thing] = square
}

// Takes a guest and their belongings off the floor.
pub fn Floor.leave(edit self, name: Name) {
  claim every thing: Thing {
    @places.get(thing)
      == if thing == :guest(name) or thing == :suitcase(name) {
        none
      } else {
        (old @places).get(thing)
      }
  }

  claim every pivot: Pivot {
    @wedges.get(pivot) == (old self).strangers_wedge(name, pivot)
  }

  claim identical(@doors, old @doors)

  @places.swap_remove(:guest(name))
  @places.swap_remove(:suitcase(name))
  @unwedge(name)
}

// Some things may have left the floor, but no door has turned and nothing else has moved.
pub spec fn Floor.thins_into(self, next: Floor) -> Bool {
  identical(next.doors, @doors)
    and every thing, square in next.places { @places.get(thing) == square }
}

// A guest has one wedge, so it comes out of any other door.
pub fn Floor.wedge(edit self, name: Name, door: Pivot) {
  proved require @doors.has(door) and not @wedges.has(door)
  claim every pivot: Pivot {
    @wedges.get(pivot) == if pivot == door { name } else { (old self).strangers_wedge(name, pivot) }
  }

  claim identical(@doors, old @doors) and identical(@places, old @places)

  @unwedge(name)
  @wedges[door] = name
}

pub fn Floor.unwedge(edit self, name: Name) {
  claim every pivot: Pivot {
    @wedges.get(pivot) == (old self).strangers_wedge(name, pivot)
  }

  claim identical(@doors, old @doors) and identical(@places, old @places)

  @wedges.retain((_, owner) => owner != name)
}

// The owner of the wedge under a door, unless it's this guest.
pub spec fn Floor.strangers_wedge(self, name: Name, pivot: Pivot) -> Name? {
  if @wedges.get(pivot) == name { none } else { @wedges.get(pivot) }
}

// Returns that side of the square, if a wing is closing it.
pub fn Floor.wing(self, square: Square, direction: Direction) -> Side? {
  claim if square.next(direction) is some(next) { (result is none) == @is_open(square, next) }
  claim if result is some(side) {
    @can_push(square, side)
      and square.next(direction) is some(next)
      and grid.lies_between(side.pivot, side.arm, square, next)
      and grid.is_quarter_turn(side.pivot, side.spin, square, next)
  }

  side = try square.side(direction)
  if (try @doors.get(side.pivot)).wings.has(side.arm) { side } else { none }
}

// The door has that wing, which is beside the square, and that spin takes the wing away from it.
pub spec fn Floor.can_push(self, square: Square, side: Side) -> Bool {
  @doors.get(side.pivot) is some(door)
    and door.wings.has(side.arm)
    and grid.passes_over(side.pivot, side.arm, grid.opposite(side.spin), square)
}

// The squares are neighbors, and no wing of any door lies between them.
pub spec fn Floor.is_open(self, a: Square, b: Square) -> Bool {
  a.distance(b) == 1 and every pivot, door in @doors {
    every arm: Direction {
      not (door.wings.has(arm) and grid.lies_between(pivot, arm, a, b))
    }
  }
}

pub fn Floor.is_within_reach(self, from: Square, to: Square) -> Bool {
  claim result == @is_open(from, to)

  Direction.all.any(direction => from.next(direction) == to and @wing(from, direction) is none)
}

pub spec fn is_someone_elses(thing: Thing, name: Name) -> Bool {
  match thing {
    :guest(owner) | :suitcase(owner) => owner != name
    :trunk(_) => false
  }
}

pub type Obstacle = outside_wall | wing(Side) | occupied(Thing)

// Takes one step. A guest changes places with a trunk or their own suitcase. Otherwise a suitcase
// that's being towed follows them, if it's within reach.
pub fn Floor.walk(edit self, name: Name, direction: Direction, is_towing: Bool) fails Obstacle {
  require @places.has(:guest(name))
  claim if fails { identical(self, old self) }
  claim if succeeds { (old self).walks_into(name, direction, is_towing, self) }

  // A step is only refused for something that's really in the way.
  spec start = (old @places)[:guest(name)]
  claim if fails Obstacle(obstacle) {
    match obstacle {
      :outside_wall => start.next(direction) is none
      :wing(side) => {
        start.next(direction) is some(next)
          and not @is_open(start, next)
          and @wing(start, direction) == side
      }
      :occupied(thing) => {
        start.next(direction) is some(next)
          and @places.get(thing) == next
          and is_someone_elses(thing, name)
      }
    }
  }

  // Nothing appears, vanishes or passes through a wing.
  claim every thing: Thing { @places.has(thing) == (old @places).has(thing) }
  claim every thing, from in old @places {
    @places[thing] == from or (old self).is_open(from, @places[thing])
  }

  from = @places[:guest(name)]
  to = from.next(direction) else fail Obstacle.outside_wall
  if @wing(from, direction) is some(side) { fail Obstacle.wing(side) }

  suitcase = Thing.suitcase(name)
  if @thing_at(to) is some(thing) {
    if thing != suitcase and thing is not :trunk(_) { fail Obstacle.occupied(thing) }
    @places[thing] = from
  } else if is_towing and @places.get(suitcase) is some(behind) and @is_within_reach(behind, from) {
    @places[suitcase] = from
  }

  @places[:guest(name)] = to
}

// The guest is on the next square. Nothing else has moved, except onto the square that they left.
pub spec fn Floor.walks_into(
  self,
  name: Name,
  direction: Direction,
  is_towing: Bool,
  next: Floor,
) -> Bool {
  start = @places.get(:guest(name)) else return false
  end = start.next(direction) else return false
  @is_open(start, end)
    and identical(next.doors, @doors)
    and identical(next.wedges, @wedges)
    and (every thing: Thing { next.places.has(thing) == @places.has(thing) })
    and every thing, from in @places {
      is_towed = thing == :suitcase(name) and is_towing and @is_open(from, start) and @is_free(end)
      follows = not is_someone_elses(thing, name) and (from == end or is_towed)
      next.places.get(thing)
        == if thing == :guest(name) { end } else if follows { start } else { from }
    }
}

pub type SwapRefusal = nobody_there | behind_a_wing(door: Pivot)

// The guest changes places with the other guest, or their suitcase, on the next square. Returns
// which that was.
pub fn Floor.swap(edit self, name: Name, direction: Direction) -> Thing fails SwapRefusal {
  require @places.has(:guest(name))
  claim if succeeds { (old self).swaps_into(name, direction, result, self) }
  claim if fails { identical(self, old self) }
  claim if fails SwapRefusal(why) { (old self).refuses_swap(name, direction, why) }

  // Nothing appears, vanishes or passes through a wing.
  claim every thing: Thing { @places.has(thing) == (old @places).has(thing) }
  claim every thing, from in old @places {
    @places[thing] == from or (old self).is_open(from, @places[thing])
  }

  from = @places[:guest(name)]
  to = from.next(direction) else fail SwapRefusal.nobody_there
  thing = @thing_at(to) else fail SwapRefusal.nobody_there
  is_a_strangers = thing is :guest(owner) | :suitcase(owner) and owner != name
  if not is_a_strangers { fail SwapRefusal.nobody_there }
  if @wing(from, direction) is some(side) { fail SwapRefusal.behind_a_wing(side.pivot) }

  @places[thing] = from
  @places[:guest(name)] = to
  thing
}

// The guest and their partner each have the other's square. Nothing else has moved or turned.
pub spec fn Floor.swaps_into(
  self,
  name: Name,
  direction: Direction,
  partner: Thing,
  next: Floor,
) -> Bool {
  start = @places.get(:guest(name)) else return false
  end = start.next(direction) else return false
  @places.get(partner) == end
    and is_someone_elses(partner, name)
    and @is_open(start, end)
    and identical(next.doors, @doors)
    and identical(next.wedges, @wedges)
    and every thing: Thing {
      next.places.get(thing)
        == if thing == :guest(name) {
          end
        } else if thing == partner {
          start
        } else {
          @places.get(thing)
        }
    }
}

// The reason that's given for refusing a swap is true.
pub spec fn Floor.refuses_swap(self, name: Name, direction: Direction, why: SwapRefusal) -> Bool {
  start = @places.get(:guest(name)) else return false
  end = start.next(direction) else return why is :nobody_there
  has_partner = any thing, square in @places { square == end and is_someone_elses(thing, name) }
  match why {
    :nobody_there => not has_partner
    :behind_a_wing(door) =>
      has_partner and not @is_open(start, end) and @wing(start, direction)?.pivot == door
  }
}
