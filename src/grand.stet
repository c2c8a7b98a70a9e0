// Grand jobs, whose suitcase has to be swept by the heavy doors before it can be delivered.
part of hotel

pub fn Errand.is_waiting(self) -> Bool { @job.is_grand and not @is_swept }

// Readies each waiting suitcase that rode with the heavy doors, when the team turned them.
fn Hotel.ready_suitcases(edit self, rides: [Event], team: [Name]) -> List<Event> {
  proved require every ride in rides {
    if ride is :carried(_, :suitcase(courier), _) { not @is_in_lobby(courier) }
  }

  proved require has_no_repeats(team)
  claim never panics
  claim identical(@floor, old @floor)
  claim every event in result { not pay.is_payment(event) }
  claim every name: Name { (old self).is_readied_into(name, rides, team, self) }

  var events = List<Event>()
  for done, ride in rides {
    invariant every event in events { not pay.is_payment(event) }
    invariant every name: Name { (old self).is_readied_into(name, rides[..done], team, self) }

    :carried(_, :suitcase(courier), _) = ride else continue
    edit errand = @errands[courier]
    if not errand.is_waiting() { continue }

    errand.is_swept = true
    errand.helpers = team.filter(name => name != courier)
    events.push(:readied(courier))
    events.append(errand.helpers.map(helper => Event.helped(courier, helper)))
  }

  events
}

// An offer of money to whoever shoves any of these doors, the way that's given for it.
pub data Call { offer: Int, shoves: List<(Pivot, Spin)> }

// A guest calls if they can't turn a heavy door alone, and their waiting suitcase is beside one.
fn Hotel.call_for_a_shove(self, name: Name, stop: Stop) -> Call? {
  claim never panics

  errand = try @errands.get(name)
  if stop is not :too_heavy(_, _) or not errand.is_waiting() { return none }

  suitcase = @floor.places[:suitcase(name)]
  heavy_doors = @floor.doors.filter((_, door) => door.group.drive is :heavy)
  if not heavy_doors.any((pivot, _) => pivot.touches(suitcase)) { return none }

  side = try errand.lean
  spin = @floor.doors[side.pivot].geared(side.spin)
  Call {
    offer: errand.job.offer(),
    shoves: heavy_doors.map((pivot, door) => (pivot, door.geared(spin))),
  }
}

// What the guest's helpers have to be told, if the job ends without a delivery.
pub fn Hotel.lost_shares(self, courier: Name) -> List<Event> {
  claim every event in result {
    event is :called_off(name, helper) and name == courier and @is_helper(courier, helper)
  }

  errand = @errands.get(courier) else return []
  errand.helpers.map(helper => Event.called_off(courier, helper))
}

// A guest who checks out is a helper no longer, so their share can't go to whoever takes the name.
pub fn Hotel.forget_helper(edit self, name: Name) {
  claim never panics
  claim identical(@floor, old @floor)
  claim every courier: Name {
    @job_of(courier) == (old self).job_of(courier)
      and @is_swept(courier) == (old self).is_swept(courier)
      and every helper: Name {
        @is_helper(courier, helper) == ((old self).is_helper(courier, helper) and helper != name)
      }
  }

  for _, edit errand in @errands { errand.helpers.retain(helper => helper != name) }
}
