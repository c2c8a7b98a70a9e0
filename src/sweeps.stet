// What readies a grand suitcase, and who becomes its helper. These terms are only for claims, so
// keep them apart from the code.
part of hotel

pub spec fn Hotel.is_swept(self, name: Name) -> Bool { @errands.get(name)?.is_swept == true }

pub spec fn Hotel.is_waiting(self, name: Name) -> Bool {
  @job_of(name)?.is_grand == true and not @is_swept(name)
}

pub spec fn Hotel.is_helper(self, courier: Name, helper: Name) -> Bool {
  @errands.get(courier) is some(errand) and errand.helpers.has(helper)
}

// No suitcase is readied, and no job that's still on gains or loses a helper.
pub spec fn Hotel.readies_nothing(self, next: Hotel) -> Bool {
  every courier, errand in next.errands {
    if @errands.get(courier) is some(was) {
      errand.is_swept == was.is_swept and errand.helpers == was.helpers
    } else {
      not errand.is_swept and errand.helpers.is_empty()
    }
  }
}

// Whatever has stopped waiting was swept by a step, and each new helper became one by a step.
spec fn Hotel.owes_it_to_steps(self, events: [Event], next: Hotel) -> Bool {
  every courier: Name {
    (not @is_waiting(courier)
        or next.is_waiting(courier)
        or any Hotel.step(stepped, _, _) returned _ { stepped.is_swept(courier) })
      and every helper: Name {
        @is_helper(courier, helper)
          or not (next.is_helper(courier, helper) or pay.has_a_share(events, courier, helper))
          or any Hotel.step(stepped, _, _) returned _ { stepped.is_helper(courier, helper) }
      }
  }
}

// Just the waiting suitcases that the heavy doors have moved are readied. Their helpers are the
// other guests who made that turn: the pusher, and those who were shoving the same way.
spec fn Hotel.readies_by_push(self, name: Name, side: Side, next: Hotel) -> Bool {
  door = @floor.doors.get(side.pivot) else return false
  every courier: Name {
    is_readied = door.group.drive is :heavy
      and @is_waiting(courier)
      and next.floor.places.get(:suitcase(courier)) != @floor.places.get(:suitcase(courier))
    next.is_swept(courier) == (@is_swept(courier) or is_readied) and every helper: Name {
      has_shoved = helper == name or @is_shoving(helper, door.group, door.geared(side.spin))
      next.is_helper(courier, helper)
        == if is_readied { has_shoved and helper != courier } else { @is_helper(courier, helper) }
    }
  }
}

spec fn carries_suitcase(rides: [Event], name: Name) -> Bool {
  any ride in rides { ride is :carried(_, :suitcase(owner), _) and owner == name }
}

spec fn Hotel.is_readied_into(self, name: Name, rides: [Event], team: [Name], next: Hotel) -> Bool {
  was = @errands.get(name) else return next.is_in_lobby(name)
  errand = next.errands.get(name) else return false
  if not (@is_waiting(name) and carries_suitcase(rides, name)) { return errand == was }

  errand == Errand { ..was, is_swept: true, helpers: errand.helpers } and every helper: Name {
    errand.helpers.has(helper) == (team.has(helper) and helper != name)
  }
}
