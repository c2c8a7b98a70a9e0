// Who may be paid for a job, and what readies a grand suitcase. These terms are only for claims, so
// keep them apart from the code.
part of hotel

pub spec fn Hotel.is_swept(self, name: Name) -> Bool { @errands.get(name)?.is_swept == true }

pub spec fn Hotel.is_waiting(self, name: Name) -> Bool {
  @job_of(name)?.is_grand == true and not @is_swept(name)
}

pub spec fn Hotel.is_helper(self, courier: Name, helper: Name) -> Bool {
  @errands.get(courier) is some(errand) and errand.helpers.has(helper)
}

spec fn has_no_repeats(names: [Name]) -> Bool {
  every i in 0..names.size {
    every j in 0..i { names[i] != names[j] }
  }
}

// No suitcase is readied, and no job that's still on gains or loses a helper.
pub spec fn Hotel.readies_nothing(self, next: Hotel) -> Bool {
  every courier, errand in next.errands {
    if @errands.get(courier) is some(was) {
      errand.is_swept == was.is_swept and errand.helpers == was.helpers
    } else {
      not errand.is_swept and errand.helpers.is_empty()
    }
  }
}

// The guest is the job's helper already, or may become one by shoving during the walker's line.
pub spec fn Hotel.may_share(self, courier: Name, helper: Name, walker: Name?) -> Bool {
  is_pushing = walker == helper or (walker is not none and @lean_of(helper) is not none)
  @is_helper(courier, helper)
    or (@is_waiting(courier) and helper != courier and is_pushing and not @is_in_lobby(helper))
}

// Nobody else has been paid a share, or is due one.
pub spec fn Hotel.accounts_for_shares(self, walker: Name?, events: [Event], next: Hotel) -> Bool {
  (every event in events {
    if event is :shared(courier, helper, _) { @may_share(courier, helper, walker) }
  })
    and every courier: Name {
      every helper: Name {
        if next.is_helper(courier, helper) { @may_share(courier, helper, walker) }
      }
    }
}

spec fn Hotel.shares_out(self, events: [Event], next: Hotel) -> Bool {
  (every event in events {
    if event is :shared(courier, helper, dollars) {
      @errands.get(courier) is some(errand)
        and errand.helpers.has(helper)
        and dollars == errand.job.tip / 4 / errand.helpers.size
    }
  })
    and every courier, errand in @errands {
      if next.is_in_lobby(courier) {
        every helper in errand.helpers { pays_a_share(events, courier, helper) }
      }
    }
}

// Whatever has stopped waiting was swept by a step, and each new helper became one by a step.
spec fn Hotel.owes_it_to_steps(self, events: [Event], next: Hotel) -> Bool {
  every courier: Name {
    (not @is_waiting(courier)
        or next.is_waiting(courier)
        or any Hotel.step(stepped, _, _) returned _ { stepped.is_swept(courier) })
      and every helper: Name {
        @is_helper(courier, helper)
          or not (next.is_helper(courier, helper) or pays_a_share(events, courier, helper))
          or any Hotel.step(stepped, _, _) returned _ { stepped.is_helper(courier, helper) }
      }
  }
}

spec fn pays_a_share(events: [Event], courier: Name, helper: Name) -> Bool {
  any event in events {
    event is :shared(payer, payee, _) and payer == courier and payee == helper
  }
}

// Just the waiting suitcases that the heavy doors have moved are readied. Their helpers are the
// other guests who made that turn: the pusher, and those who were shoving the same way.
spec fn Hotel.readies_by_push(self, name: Name, side: Side, next: Hotel) -> Bool {
  door = @floor.doors.get(side.pivot) else return false
  every courier: Name {
    is_readied = door.group.drive is :heavy
      and @is_waiting(courier)
      and next.floor.places.get(:suitcase(courier)) != @floor.places.get(:suitcase(courier))
    next.is_swept(courier) == (@is_swept(courier) or is_readied) and every helper: Name {
      has_shoved = helper == name or @is_shoving(helper, door.group, door.geared(side.spin))
      next.is_helper(courier, helper)
        == if is_readied { has_shoved and helper != courier } else { @is_helper(courier, helper) }
    }
  }
}

spec fn carries_suitcase(rides: [Event], name: Name) -> Bool {
  any ride in rides { ride is :carried(_, :suitcase(owner), _) and owner == name }
}

spec fn Hotel.is_readied_into(self, name: Name, rides: [Event], team: [Name], next: Hotel) -> Bool {
  was = @errands.get(name) else return next.is_in_lobby(name)
  errand = next.errands.get(name) else return false
  if not (@is_waiting(name) and carries_suitcase(rides, name)) { return errand == was }

  errand == Errand { ..was, is_swept: true, helpers: errand.helpers } and every helper: Name {
    errand.helpers.has(helper) == (team.has(helper) and helper != name)
  }
}
