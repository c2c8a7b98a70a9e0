// All the terms of the claims about pay, from a whole command down to one payment. They're only for
// claims, so keep them apart from the code that pays, in deliveries.stet and state.stet.
import ./commands { Command }
import ./hotel { Event, Hotel }
import ./names { Name }
import ./state { State }

// What made things move. Only a guest's path can shove the heavy doors, and so make new helpers.
pub spec type Mover = walker(Name) | swap_or_motor

// Only a path or a swap pays anything. A job that's given up, or that a porter ends, pays nothing
// and costs nothing. No other command starts or ends a job.
pub spec fn fits_command(before: State, name: Name, command: Command, after: State) -> Bool {
  match command {
    :act(:go(_)) => is_for_finished_jobs(before, :walker(name), after)
    :act(:swap(_)) => is_for_finished_jobs(before, :swap_or_motor, after)
    :give_up | :take_job(_) => after.guests.has_same_earnings(before.guests)
    else => {
      after.guests.has_same_earnings(before.guests)
        and every other: Name { after.hotel.job_of(other) == before.hotel.job_of(other) }
    }
  }
}

// Each job that has ended has paid out its tip, once, to its guest and its helpers. Nothing else
// has been paid.
pub spec fn is_for_finished_jobs(before: State, mover: Mover, after: State) -> Bool {
  any events: List<Event> { is_itemized(before, mover, events, after) }
}

// These events pay the right sums to the right guests, and everyone's tips have changed by just
// that.
pub spec fn is_itemized(before: State, mover: Mover, events: [Event], after: State) -> Bool {
  opaque

  accounts_for_jobs(before.hotel, events, after.hotel)
    and accounts_for_shares(before.hotel, mover, events, after.hotel)
    and every name: Name {
      after.guests.earnings(name) == before.guests.earnings(name) + income(events, name)
    }
}

// Shows the prover which events make `is_for_finished_jobs` true.
pub proof fn witness(before: State, mover: Mover, events: List<Event>, after: State) {
  require is_itemized(before, mover, events, after)
  claim is_for_finished_jobs(before, mover, after)
}

// Each guest either has the job that they had, or is in the lobby, and the events pay just its tip.
pub spec fn accounts_for_jobs(before: Hotel, events: [Event], after: Hotel) -> Bool {
  every name: Name {
    (after.is_in_lobby(name) or after.job_of(name) == before.job_of(name))
      and cost_of_job(events, name) == tip_earned(before, name, after)
  }
}

// The tip for the guest's job, if they no longer have it.
spec fn tip_earned(before: Hotel, name: Name, after: Hotel) -> Int {
  if before.job_of(name) is some(job) and after.is_in_lobby(name) { job.tip } else { 0 }
}

// Only those who may share in a job have been paid a share of it, or are due one.
pub spec fn accounts_for_shares(
  before: Hotel,
  mover: Mover,
  events: [Event],
  after: Hotel,
) -> Bool {
  (every event in events {
    if event is :shared(courier, helper, _) { may_share(before, mover, courier, helper) }
  })
    and every courier: Name {
      every helper: Name {
        if after.is_helper(courier, helper) { may_share(before, mover, courier, helper) }
      }
    }
}

// The guest is the job's helper already, or may become one by shoving during the walker's path.
spec fn may_share(before: Hotel, mover: Mover, courier: Name, helper: Name) -> Bool {
  is_pushing = mover is :walker(name) and (name == helper or before.lean_of(helper) is not none)
  before.is_helper(courier, helper)
    or (before.is_waiting(courier)
      and helper != courier
      and is_pushing
      and not before.is_in_lobby(helper))
}

// Each helper of a job that has ended gets an equal part of a quarter, and nobody else does.
pub spec fn shares_out(before: Hotel, events: [Event], after: Hotel) -> Bool {
  (every event in events {
    if event is :shared(courier, helper, dollars) {
      before.errands.get(courier) is some(errand)
        and errand.helpers.has(helper)
        and dollars == errand.job.tip / 4 / errand.helpers.size
    }
  })
    and every courier, errand in before.errands {
      if after.is_in_lobby(courier) {
        every helper in errand.helpers { has_a_share(events, courier, helper) }
      }
    }
}

// All that the events pay, to anyone, for this guest's job.
pub spec fn cost_of_job(events: [Event], name: Name) -> Int {
  events.sum(event => match event {
    :delivered(courier, _, dollars) | :shared(courier, _, dollars) if courier == name => dollars
    else => 0
  })
}

// All that the events pay to this guest, for anyone's job.
pub spec fn income(events: [Event], name: Name) -> Int {
  events.sum(event => match event {
    :delivered(payee, _, dollars) | :shared(_, payee, dollars) if payee == name => dollars
    else => 0
  })
}

pub spec fn has_a_share(events: [Event], courier: Name, helper: Name) -> Bool {
  any event in events {
    event is :shared(payer, payee, _) and payer == courier and payee == helper
  }
}

pub spec fn is_payment(event: Event) -> Bool { event is :delivered(_, _, _) | :shared(_, _, _) }
