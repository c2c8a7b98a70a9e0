// Noticing that a guest and their suitcase have reached the room.
part of hotel

// Ends the job of everyone who has arrived, whether or not it was their own doing.
fn Hotel.deliver(edit self) -> List<Event> {
  claim every name, _ in old @errands { @is_in_lobby(name) == (old self).is_at_room(name) }
  claim @nobody_is_at_their_room()
  claim pay.accounts_for_jobs(old self, result, self)
  claim (old @floor).thins_into(@floor)
  claim every name, errand in @errands { (old @errands).get(name) == errand }

  // Each helper of a job that's delivered gets an equal part of a quarter, and nobody else does.
  claim pay.shares_out(old self, result, self)

  var events = List<Event>()
  couriers = @arrivals()
  for done, name in couriers {
    invariant every other: Name {
      @errands.get(other)
        == if couriers[..done].has(other) { none } else { (old @errands).get(other) }
    }

    invariant (old @floor).thins_into(@floor)
    invariant pay.accounts_for_jobs(old self, events, self)
    invariant pay.shares_out(old self, events, self)

    prove not couriers[..done].has(name)
    events.append(@errands[name].payments(name))
    @return_to_lobby(name)
  }

  events
}

// Divides the tip between the guest who has the job and their helpers.
fn Errand.payments(self, courier: Name) -> List<Event> {
  claim never panics

  // The whole tip is paid, and no more.
  claim every name: Name {
    pay.cost_of_job(result, name) == if name == courier { @job.tip } else { 0 }
  }

  // Each helper gets the same, which is their part of a quarter, rounded down.
  claim result.size == 1 + @helpers.size
  claim result[0] is :delivered(name, job, _) and name == courier and job == @job
  claim every at, helper in @helpers {
    result[at + 1] == :shared(courier, helper, @job.tip / 4 / @helpers.size)
  }

  // Helping never costs a guest money, and nor does being helped cost over a quarter of the tip.
  claim if @job.tip >= 0 {
    every event in result {
      match event {
        :delivered(_, _, kept) => 3 * @job.tip <= 4 * kept and kept <= @job.tip
        :shared(_, _, dollars) => dollars >= 0
        else => false
      }
    }
  }

  share = if @helpers.is_empty() { 0 } else { @job.offer() / @helpers.size }
  shares = @helpers.map(helper => Event.shared(courier, helper, share))
  [Event.delivered(courier, @job, @job.tip - share * @helpers.size)] + shares
}

fn Hotel.arrivals(self) -> List<Name> {
  claim every name: Name { result.has(name) == @is_at_room(name) }
  claim has_no_repeats(result)

  @errands.filter_map((name, errand) => {
    if @has_arrived(name, errand) { name } else { none }
  })
}

fn Hotel.has_arrived(self, name: Name, errand: Errand) -> Bool {
  proved require @errands.get(name) == errand
  claim never panics
  claim result == @is_at_room(name)

  if errand.is_waiting() { return false }
  mat = errand.job.room.mat
  (guest, suitcase) = (@square_of(name), @floor.places[:suitcase(name)])
  (guest == mat or suitcase == mat) and @floor.is_within_reach(guest, suitcase)
}

// Either the guest or their suitcase is on the mat, and the other is next to it with no wing
// between. That doesn't count for a grand suitcase until it has been swept.
spec fn Hotel.is_at_room(self, name: Name) -> Bool {
  @errands.get(name) is some(errand)
    and (errand.is_swept or not errand.job.is_grand)
    and @floor.places.get(:guest(name)) is some(guest)
    and @floor.places.get(:suitcase(name)) is some(suitcase)
    and (guest == errand.job.room.mat or suitcase == errand.job.room.mat)
    and @floor.is_open(guest, suitcase)
}

pub spec fn Hotel.nobody_is_at_their_room(self) -> Bool {
  every name, _ in @errands { not @is_at_room(name) }
}
