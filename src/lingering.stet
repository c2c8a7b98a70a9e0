// When a guest's minute runs, and when they're lingering. These terms are only for claims, so keep
// them apart from the code in minutes.stet.
part of hotel

pub spec fn Hotel.is_lingering(self, name: Name, now: MonotonicTime) -> Bool {
  @on_row_8_since(name) is some(since) and now - since >= 60s and @is_on_row_8(name)
}

pub spec fn Hotel.all_on_row_8_linger(self, now: MonotonicTime) -> Bool {
  every name: Name {
    if @is_on_row_8(name) { @is_lingering(name, now) }
  }
}

// This is none unless the guest's minute has been started.
spec fn Hotel.on_row_8_since(self, name: Name) -> MonotonicTime? {
  if @errands.get(name) is some(errand) and errand.minute is :since(start) { start } else { none }
}

spec fn Hotel.is_on_row_8(self, name: Name) -> Bool {
  @floor.places.get(:guest(name))?.y == 7 or @floor.places.get(:suitcase(name))?.y == 7
}

pub spec fn Hotel.all_on_row_8_are_timed(self) -> Bool {
  every name, errand in @errands {
    if @is_on_row_8(name) { errand.minute is :since(_) }
  }
}

spec fn minute_after_move(was: Minute, is_on_row_8: Bool) -> Minute {
  if not is_on_row_8 { :off_row_8 } else if was is :off_row_8 { :just_arrived } else { was }
}

// The minute of each guest with a thing among those that moved is up to date. Nothing else changes.
spec fn minutes_are_up_to_date(
  before: Map<Name, Errand>,
  moved: [Thing],
  seen: Floor,
  after: Map<Name, Errand>,
) -> Bool {
  every name: Name {
    if before.get(name) is some(was) and (moved.has(:guest(name)) or moved.has(:suitcase(name))) {
      after.get(name)
        == Errand { ..was, minute: minute_after_move(was.minute, has_a_thing_on_row_8(seen, name)) }
    } else {
      after.get(name) == before.get(name)
    }
  }
}

// After one step, swap or turn, a minute goes on just if its guest still has something on row 8.
spec fn Hotel.carries_minutes_into(self, next: Hotel) -> Bool {
  every name, _ in next.errands {
    next.on_row_8_since(name) == if next.is_on_row_8(name) { @on_row_8_since(name) } else { none }
  }
}

spec fn Hotel.carries_minutes_through_steps(self, next: Hotel) -> Bool {
  every name, _ in next.errands {
    has_left = any Hotel.step(stepped, _, _) returned _ { not stepped.is_on_row_8(name) }
    next.on_row_8_since(name) == if has_left { none } else { @on_row_8_since(name) }
  }
}

// Each minute that's running either was before, or has only just started.
pub spec fn Hotel.backdates_no_minute(self, started: MonotonicTime?, next: Hotel) -> Bool {
  every name, _ in next.errands {
    next.on_row_8_since(name) is none
      or next.on_row_8_since(name) == started
      or next.on_row_8_since(name) == @on_row_8_since(name)
  }
}
