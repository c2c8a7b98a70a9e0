// Grand jobs, whose suitcase has to be swept by the heavy doors before it can be delivered.
part of hotel

pub fn Errand.is_waiting(self) -> Bool { @job.is_grand and not @is_swept }

// Readies each waiting suitcase that rode with the heavy doors, when the team turned them.
fn Hotel.ready_suitcases(edit self, rides: [Event], team: [Name]) -> List<Event> {
  var events = List<Event>()
  for ride in rides {
    :carried(_, :suitcase(courier), _) = ride else continue
    edit errand = @errands[courier]
    if not errand.is_waiting() { continue }

    errand.is_swept = true
    errand.helpers = team.filter(name => name != courier)
    events.push(:readied(courier))
    events.append(errand.helpers.map(helper => Event.helped(courier, helper)))
  }

  events
}

// What the guest's helpers have to be told, if the job ends without a delivery.
pub fn Hotel.lost_shares(self, courier: Name) -> List<Event> {
  errand = @errands.get(courier) else return []
  errand.helpers.map(helper => Event.called_off(courier, helper))
}

// A guest who checks out is a helper no longer, so their share can't go to whoever takes the name.
pub fn Hotel.forget_helper(edit self, name: Name) {
  for _, edit errand in @errands { errand.helpers.retain(helper => helper != name) }
}
