// Grand jobs, whose suitcase has to be swept by the heavy doors before it can be delivered.
part of hotel

pub fn Errand.is_waiting(self) -> Bool { @job.is_grand and not @is_swept }

// Readies each waiting suitcase that rode with the heavy doors, when the team turned them.
fn Hotel.ready_suitcases(edit self, rides: [Event], team: [Name]) -> List<Event> {
  var events = List<Event>()
  for ride in rides {
    :carried(_, :suitcase(courier), _) = ride else continue
    edit errand = @errands[courier]
    if not errand.is_waiting() { continue }

    errand.is_swept = true
    errand.helpers = team.filter(name => name != courier)
    events.push(:readied(courier))
    events.append(errand.helpers.map(helper => Event.helped(courier, helper)))
  }

  events
}
