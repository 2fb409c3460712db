// Gives the workers whom a plan doesn't need a station to relieve.
import ./plan { Plan }

// These are positions in the line's workers and in the plan's crews.
pub data Relief { worker: Size, station: Size }

// Those who are present and in no crew. Both lists are in the order of the line's file.
pub data Spare { reliefs: List<Relief> = [], free: List<Size> = [] }

// `stations` are those that want a relief. A tie in pace goes to the one that comes first.
pub fn assign(plan: Plan, stations: [Size]) -> Spare {
  needs = skills_by_station(plan)
  var spare = Spare {}, waiting = copy stations
  for at, worker in plan.line.workers {
    if not worker.is_present or plan.layout.crews.any(crew => crew.has(at)) { continue }

    // A relief does every task on the card, so they need the same skills as its crew.
    suitable = waiting.filter(station => needs[station].all(skill => worker.skills.has(skill)))
    if suitable.max_by(station => plan.timings[station].pace) is some(slowest) {
      spare.reliefs.push(Relief { worker: at, station: slowest })
      waiting.retain(station => station != slowest)
    } else {
      spare.free.push(at)
    }
  }

  spare
}

fn skills_by_station(plan: Plan) -> List<Set<Text>> {
  var needs = List.filled(plan.layout.crews.size, Set<Text>())
  for step in plan.layout.route {
    needs[step.station].extend(plan.line.tasks[step.task].skills)
  }

  needs
}
