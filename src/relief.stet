// Gives the workers whom a plan doesn't need a station to relieve.
import ./plan { Plan }

// These are positions in the line's workers and in the plan's crews.
pub data Relief { worker: Size, station: Size }

// Those who are present and in no crew. Both lists are in the order of the line's file.
pub data Spare { reliefs: List<Relief> = [], free: List<Size> = [] }

spec fn Spare.times_listed(self, worker: Size) -> Int {
  @reliefs.count(relief => relief.worker == worker) + @free.count(free => free == worker)
}

spec fn Spare.is_in_file_order(self) -> Bool {
  @free.is_sorted() and @reliefs.map(relief => relief.worker).is_sorted()
}

spec fn Spare.has_no_station_twice(self) -> Bool {
  every at, relief in @reliefs {
    every earlier in @reliefs[..at] { earlier.station != relief.station }
  }
}

spec fn is_spare(plan: Plan, worker: Size) -> Bool {
  plan.line.workers[worker].is_present and every crew in plan.layout.crews { not crew.has(worker) }
}

spec fn can_do(plan: Plan, worker: Size, station: Size) -> Bool {
  every step in plan.layout.route {
    if step.station == station {
      every skill in plan.line.tasks[step.task].skills {
        plan.line.workers[worker].skills.has(skill)
      }
    }
  }
}

// The worker can do this station, and it has no relief who comes before them in the file.
spec fn is_open_to(plan: Plan, reliefs: [Relief], worker: Size, station: Size) -> Bool {
  can_do(plan, worker, station)
    and not (any relief in reliefs { relief.station == station and relief.worker < worker })
}

spec fn has_the_slowest(plan: Plan, stations: [Size], reliefs: [Relief], relief: Relief) -> Bool {
  stations.has(relief.station) and every station in stations {
    if is_open_to(plan, reliefs, relief.worker, station) {
      plan.timings[station].pace <= plan.timings[relief.station].pace
    }
  }
}

// `stations` are those that want a relief. A tie in pace goes to the one that comes first.
pub fn assign(plan: Plan, stations: [Size]) -> Spare {
  require every station in stations { station < plan.layout.crews.size }

  // Everyone present has exactly one role, and nobody who is absent has any.
  claim every worker in 0..plan.line.workers.size {
    result.times_listed(worker) == if is_spare(plan, worker) { 1 } else { 0 }
  }

  claim result.has_no_station_twice() and result.is_in_file_order()

  // Nobody is asked to stand in at a task that they aren't qualified for.
  claim every relief in result.reliefs {
    relief.worker < plan.line.workers.size and can_do(plan, relief.worker, relief.station)
  }

  // Each relief has the slowest station that was open to them, and those who stay free had none.
  claim every relief in result.reliefs { has_the_slowest(plan, stations, result.reliefs, relief) }
  claim every worker in result.free {
    worker < plan.line.workers.size
      and every station in stations { not is_open_to(plan, result.reliefs, worker, station) }
  }

  needs = skills_by_station(plan)
  var spare = Spare {}, waiting = copy stations
  for at, worker in plan.line.workers {
    invariant every seen in 0..plan.line.workers.size {
      spare.times_listed(seen) == if seen < at and is_spare(plan, seen) { 1 } else { 0 }
    }

    invariant every station: Size {
      waiting.has(station)
        == (stations.has(station) and spare.reliefs.all(relief => relief.station != station))
    }

    invariant spare.has_no_station_twice() and spare.is_in_file_order()
    invariant every relief in spare.reliefs {
      relief.worker < at and can_do(plan, relief.worker, relief.station)
    }

    invariant every relief in spare.reliefs {
      has_the_slowest(plan, stations, spare.reliefs, relief)
    }

    invariant every free in spare.free {
      free < at and every station in stations { not is_open_to(plan, spare.reliefs, free, station) }
    }

    if not worker.is_present or plan.layout.crews.any(crew => crew.has(at)) { continue }

    // A relief does every task on the card, so they need the same skills as its crew.
    suitable = waiting.filter(station => needs[station].all(skill => worker.skills.has(skill)))
    prove every station in waiting {
      needs[station].all(skill => worker.skills.has(skill)) == can_do(plan, at, station)
    }

    prove every station: Size {
      suitable.has(station) == (waiting.has(station) and can_do(plan, at, station))
    }

    if suitable.max_by(station => plan.timings[station].pace) is some(slowest) {
      spare.reliefs.push(Relief { worker: at, station: slowest })
      waiting.retain(station => station != slowest)
    } else {
      spare.free.push(at)
    }
  }

  spare
}

fn skills_by_station(plan: Plan) -> List<Set<Text>> {
  claim result.size == plan.layout.crews.size
  claim every station, skills in result {
    every skill: Text {
      skills.has(skill) == any step in plan.layout.route {
        step.station == station and plan.line.tasks[step.task].skills.has(skill)
      }
    }
  }

  var needs = List.filled(plan.layout.crews.size, Set<Text>())
  for at, step in plan.layout.route {
    invariant needs.size == plan.layout.crews.size
    invariant every station, skills in needs {
      every skill: Text {
        skills.has(skill) == any done in plan.layout.route[..at] {
          done.station == station and plan.line.tasks[done.task].skills.has(skill)
        }
      }
    }

    needs[step.station].extend(plan.line.tasks[step.task].skills)
  }

  needs
}
