// What an earlier plan says. It names only what the line has, but may break any rule.
import ./floor { Bench }
import ./line { Line }
import ./pace { Step }
import ./plan { Layout }

// A task's bench, and how many tasks came before it there.
pub data Place { bench: Bench, turn: Size }

pub data OldPlan {
  places: List<Place?>,        // of each of the line's tasks
  benches: List<List<Bench>>,  // of each of the line's workers, rising
}

pub fn OldPlan.of(line: Line, layout: Layout) -> OldPlan {
  var places = List<Place?>.filled(line.tasks.size, none)
  var benches = List.filled(line.workers.size, List<Bench>())
  for steps in layout.route.sorted_by(step => step.bench).chunks_by(step => step.bench) {
    for turn, step in steps { places[step.task] = Place { bench: step.bench, turn } }
    for worker in layout.crews[steps[0].station] { benches[worker].push(steps[0].bench) }
  }

  OldPlan { places, benches }
}

pub fn OldPlan.bench_of(self, task: Size) -> Bench? { @places[task]?.bench }

// Returns a bench for each task. One that was left out goes with its last prerequisite.
pub fn OldPlan.every_bench(self, line: Line) -> List<Bench> {
  var benches = List<Bench>()
  for at, task in line.tasks {
    benches.push(@bench_of(at) else task.after.map(earlier => benches[earlier]).max() else 1)
  }

  benches
}

// Puts a step for each task in the order that the product meets them. Tasks that stay at a bench
// keep their old order, and newcomers follow, unless a prerequisite has to be brought forward.
pub fn OldPlan.in_order(self, line: Line, steps: [Step]) -> List<Step> {
  by_task = steps.sorted_by(step => step.task)
  ranks = by_task.map(step => {
    if @places[step.task] is some(place) and place.bench == step.bench {
      (step.bench, place.turn)
    } else {
      (step.bench, line.tasks.size + step.task)
    }
  })

  var followers_left = List.filled(line.tasks.size, 0), ready = Heap<Size>()
  for task in line.tasks {
    for earlier in task.after { followers_left[earlier] += 1 }
  }

  for task, followers in followers_left {
    if followers == 0 { ready.push(task, (a, b) => ranks[a] > ranks[b]) }
  }

  // This goes backward. Going forward, a task that waits for a newcomer would lose its turn.
  var route = List<Step>()
  while ready.pop((a, b) => ranks[a] > ranks[b]) is some(task) {
    route.push(by_task[task])
    for earlier in line.tasks[task].after {
      followers_left[earlier] -= 1
      if followers_left[earlier] == 0 { ready.push(earlier, (a, b) => ranks[a] > ranks[b]) }
    }
  }

  route.reversed()
}
