// Draws lines that have a jig at each bench, with the plain plan that any leader would think of.
import random
import ./floor { Bench, Floor }
import ./hidden { Hidden }
import ./line { Equipment, Line, Task, Worker }
import ./pace { Step }
import ./plan { Layout }

// Each bench brings ten tasks, of which about three need its jig. In the plan they all stay there,
// and the people share out the benches.
pub fn draw(seed: Int, bench_count: Bench, people: Size) -> Hidden {
  var rng = random.new(seed), tasks = List<Task>(), route = List<Step>()
  for at in 0..10 * bench_count {
    var task = Task { id: "T{at}", time: rng.between(100, 900) }
    if rng.chance(0.3) { task.equipment = at / 10 }
    if at > 5 {
      for _ in 0..rng.below(3) { task.after.push_unique(at - rng.between(1, 6)) }
    }

    tasks.push(task)
    route.push(Step { task: at, bench: 1 + at / 10, station: at / 10 * people / bench_count })
  }

  line = Line {
    floor: Floor { shape: :straight, bench_count, walk: 50, cross: 100 },
    equipment: List.filled_by(bench_count, at => Equipment { name: "Jig{at}", benches: [at + 1] }),
    tasks,
    workers: List.filled_by(people, at => Worker { name: "W{at}" }),
  }

  layout = Layout { route, crews: List.filled_by(people, at => [Size(at)]) }
  Hidden { line, layout, pace: plan.check(line, layout).pace }
}
