// Looks for a plan with few changes on a line that's too large to try them all, by simulated
// annealing. It edits a sketch at random, keeps the edits that help, and keeps fewer and fewer of
// those that don't. The sketch may break the rules on the way, at a price.
import random
import ./best { Best }
import ./nudge { Nudger }
import ./old_plan { OldPlan }
import ./problem { Problem }
import ./sketch { Sketch }

// These were found by trial on made-up lines. A change costs 1.
const round_effort_per_task = 1_000_000
const first_temperature = 0.4
const last_temperature = 0.15
const first_strain_price = 3.0
const last_strain_price = 8.0
const last_disorder_price = 200.0

// Rounds begin from the old plan and from the best one so far, in turn.
pub fn search(problem: Problem, usual: OldPlan, effort: Int, edit best: Best) {
  line = problem.line
  length = min(effort / 2, round_effort_per_task * line.tasks.size)
  var left = effort, round = 0
  while left > 0 and best.could_lose_to(1) {
    var start = copy usual, ceiling = best.pace_limit
    if best.found is some(found) {
      if round % 2 == 1 { start = OldPlan.of(line, found.layout) }

      // Some look only for a faster plan, in case one needs no more changes.
      if round % 8 >= 6 { ceiling = max(problem.pace_bound, found.score.pace - 1) }
    }

    var sketch = Sketch(problem, usual, start), rng = random.new(round)
    targets = some_targets(problem, ceiling, edit rng)
    target = match round % 6 {
      2 => ceiling
      4 => targets[rng.below(targets.size)]
      else => easiest(targets, edit sketch)
    }

    sketch.aim_at(target)
    var annealer = Annealer { nudger: Nudger(sketch, rng) }
    annealer.run(length, edit best)
    left -= annealer.nudger.sketch.effort
    round += 1
  }
}

// A crew is only allowed while the line is too fast for fewer people. So beside the ceiling, it's
// worth aiming at the slowest pace that allows each one.
fn some_targets(problem: Problem, ceiling: Int, edit rng: random.Rng) -> List<Int> {
  var targets = Set.of([ceiling])
  for task in problem.line.tasks {
    var others = 1
    while (task.time - 1) / others >= problem.pace_bound {
      targets.add(min(ceiling, (task.time - 1) / others))
      others += 1
    }
  }

  rng.sample(targets.keys(), min(targets.size, 20))
}

// Returns the slowest of those that strain the fewest stations.
fn easiest(targets: [Int], edit sketch: Sketch) -> Int {
  var ranked = List<(Int, Int)>()
  for target in targets {
    sketch.aim_at(target)
    ranked.push((sketch.tally.strained_stations, -target))
  }

  -(ranked.min() else panic("the ceiling is always a target")).1
}

type Annealer {
  nudger: Nudger,
  temperature: F64 = first_temperature,
  strain_price: F64 = first_strain_price,
  disorder_price: F64 = 0.0,  // It starts low, so that the first mend to be kept is a cheap one.
}

fn Annealer.run(edit self, length: Int, edit best: Best) {
  task_count = @nudger.sketch.benches.size
  while @nudger.sketch.effort < length {
    done = F64(@nudger.sketch.effort) / F64(length)
    @temperature = first_temperature + done * (last_temperature - first_temperature)
    @strain_price = first_strain_price + done * (last_strain_price - first_strain_price)
    @disorder_price = done * last_disorder_price

    // Most of a large line is best left alone.
    unsettled = @nudger.sketch.unsettled()
    var was_at_ease = false
    for _ in 0..100 + task_count / 10 {
      is_focused = not unsettled.is_empty() and @nudger.rng.chance(0.9)
      task = @nudger.rng.below(if is_focused { unsettled.size } else { task_count })
      @try_edit(if is_focused { unsettled[task] } else { task }, edit best)
      if @nudger.sketch.is_at_ease() { was_at_ease = true }
    }

    @nudger.sketch.press(was_at_ease)
  }
}

fn Annealer.try_edit(edit self, task: Size, edit best: Best) {
  (cost, disorder) = (@cost(), @nudger.sketch.disorder)
  @nudger.nudge(task)
  if @nudger.sketch.disorder > disorder or not @accepts(cost) or not @nudger.are_paths_apart() {
    @nudger.undo()
    return
  }

  if @nudger.sketch.is_at_ease() and best.could_lose_to(@nudger.sketch.tally.changes) {
    best.offer(@nudger.sketch)
    @nudger.sketch.effort += @nudger.sketch.station_count()
  }
}

fn Annealer.cost(self) -> F64 {
  sketch = @nudger.sketch
  F64(sketch.tally.changes)
    + @strain_price * sketch.tally.strain
    + @disorder_price * F64(sketch.disorder)
}

fn Annealer.accepts(edit self, cost_before: F64) -> Bool {
  gain = cost_before - @cost()
  gain >= 0.0 or @nudger.rng.chance((gain / @temperature).exp())
}
