// The search only cares about the slowest station. It packs the first stations full, and will cross
// the U for nothing. This takes out needless walking and evens out the rest, and never slows the
// line.
import ./floor { Bench }
import ./line { Line }
import ./pace { Step, Timing }
import ./plan { Layout, Plan }
import ./problem { Problem }

type Tidier {
  problem: read Problem,
  limit: Int,  // the pace that no station may exceed
  crews: List<List<Size>>,
  steps: List<List<Step>>,  // of each station
  timings: List<Timing>,
  benches: List<Bench>,  // of each task
}

pub fn tidy(problem: Problem, found: Plan) -> Layout {
  layout = found.layout
  var tidier = Tidier {
    problem,
    limit: found.pace,
    crews: layout.crews,
    steps: List.filled_by(layout.crews.size, station => layout.steps_at(station)),
    timings: found.timings,
    benches: layout.route.sorted_by(step => step.task).map(step => step.bench),
  }

  // Each move cuts the walking, or keeps it and speeds up the slower of two stations, so this ends.
  var has_moved = true
  while has_moved {
    has_moved = false
    for station in 0..layout.crews.size {
      while tidier.improve(station) { has_moved = true }
    }
  }

  Layout(tidier.steps.flat_map(steps => steps), tidier.crews)
}

// Makes one move from this station, if any is worth making: all the tasks of a bench, or a single
// one.
fn Tidier.improve(edit self, from: Size) -> Bool {
  for bench in @benches_of(from) {
    tasks = @steps[from].filter(step => step.bench == bench).map(step => step.task)
    for free in @free_neighbors(bench) {
      if @try_move(tasks, from, from, free) { return true }
    }

    if @hand_over(tasks, from) { return true }
    for task in tasks {
      if @hand_over([task], from) { return true }
    }
  }

  false
}

// Tries to move these tasks to any bench that's already in use.
fn Tidier.hand_over(edit self, tasks: [Size], from: Size) -> Bool {
  work = tasks.sum(task => @problem.line.tasks[task].time)
  for to in 0..@steps.size {
    if to != from and @timings[to].work + work > @limit * @crews[to].size { continue }
    for bench in @benches_of(to) {
      if @try_move(tasks, from, to, bench) { return true }
    }
  }

  false
}

fn Tidier.benches_of(self, station: Size) -> List<Bench> {
  var benches = List<Bench>()
  for step in @steps[station] { benches.push_unique(step.bench) }
  benches
}

// A station can shift along its arm to the bench next door without getting in anyone's way.
fn Tidier.free_neighbors(self, bench: Bench) -> List<Bench> {
  floor = @problem.line.floor
  [bench - 1, bench + 1].filter_map(other => Bench.of(other)).filter(other => {
    other <= floor.bench_count
      and floor.arm_of(other) == floor.arm_of(bench)
      and not @benches.has(other)
  })
}

fn Tidier.try_move(edit self, tasks: [Size], from: Size, to: Size, bench: Bench) -> Bool {
  if not tasks.all(task => @could_do(task, to, bench, tasks)) { return false }

  line = @problem.line
  left = @steps[from].filter(step => not tasks.has(step.task))
  moved = tasks.map(task => Step { task, bench, station: to })
  grown = if to == from { left + moved } else { copy @steps[to] + moved }
  shrunk = if to == from { grown } else { left }
  if not has_reason_for_crew(line, shrunk, @crews[from].size, @limit) { return false }

  from_timing = pace.station_timing(line, shrunk, @crews[from].size)
  to_timing = pace.station_timing(line, grown, @crews[to].size)
  if to_timing.pace > @limit
      or burden(from_timing, to_timing) >= burden(@timings[from], @timings[to]) {
    return false
  }

  @steps[from] = shrunk
  @steps[to] = grown
  @timings[from] = from_timing
  @timings[to] = to_timing
  for task in tasks { @benches[task] = bench }
  true
}

fn burden(a: Timing, b: Timing) -> (Int, Int) { (a.walking + b.walking, max(a.pace, b.pace)) }

fn has_reason_for_crew(line: Line, steps: [Step], people: Int, limit: Int) -> Bool {
  steps.any(step => pace.people_for(line.tasks[step.task].time, limit) >= people)
}

fn Tidier.could_do(self, at: Size, station: Size, bench: Bench, moving: [Size]) -> Bool {
  line = @problem.line
  task = line.tasks[at]
  task.after.all(earlier => @benches[earlier] <= bench or moving.has(earlier))
    and @problem.facts[at].followers.all(later => @benches[later] >= bench or moving.has(later))
    and (task.equipment is not some(kind) or line.equipment[kind].benches.has(bench))
    and @crews[station].all(worker => line.workers[worker].is_qualified_for(task))
}
