// The search only cares about the slowest station. It packs the first stations full, and will cross
// the U for nothing. This takes out needless walking and evens out the rest, and never slows the
// line.
import ./floor { Bench }
import ./line { Line }
import ./pace { Step, Timing }
import ./plan { Layout, Plan }
import ./problem { Problem }

type Tidier {
  problem: read Problem,
  limit: Int,  // the pace that no station may exceed
  crews: List<List<Size>>,
  steps: List<List<Step>>,  // of each station
  own_benches: List<List<Bench>>,
  timings: List<Timing>,
  benches: List<Bench>,  // of each task
}

pub fn tidy(problem: Problem, found: Plan) -> Layout {
  layout = found.layout
  steps = List.filled_by(layout.crews.size, station => layout.steps_at(station))
  var tidier = Tidier {
    problem,
    limit: found.pace,
    crews: layout.crews,
    steps,
    own_benches: steps.map(own => benches_of(own)),
    timings: found.timings,
    benches: layout.route.sorted_by(step => step.task).map(step => step.bench),
  }

  // Each move cuts the walking, or keeps it and speeds up the slower of two stations, so this ends.
  var has_moved = true
  while has_moved {
    has_moved = false
    for station in 0..layout.crews.size {
      while tidier.improve(station) { has_moved = true }
    }
  }

  Layout(tidier.steps.flat_map(own => own), tidier.crews)
}

// Makes one move from this station, if any is worth making: all the tasks of a bench, or a single
// one.
fn Tidier.improve(edit self, from: Size) -> Bool {
  for bench in copy @own_benches[from] {
    tasks = @steps[from].filter(step => step.bench == bench).map(step => step.task)
    for free in @free_neighbors(bench) {
      if @try_move(tasks, from, from, free) { return true }
    }

    others = @own_benches[from].filter(other => other != bench)
    if @hand_over(tasks, from, @problem.line.floor.round_trip(others)) { return true }
    if tasks.size == 1 { continue }
    for task in tasks {
      if @hand_over([task], from, @timings[from].walking) { return true }
    }
  }

  false
}

// Tries to move these tasks to any bench that's already in use. Their station would be left with
// this much walking. Timing a large station is slow, so that's only done if the move looks good.
fn Tidier.hand_over(edit self, tasks: [Size], from: Size, walking_left: Int) -> Bool {
  work = tasks.sum(task => @problem.line.tasks[task].time)
  shrunk = @at_best(from, -work, walking_left)
  for to in 0..@steps.size {
    grown = if to == from {
      @at_best(to, 0, walking_left)
    } else {
      @at_best(to, work, @timings[to].walking)
    }

    if not @is_gain(from, if to == from { grown } else { shrunk }, to, grown) { continue }
    for at in 0..@own_benches[to].size {
      if @try_move(tasks, from, to, @own_benches[to][at]) { return true }
    }
  }

  false
}

// Times a station that has this much more work, as if no machine could hold it up.
fn Tidier.at_best(self, station: Size, added: Int, walking: Int) -> Timing {
  work = @timings[station].work + added
  Timing { work, walking, pace: (work + walking).ceil_div(@crews[station].size) }
}

fn Tidier.is_gain(self, from: Size, from_timing: Timing, to: Size, to_timing: Timing) -> Bool {
  to_timing.pace <= @limit and burden(from_timing, to_timing) < burden(@timings[from], @timings[to])
}

fn benches_of(steps: [Step]) -> List<Bench> { Set.of(steps.map(step => step.bench)).keys() }

// A station can shift along its arm to the bench next door without getting in anyone's way.
fn Tidier.free_neighbors(self, bench: Bench) -> List<Bench> {
  floor = @problem.line.floor
  [bench - 1, bench + 1].filter_map(other => Bench.of(other)).filter(other => {
    other <= floor.bench_count
      and floor.arm_of(other) == floor.arm_of(bench)
      and not @benches.has(other)
  })
}

fn Tidier.try_move(edit self, tasks: [Size], from: Size, to: Size, bench: Bench) -> Bool {
  if not tasks.all(task => @could_do(task, to, bench, tasks)) { return false }

  line = @problem.line
  left = @steps[from].filter(step => not tasks.has(step.task))
  moved = tasks.map(task => Step { task, bench, station: to })
  grown = if to == from { left + moved } else { copy @steps[to] + moved }
  shrunk = if to == from { grown } else { left }
  if not has_reason_for_crew(line, shrunk, @crews[from].size, @limit) { return false }

  from_timing = pace.station_timing(line, shrunk, @crews[from].size)
  to_timing = pace.station_timing(line, grown, @crews[to].size)
  if not @is_gain(from, from_timing, to, to_timing) { return false }

  @own_benches[from] = benches_of(shrunk)
  @own_benches[to] = benches_of(grown)
  @steps[from] = shrunk
  @steps[to] = grown
  @timings[from] = from_timing
  @timings[to] = to_timing
  for task in tasks { @benches[task] = bench }
  true
}

fn burden(a: Timing, b: Timing) -> (Int, Int) { (a.walking + b.walking, max(a.pace, b.pace)) }

fn has_reason_for_crew(line: Line, steps: [Step], people: Int, limit: Int) -> Bool {
  steps.any(step => pace.people_for(line.tasks[step.task].time, limit) >= people)
}

fn Tidier.could_do(self, at: Size, station: Size, bench: Bench, moving: [Size]) -> Bool {
  line = @problem.line
  task = line.tasks[at]
  task.after.all(earlier => @benches[earlier] <= bench or moving.has(earlier))
    and @problem.facts[at].followers.all(later => @benches[later] >= bench or moving.has(later))
    and (task.equipment is not some(kind) or line.equipment[kind].benches.has(bench))
    and @crews[station].all(worker => line.workers[worker].is_qualified_for(task))
}
