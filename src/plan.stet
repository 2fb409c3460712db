// The rules that a division of the work has to keep. A Plan can only be made here, by passing them,
// so nothing that the search gets wrong can reach a station card.
import ./line { Line }
import ./pace { Step, Timing }

// A proposed division of the work. Stations are numbered inward from the open end of a U, and from
// the start of a straight line.
pub data Layout {
  route: List<Step>,        // in the order that the product meets them
  crews: List<List<Size>>,  // for each station, positions in the line's workers
}

// Puts the steps in order. At one bench, the line's own order of tasks has prerequisites first.
pub fn Layout.new(steps: [Step], take crews: List<List<Size>>) -> Layout {
  Layout { route: steps.sorted_by(step => (step.bench, step.task)), crews }
}

pub fn Layout.steps_at(self, station: Int) -> List<Step> {
  @route.filter(step => step.station == station)
}

pub fn Layout.timing(self, line: Line, station: Size) -> Timing {
  pace.station_timing(line, @steps_at(station), @crews[station].size)
}

pub table Rule {
  names_what_exists
  each_task_once
  prerequisites_first
  one_place_each
  qualified
  at_equipment
  paths_apart
  doubled_for_a_slow_task
}

pub type Plan {
  pub readonly line: Line,
  pub readonly layout: Layout,
  pub readonly timings: List<Timing>,
  pub readonly pace: Int,
}
  claim names_what_exists(@line, @layout)
  claim has_each_task_once(@line, @layout)
  claim has_prerequisites_first(@line, @layout)
  claim gives_one_place_each(@line, @layout)
  claim is_qualified(@line, @layout)
  claim is_at_equipment(@line, @layout)
  claim keeps_paths_apart(@line, @layout)
  claim doubles_only_for_slow_tasks(@line, @layout, @pace)
  claim @timings.size == @layout.crews.size
  claim every station, timing in @timings {
    timing.work == @layout.steps_at(station).sum(step => @line.tasks[step.task].time)
      and timing.walking
        == @line.floor.round_trip(@layout.steps_at(station).map(step => step.bench))
      and timing.work + timing.walking <= timing.pace * @layout.crews[station].size
      and timing == @layout.timing(@line, station)
  }
  claim every timing in @timings { timing.pace <= @pace }
  claim any timing in @timings { timing.pace == @pace }

// Fails with the first rule that the layout breaks.
pub fn check(line: Line, layout: Layout) -> Plan {
  claim if succeeds { result.line == line and result.layout == layout }

  if not names_what_exists(line, layout) { fail Rule.names_what_exists }
  if not has_each_task_once(line, layout) { fail Rule.each_task_once }
  if not has_prerequisites_first(line, layout) { fail Rule.prerequisites_first }
  if not gives_one_place_each(line, layout) { fail Rule.one_place_each }
  if not is_qualified(line, layout) { fail Rule.qualified }
  if not is_at_equipment(line, layout) { fail Rule.at_equipment }
  if not keeps_paths_apart(line, layout) { fail Rule.paths_apart }

  timings = List.filled_by(layout.crews.size, station => layout.timing(line, station))
  slowest = pace.line_pace(timings)
  if not doubles_only_for_slow_tasks(line, layout, slowest) { fail Rule.doubled_for_a_slow_task }
  Plan { line, layout, timings, pace: slowest }
}

fn names_what_exists(line: Line, layout: Layout) -> Bool {
  layout.route.all(step => {
    step.task < line.tasks.size
      and step.bench <= line.floor.bench_count
      and step.station < layout.crews.size
  }) and layout.crews.all(crew => crew.all(worker => worker < line.workers.size))
}

fn has_each_task_once(line: Line, layout: Layout) -> Bool {
  every task in 0..line.tasks.size { times_done(layout.route, task) == 1 }
}

fn times_done(route: [Step], task: Int) -> Int { route.count(step => step.task == task) }

// The product never goes back to an earlier bench.
fn has_prerequisites_first(line: Line, layout: Layout) -> Bool {
  every at, step in layout.route {
    layout.route[..at].all(done => done.bench <= step.bench)
      and line.tasks[step.task].after.all(task => layout.route[..at].any(done => done.task == task))
  }
}

fn gives_one_place_each(line: Line, layout: Layout) -> Bool {
  every station, crew in layout.crews {
    1 <= crew.size <= line.max_crew and crew.all(worker => {
      line.workers[worker].is_present
        and crew.count(other => other == worker) == 1
        and layout.crews[..station].all(others => not others.has(worker))
    })
  }
}

fn is_qualified(line: Line, layout: Layout) -> Bool {
  layout.route.all(step => {
    layout.crews[step.station].all(worker => {
      line.workers[worker].is_qualified_for(line.tasks[step.task])
    })
  })
}

fn is_at_equipment(line: Line, layout: Layout) -> Bool {
  layout.route.all(step => {
    line.tasks[step.task].equipment is not some(kind)
      or line.equipment[kind].benches.has(step.bench)
  })
}

// Along each arm the stations come in the same order, each with benches of its own. So every
// station's round lies wholly on one side of the next one's.
fn keeps_paths_apart(line: Line, layout: Layout) -> Bool {
  layout.route.all(a => {
    layout.route.all(b => {
      a.station >= b.station
        or line.floor.arm_of(a.bench) != line.floor.arm_of(b.bench)
        or line.floor.column_of(a.bench) < line.floor.column_of(b.bench)
    })
  })
}

// Every station has a task that would hold up the line with one person fewer. That also rules out
// a station with nothing to do.
fn doubles_only_for_slow_tasks(line: Line, layout: Layout, slowest: Int) -> Bool {
  every station, crew in layout.crews {
    layout.route.any(step => {
      step.station == station and line.tasks[step.task].time > (crew.size - 1) * slowest
    })
  }
}

// What follows is the harm that those rules are there to prevent, from the floor's point of view.

pub proof fn no_task_comes_too_early(plan: Plan, first: Size, second: Size) {
  require first < plan.layout.route.size, second < plan.layout.route.size

  spec route = plan.layout.route
  claim if plan.line.tasks[route[second].task].after.has(route[first].task) {
    first < second and route[first].bench <= route[second].bench
  }

  // The prerequisite is done before `second`. If `first` came later, it would be done twice.
  task = route[first].task
  if plan.line.tasks[route[second].task].after.has(task) {
    prove route[..second].any(step => step.task == task)
    prove times_done(route, task) == 1
    if first >= second { prove route[second..].count(step => step.task == task) >= 1 }
  }
}

pub proof fn no_bench_is_shared(plan: Plan, a: Step, b: Step) {
  require plan.layout.route.has(a), plan.layout.route.has(b)
  claim if a.bench == b.bench { a.station == b.station }
}

pub proof fn no_station_is_asked_for_more_than_an_hour(plan: Plan, station: Size) {
  require station < plan.layout.crews.size, plan.pace >= 1

  spec steps = plan.layout.steps_at(station)
  spec one_unit = steps.sum(step => plan.line.tasks[step.task].time)
    + plan.line.floor.round_trip(steps.map(step => step.bench))
  claim pace.tenths_per_hour(plan.pace) * one_unit <= 10 * 360_000 * plan.layout.crews[station].size

  people = plan.layout.crews[station].size
  output = pace.tenths_per_hour(plan.pace)
  prove output * one_unit <= output * plan.pace * people
}
