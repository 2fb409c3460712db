// The rules that a division of the work has to keep. A Plan can only be made here, by passing them,
// so nothing that the search gets wrong can reach a station card.
import ./line { Line }
import ./pace { Step, Timing }

// A proposed division of the work. Stations are numbered inward from the open end of a U, and from
// the start of a straight line.
pub data Layout {
  route: List<Step>,        // in the order that the product meets them
  crews: List<List<Size>>,  // for each station, positions in the line's workers
}

// Puts the steps in order. At one bench, the line's own order of tasks has prerequisites first.
pub fn Layout.new(steps: [Step], take crews: List<List<Size>>) -> Layout {
  Layout { route: steps.sorted_by(step => (step.bench, step.task)), crews }
}

pub fn Layout.steps_at(self, station: Int) -> List<Step> {
  @route.filter(step => step.station == station)
}

pub fn Layout.timing(self, line: Line, station: Size) -> Timing {
  pace.station_timing(line, @steps_at(station), @crews[station].size)
}

pub table Rule {
  names_what_exists
  each_task_once
  prerequisites_first
  one_place_each
  qualified
  at_equipment
  paths_apart
  doubled_for_a_slow_task
}

pub type Plan {
  pub readonly line: Line,
  pub readonly layout: Layout,
  pub readonly timings: List<Timing>,
  pub readonly pace: Int,
}
  claim names_what_exists(@line, @layout)
  claim has_each_task_once(@line, @layout)
  claim has_prerequisites_first(@line, @layout)
  claim gives_one_place_each(@line, @layout)
  claim is_qualified(@line, @layout)
  claim is_at_equipment(@line, @layout)
  claim keeps_paths_apart(@line, @layout)
  claim doubles_only_for_slow_tasks(@line, @layout, @pace)
  claim @timings.size == @layout.crews.size
  claim every station, timing in @timings {
    timing.work == @layout.steps_at(station).sum(step => @line.tasks[step.task].time)
      and timing.walking
        == @line.floor.round_trip(@layout.steps_at(station).map(step => step.bench))
      and timing.work + timing.walking <= timing.pace * @layout.crews[station].size
      and timing == @layout.timing(@line, station)
  }
  claim every station, timing in @timings {
    keeps_up(@line, @layout, station, timing.pace)
      and not keeps_up(@line, @layout, station, timing.pace - 1)
  }
  claim every timing in @timings { timing.pace <= @pace }
  claim any timing in @timings { timing.pace == @pace }

spec fn keeps_up(line: Line, layout: Layout, station: Size, target: Int) -> Bool {
  steps = layout.route.filter(step => step.station == station)
  pace.keeps_up(line, steps, layout.crews[station].size, target)
}

// Fails with the first rule that the layout breaks.
pub fn check(line: Line, layout: Layout) -> Plan {
  claim if succeeds { result.line == line and result.layout == layout }

  if not names_what_exists(line, layout) { fail Rule.names_what_exists }
  if not has_each_task_once(line, layout) { fail Rule.each_task_once }
  if not has_prerequisites_first(line, layout) { fail Rule.prerequisites_first }
  if not gives_one_place_each(line, layout) { fail Rule.one_place_each }
  if not is_qualified(line, layout) { fail Rule.qualified }
  if not is_at_equipment(line, layout) { fail Rule.at_equipment }
  if not keeps_paths_apart(line, layout) { fail Rule.paths_apart }

  timings = List.filled_by(layout.crews.size, station => layout.timing(line, station))
  slowest = pace.line_pace(timings)
  if not doubles_only_for_slow_tasks(line, layout, slowest) { fail Rule.doubled_for_a_slow_task }
  Plan { line, layout, timings, pace: slowest }
}

fn names_what_exists(line: Line, layout: Layout) -> Bool {
  layout.route.all(step => {
    step.task < line.tasks.size
      and step.bench <= line.floor.bench_count
      and step.station < layout.crews.size
  }) and layout.crews.all(crew => crew.all(worker => worker < line.workers.size))
}

fn has_each_task_once(line: Line, layout: Layout) -> Bool {
  every task in 0..line.tasks.size { times_done(layout.route, task) == 1 }
}

fn times_done(route: [Step], task: Int) -> Int { route.count(step => step.task == task) }

// The product never goes back to an earlier bench.
fn has_prerequisites_first(line: Line, layout: Layout) -> Bool {
  every at, step in layout.route {
    layout.route[..at].all(done => done.bench <= step.bench)
      and line.tasks[step.task].after.all(task => layout.route[..at].any(done => done.task == task))
  }
}

fn gives_one_place_each(line: Line, layout: Layout) -> Bool {
  every station, crew in layout.crews {
    1 <= crew.size <= line.max_crew and crew.all(worker => {
      line.workers[worker].is_present
        and crew.count(other => other == worker) == 1
        and layout.crews[..station].all(others => not others.has(worker))
    })
  }
}

fn is_qualified(line: Line, layout: Layout) -> Bool {
  layout.route.all(step => {
    layout.crews[step.station].all(worker => {
      line.workers[worker].is_qualified_for(line.tasks[step.task])
    })
  })
}

fn is_at_equipment(line: Line, layout: Layout) -> Bool {
  layout.route.all(step => {
    line.tasks[step.task].equipment is not some(kind)
      or line.equipment[kind].benches.has(step.bench)
  })
}

// Along each arm the stations come in the same order, each with benches of its own. So every
// station's round lies wholly on one side of the next one's.
fn keeps_paths_apart(line: Line, layout: Layout) -> Bool {
  layout.route.all(a => {
    layout.route.all(b => {
      a.station >= b.station
        or line.floor.arm_of(a.bench) != line.floor.arm_of(b.bench)
        or line.floor.column_of(a.bench) < line.floor.column_of(b.bench)
    })
  })
}

// Every station has a task that would hold up the line with one person fewer. That also rules out
// a station with nothing to do.
fn doubles_only_for_slow_tasks(line: Line, layout: Layout, slowest: Int) -> Bool {
  every station, crew in layout.crews {
    layout.route.any(step => {
      step.station == station and line.tasks[step.task].time > (crew.size - 1) * slowest
    })
  }
}

// What follows is the harm that those rules are there to prevent, from the floor's point of view.
// None of these claims calls the functions above, so a slip in one of those can't change them too.

pub proof fn no_task_is_lost(plan: Plan, task: Size) {
  require task < plan.line.tasks.size
  claim any step in plan.layout.route {
    step.task == task and step.station < plan.layout.crews.size
  }

  prove times_done(plan.layout.route, task) == 1
}

pub proof fn no_task_is_done_twice(plan: Plan, first: Size, second: Size) {
  require first < second < plan.layout.route.size

  spec route = plan.layout.route
  claim route[first].task != route[second].task

  // The one time that the task is done is before `second`.
  task = route[first].task
  prove times_done(route, task) == 1
  prove route[..second].count(step => step.task == task) >= 1
}

pub proof fn no_task_comes_too_early(plan: Plan, first: Size, second: Size) {
  require first < plan.layout.route.size, second < plan.layout.route.size

  spec route = plan.layout.route
  claim if plan.line.tasks[route[second].task].after.has(route[first].task) {
    first < second and route[first].bench <= route[second].bench
  }

  // The prerequisite is done before `second`. If `first` came later, it would be done twice.
  task = route[first].task
  if plan.line.tasks[route[second].task].after.has(task) {
    prove route[..second].any(step => step.task == task)
    prove times_done(route, task) == 1
    if first >= second { prove route[second..].count(step => step.task == task) >= 1 }
  }
}

pub proof fn nobody_lacks_a_skill(plan: Plan, step: Step) {
  require plan.layout.route.has(step)
  claim every worker in plan.layout.crews[step.station] {
    every skill in plan.line.tasks[step.task].skills { plan.line.workers[worker].skills.has(skill) }
  }
}

pub proof fn no_station_is_empty_or_overfull(plan: Plan) {
  claim every crew in plan.layout.crews { 1 <= crew.size <= plan.line.max_crew }
}

pub proof fn nobody_absent_is_counted_on(plan: Plan, worker: Size) {
  require worker < plan.line.workers.size, not plan.line.workers[worker].is_present
  claim every crew in plan.layout.crews { not crew.has(worker) }
}

pub proof fn nobody_is_at_two_stations(plan: Plan, a: Size, b: Size, worker: Size) {
  require a < b < plan.layout.crews.size
  claim not (plan.layout.crews[a].has(worker) and plan.layout.crews[b].has(worker))
}

pub proof fn nobody_counts_as_two_people(plan: Plan, station: Size, a: Size, b: Size) {
  require station < plan.layout.crews.size, a < b < plan.layout.crews[station].size

  spec crew = plan.layout.crews[station]
  claim crew[a] != crew[b]

  worker = crew[a]
  prove crew.count(other => other == worker) == 1
  prove crew[..b].count(other => other == worker) >= 1
  if crew[b] == worker { prove crew[b..].count(other => other == worker) >= 1 }
}

pub proof fn no_task_is_away_from_its_machine(plan: Plan, step: Step) {
  require plan.layout.route.has(step)
  claim step.bench <= plan.line.floor.bench_count
  claim if plan.line.tasks[step.task].equipment is some(kind) {
    any bench in plan.line.equipment[kind].benches { bench == step.bench }
  }
}

pub proof fn no_bench_is_shared(plan: Plan, a: Step, b: Step) {
  require plan.layout.route.has(a), plan.layout.route.has(b)
  claim if a.bench == b.bench { a.station == b.station }
}

pub proof fn nobody_reaches_past_a_colleague(plan: Plan, a: Step, between: Step, b: Step) {
  require plan.layout.route.has(a), plan.layout.route.has(between), plan.layout.route.has(b)
  require a.bench < between.bench < b.bench, a.station == b.station
  claim if plan.line.floor.arm_of(a.bench) == plan.line.floor.arm_of(b.bench) {
    between.station == a.station
  }
}

// Two stations whose benches alternate would cross like an X.
pub proof fn no_paths_cross(plan: Plan, a: Step, b: Step, c: Step, d: Step) {
  require plan.layout.route.has(a), plan.layout.route.has(b)
  require plan.layout.route.has(c), plan.layout.route.has(d)
  require a.bench < b.bench < c.bench < d.bench
  claim if a.station == c.station and b.station == d.station { a.station == b.station }
}

pub proof fn nobody_is_added_without_need(plan: Plan, station: Size) {
  require station < plan.layout.crews.size

  spec others = plan.layout.crews[station].size - 1
  claim any step in plan.layout.route {
    step.station == station and plan.line.tasks[step.task].time > others * plan.pace
  }
}

pub proof fn no_station_falls_behind(plan: Plan, station: Size) {
  require station < plan.layout.crews.size
  claim keeps_up(plan.line, plan.layout, station, plan.pace)

  prove keeps_up(plan.line, plan.layout, station, plan.timings[station].pace)
  prove plan.timings[station].pace <= plan.pace
}

pub proof fn the_pace_is_no_slower_than_it_has_to_be(plan: Plan) {
  claim any station in 0..plan.layout.crews.size {
    not keeps_up(plan.line, plan.layout, station, plan.pace - 1)
  }

  if plan.timings.find_where(timing => timing.pace == plan.pace) is some(station) {
    prove not keeps_up(plan.line, plan.layout, station, plan.pace - 1)
  }
}

pub proof fn no_station_is_asked_for_more_than_an_hour(plan: Plan, station: Size) {
  require station < plan.layout.crews.size, plan.pace >= 1

  spec steps = plan.layout.steps_at(station)
  spec one_unit = steps.sum(step => plan.line.tasks[step.task].time)
    + plan.line.floor.round_trip(steps.map(step => step.bench))
  claim pace.tenths_per_hour(plan.pace) * one_unit <= 10 * 360_000 * plan.layout.crews[station].size

  people = plan.layout.crews[station].size
  output = pace.tenths_per_hour(plan.pace)
  prove output * one_unit <= output * plan.pace * people
}
