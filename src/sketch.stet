// A plan that's being edited, and may break the rules meanwhile. It keeps count of its faults, and
// of its changes from the old plan, so that a search can judge an edit quickly.
import ./floor { Bench }
import ./old_plan { OldPlan }
import ./pace { Step }
import ./plan { Layout }
import ./problem { Problem }
import ./strain { Gauge }

pub type Move =
  | task(task: Size, to: Bench)
  | bench(bench: Bench, to: Size)  // to a station, with its tasks
  | worker(worker: Size, to: Size)

// The lower is the better, and changes come first.
pub data Score { changes: Int, pace: Int }

pub Score is Ordered

pub data Tally {
  changes: Int = 0,
  faults: Int = 0,  // in skills, machines and the size of crews
  strain: F64 = 0.0,
  strained_stations: Int = 0,
}

// A station with no benches is only a place to keep someone who is free.
pub data Station {
  benches: List<Bench> = [],  // those that have tasks, rising
  crew: List<Size> = [],
  pace: Int = 0,
  longest_task: Int = 0,
  tally: Tally = Tally {},
}

pub type Sketch {
  pub readonly problem: read Problem,
  pub readonly usual: read OldPlan,
  pub readonly benches: List<Bench>,        // of each task
  pub readonly tasks_at: List<List<Size>>,  // each bench
  pub readonly owners: List<Size>,          // the station of each bench, even one with no tasks
  pub readonly posts: List<Size>,           // the station of each present worker
  pub readonly stations: List<Station>,
  pub readonly tally: Tally = Tally {},
  pub readonly disorder: Int = 0,  // how many pairs of tasks are the wrong way around
  pub effort: Int = 0,             // spent on it so far, in the same units as the beam's
  gauge: Gauge,
  lacks_machine: List<Bool>,   // for each task
  working: Set<Size> = Set(),  // the stations that have benches
  stale: List<Size> = [],      // the stations that have been edited since they were counted
}

// Follows `start` as far as it can without letting paths meet. So if that's a plan which keeps the
// rules, this is the same plan.
pub fn Sketch.new(problem: Problem, usual: OldPlan, start: OldPlan) -> Sketch {
  line = problem.line
  slots = line.floor.bench_count + 1
  var sketch = Sketch {
    problem,
    usual,
    benches: start.every_bench(line),
    tasks_at: List.filled(slots, List<Size>()),
    owners: List.filled_by(slots, bench => bench),
    posts: List.filled_by(line.workers.size, worker => slots + worker),
    stations: List.filled(2 * (slots + line.workers.size), Station {}),
    effort: 20 * (slots + line.workers.size),
    gauge: Gauge(line, problem.pace_bound),
    lacks_machine: List.filled(line.tasks.size, false),
  }

  for task, bench in copy sketch.benches {
    sketch.put(task, bench)
    sketch.count_task(task, 1)

    // Two tasks in the wrong order are one pair, but each of them counts it.
    sketch.disorder -= line.tasks[task].after.count(earlier => sketch.benches[earlier] > bench)
  }

  for at, worker in line.workers {
    if worker.is_present { sketch.join(at, slots + at) }
  }

  sketch.form_stations(start)
  sketch.recount()
  sketch
}

// Each bench goes to the station of its first worker, a present one if it has any.
fn Sketch.form_stations(edit self, start: OldPlan) {
  workers = @problem.line.workers
  var listed = List.filled(@owners.size, List<Size>()), led_by = Map<Size, Size>()
  for worker, benches in start.benches {
    for bench in benches { listed[bench].push(worker) }
  }

  for bench in Set.of(@benches).keys().sorted() {
    present = listed[bench].filter(worker => workers[worker].is_present)
    leader = present.first() else listed[bench].first() else continue
    station = led_by.get_or_insert(leader, bench)
    undo = @apply(:bench(bench, station))
    if station != bench and not @is_apart(station) { _ = @apply(undo) }
    for worker in present {
      if @is_free(worker) { _ = @apply(:worker(worker, @owners[bench])) }
    }
  }
}

pub fn Sketch.is_free(self, worker: Size) -> Bool { @stations[@posts[worker]].benches.is_empty() }

// Returns the move that undoes this one. The counts are out of date until `recount`.
pub fn Sketch.apply(edit self, move: Move) -> Move {
  match move {
    :task(task, to) => {
      from = @benches[task]
      @count_task(task, -1)
      @effort += @tasks_at[from].size / 2
      @tasks_at[from].retain(other => other != task)
      @touch(@owners[from])
      if @tasks_at[from].is_empty() { @close(from) }
      @put(task, to)
      @count_task(task, 1)
      :task(task, from)
    }
    :bench(bench, to) => {
      from = @owners[bench]
      if not @tasks_at[bench].is_empty() { @close(bench) }
      @owners[bench] = to
      if not @tasks_at[bench].is_empty() { @open(bench) }
      :bench(bench, from)
    }
    :worker(worker, to) => {
      from = @posts[worker]
      @stations[from].crew.retain(other => other != worker)
      @touch(from)
      @join(worker, to)
      :worker(worker, from)
    }
  }
}

fn Sketch.put(edit self, task: Size, bench: Bench) {
  if @tasks_at[bench].is_empty() { @open(bench) }
  @tasks_at[bench].push(task)
  @benches[task] = bench
  if @problem.line.tasks[task].equipment is some(kind) {
    @lacks_machine[task] = not @problem.sites[kind].any(site => site.bench == bench)
    @effort += @problem.sites[kind].size / 4
  }

  @touch(@owners[bench])
}

fn Sketch.join(edit self, worker: Size, station: Size) {
  @posts[worker] = station
  @stations[station].crew.push(worker)
  @touch(station)
}

fn Sketch.open(edit self, bench: Bench) {
  owner = @owners[bench]
  edit benches = @stations[owner].benches
  if benches.is_empty() { @working.add(owner) }
  benches.insert(benches.partition_point(other => other < bench), bench)
  @touch(owner)
}

fn Sketch.close(edit self, bench: Bench) {
  owner = @owners[bench]
  edit benches = @stations[owner].benches
  benches.retain(other => other != bench)
  if benches.is_empty() { @working.swap_remove(owner) }
  @touch(owner)
}

fn Sketch.touch(edit self, station: Size) { @stale.push(station) }

fn Sketch.count_task(edit self, task: Size, sign: Int) {
  if @usual.bench_of(task) != @benches[task] { @tally.changes += sign }
  @disorder += sign * @out_of_order(task)
  @effort += 4 + (@problem.line.tasks[task].after.size + @problem.facts[task].followers.size) / 2
}

// Counts the tasks that this one is on the wrong side of.
fn Sketch.out_of_order(self, task: Size) -> Int {
  @problem.line.tasks[task].after.count(earlier => @benches[earlier] > @benches[task])
    + @problem.facts[task].followers.count(later => @benches[later] < @benches[task])
}

pub fn Sketch.recount(edit self) {
  @stale.sort()
  @stale.dedup()
  while @stale.pop() is some(station) {
    @tally.add(@stations[station].tally, -1)
    @count_station(station)
    @tally.add(@stations[station].tally, 1)
    @gauge_station(station)
  }
}

fn Tally.add(edit self, other: Tally, sign: Int) {
  @changes += sign * other.changes
  @faults += sign * other.faults
  @strain += F64(sign) * other.strain
  @strained_stations += sign * other.strained_stations
}

fn Sketch.count_station(edit self, at: Size) {
  line = @problem.line
  station = @stations[at]
  people = station.crew.size
  var work = 0, longest_task = 0
  var tally = Tally {
    changes: station.crew.count(worker => @usual.benches[worker] != station.benches),
  }

  for bench in station.benches {
    for task in @tasks_at[bench] {
      @effort += 1 + people / 2
      work += line.tasks[task].time
      longest_task = max(longest_task, line.tasks[task].time)
      tally.faults += station.crew.count(worker => not @problem.is_qualified(worker, task))
      if @lacks_machine[task] { tally.faults += 1 }
    }
  }

  if work > 0 {
    tally.faults += if people == 0 { 1 } else { max(people - line.max_crew, 0) }
  }

  // One person can't outrun a machine, and a station with a fault may lack one to time.
  own_pace = if people > 1 and tally.faults == 0 {
    steps = @steps_at(at, 0)
    @effort += 20 + steps.sum(step => {
      line.tasks[step.task].equipment.map(kind => steps.size + line.equipment[kind].benches.size)
        else 4
    })

    pace.station_timing(line, steps, people).pace
  } else {
    (work + line.floor.round_trip(station.benches)).ceil_div(max(people, 1))
  }

  edit counted = @stations[at]
  counted.pace = own_pace
  counted.longest_task = longest_task
  counted.tally = tally
}

fn Sketch.gauge_station(edit self, at: Size) {
  measured = @gauge.strain(@stations[at])
  edit own = @stations[at].tally
  @tally.add(own, -1)
  own.strain = measured
  own.strained_stations = if measured > 0.0 { 1 } else { 0 }
  @tally.add(own, 1)
  @effort += 6
}

pub fn Sketch.aim_at(edit self, target: Int) {
  @gauge.target = target
  for station in @working.keys() { @gauge_station(station) }
}

// Says whether it keeps the rules at its target pace.
pub fn Sketch.is_at_ease(self) -> Bool { @tally.strained_stations == 0 and @disorder == 0 }

pub fn Sketch.press(edit self, was_at_ease: Bool) {
  for at in @working.keys() {
    is_strained = @stations[at].tally.strained_stations > 0
    for bench in @stations[at].benches { @gauge.press(bench, is_strained, was_at_ease) }
    @gauge_station(at)
  }
}

// Returns the tasks that have moved or are out of order, and those of stations that have a change
// or a strain.
pub fn Sketch.unsettled(edit self) -> List<Size> {
  @effort += 4 * @benches.size
  List.filled_by(@benches.size, task => Size(task)).filter(task => {
    @stations[@owners[@benches[task]]].tally != Tally {}
      or @usual.bench_of(task) != @benches[task]
      or (@disorder > 0 and @out_of_order(task) > 0)
  })
}

pub fn Sketch.station_count(self) -> Size { @working.size }

fn Sketch.steps_at(self, station: Size, number: Size) -> List<Step> {
  @stations[station].benches.flat_map(bench => {
    @tasks_at[bench].map(task => Step { task, bench, station: number })
  })
}

// Says whether this station's path is clear of every other's.
pub fn Sketch.is_apart(self, station: Size) -> Bool {
  own = @stations[station].benches
  own.is_empty() or @working.all(other => {
    theirs = @stations[other].benches
    other == station or @is_clear_of(own, theirs) or @is_clear_of(theirs, own)
  })
}

// The second lot of benches has to come after the first, or else further into the U than all of it.
fn Sketch.is_clear_of(self, first: [Bench], second: [Bench]) -> Bool {
  if first[first.size - 1] < second[0] { return true }
  bend = first.partition_point(bench => @problem.line.floor.arm_of(bench) is :outward)
  0 < bend < first.size and first[bend - 1] < second[0] and second[second.size - 1] < first[bend]
}

// Returns none if a rule is broken. It's for the caller to keep the paths apart.
pub fn Sketch.score(self) -> Score? {
  if @tally.faults > 0 or @disorder > 0 { return none }

  var slowest = 0
  for station in @working { slowest = max(slowest, @stations[station].pace) }
  for at in @working {
    if @stations[at].longest_task <= (@stations[at].crew.size - 1) * slowest { return none }
  }

  Score { changes: @tally.changes, pace: slowest }
}

// Numbers the stations inward. Those on one arm come before a station on both that's beyond them.
// The steps are in no order.
pub fn Sketch.layout(self) -> Layout {
  floor = @problem.line.floor
  var ranked = List<(Size, Bool, Int, Size)>(), enclosing_ends = List<Bench>()
  for station in @working.keys().sorted_by(station => @stations[station].benches[0]) {
    benches = @stations[station].benches
    (first, last) = (benches[0], benches[benches.size - 1])
    enclosing_ends.retain(end => end > first)
    is_on_both_arms = floor.arm_of(first) != floor.arm_of(last)
    ranked.push((enclosing_ends.size, is_on_both_arms, floor.column_of(first), station))
    if is_on_both_arms { enclosing_ends.push(last) }
  }

  var layout = Layout { route: [], crews: [] }
  for (_, _, _, station) in ranked.sorted() {
    layout.route.extend(@steps_at(station, layout.crews.size))
    layout.crews.push(@stations[station].crew.sorted())
  }

  layout
}
