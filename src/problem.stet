// What can be worked out about a line before any search: who can do each task, where it can be
// done, and how fast the line could possibly run.
import bitset { BitSet }
import ./floor { Arm, Bench }
import ./line { Equipment, Line, Task }
import ./staffing { Pool, Staffing }

// A reason that is plain to see why no plan can exist.
pub type Obstacle =
  | nobody_present
  | nobody_qualified(tasks: List<Size>)
  | equipment_too_early(task: Size, first_bench: Int)

// A run of benches, both ends included.
pub data Stretch { first: Int, last: Int }

// A bench, and how many machines of one kind stand at it.
pub data Site { bench: Bench, machines: Int }

pub data TaskFacts {
  pool: Pool,                // who can do it
  window: Stretch,           // the benches that its own is sure to be among
  followers: List<Size>,     // the tasks that have it as a prerequisite
  in_pools: List<Size>,      // those of the problem's pools that its worker is sure to be in
  in_stretches: List<Size>,  // those of the problem's stretches that its bench is sure to be in
}

// The pools and stretches are what a plan can run short of. The first of each is the whole:
// everyone present, and every bench.
pub data Problem {
  line: Line,
  facts: List<TaskFacts>,
  sites: List<List<Site>>,  // for each of the line's equipment
  staffing: Staffing,
  pools: List<Pool>,
  stretches: List<Stretch>,
  pace_bound: Int,  // no plan is faster
}

pub fn Problem.new(line: Line) -> Problem {
  present = present_workers(line, none)
  if present.is_empty() { fail Obstacle.nobody_present }

  qualified = line.tasks.map(task => present_workers(line, task))
  var uncovered = List<Size>()
  for task, workers in qualified {
    if workers.is_empty() { uncovered.push(task) }
  }

  if not uncovered.is_empty() { fail Obstacle.nobody_qualified(uncovered) }

  followers = followers_of(line)
  windows = bench_windows(line, followers)
  stretches = Set.of([Stretch { first: 1, last: line.floor.bench_count }] + windows).keys()
  var groups: List<BitSet> = [present]
  for workers in qualified { groups.push_unique(workers) }

  var staffing = Staffing.new(line.workers.size)
  pools = groups.map(group => staffing.pool_of(group))
  facts = List.filled_by(line.tasks.size, task => TaskFacts {
    pool: staffing.pool_of(qualified[task]),
    window: windows[task],
    followers: followers[task],
    in_pools: positions_where(groups, group => group.has_all(qualified[task])),
    in_stretches: positions_where(stretches, stretch => stretch.covers(windows[task])),
  })

  sites = line.equipment.map(equipment => sites_of(equipment))
  Problem {
    line,
    facts,
    sites,
    staffing,
    pools,
    stretches,
    pace_bound: pace_bound(line, facts, sites, groups, qualified),
  }
}

// Returns the tasks that have to be placed before this one can be. A U is filled from its open
// end, so its homeward arm is filled backward, from the last task.
pub fn Problem.blockers(self, task: Size, arm: Arm) -> [Size] {
  if arm is :outward { @line.tasks[task].after } else { @facts[task].followers }
}

// Returns the tasks that have this one among their blockers.
pub fn Problem.blocked_by(self, task: Size, arm: Arm) -> [Size] {
  if arm is :outward { @facts[task].followers } else { @line.tasks[task].after }
}

// Once this arm is filled as far as this column, it's too late to place the task. The column is
// beyond the arm's end if the task could be done on the other arm.
pub fn Problem.deadline(self, task: Size, arm: Arm) -> Int {
  window = @facts[task].window
  if arm is :outward { window.last } else { @line.floor.bench_count + 1 - window.first }
}

// The worker has to be present.
pub fn Problem.is_qualified(self, worker: Size, task: Size) -> Bool {
  @staffing.is_in(@facts[task].pool, worker)
}

fn Stretch.covers(self, other: Stretch) -> Bool { @first <= other.first and other.last <= @last }

fn positions_where<T>(items: [T], is_wanted: fn(T) -> Bool) -> List<Size> {
  var positions = List<Size>()
  for at, item in items {
    if is_wanted(item) { positions.push(at) }
  }

  positions
}

fn present_workers(line: Line, qualified_for: Task?) -> BitSet {
  BitSet.of(positions_where(line.workers, worker => {
    worker.is_present and (qualified_for is not some(task) or worker.is_qualified_for(task))
  }))
}

fn sites_of(equipment: Equipment) -> List<Site> {
  var counts = Map<Bench, Int>()
  for bench in equipment.benches { counts.increment(bench) }
  counts.map((bench, machines) => Site { bench, machines })
}

fn followers_of(line: Line) -> List<List<Size>> {
  var followers = List.filled(line.tasks.size, List<Size>())
  for at, task in line.tasks {
    for earlier in task.after { followers[earlier].push(at) }
  }

  followers
}

// Returns the benches between which each task has to be done, given the machines that it and the
// tasks on either side of it need.
fn bench_windows(line: Line, followers: [List<Size>]) -> List<Stretch> {
  var windows = List.filled(line.tasks.size, Stretch { first: 1, last: line.floor.bench_count })
  for at, task in line.tasks {
    var first = task.after.map(earlier => windows[earlier].first).max() else 1
    if task.equipment is some(kind) {
      first = line.equipment[kind].benches.filter(bench => bench >= first).min()
        else fail Obstacle.equipment_too_early(at, first)
    }

    windows[at].first = first
  }

  for at, task in reverse line.tasks {
    var last = followers[at].map(later => windows[later].last).min() else line.floor.bench_count
    if task.equipment is some(kind) {
      last = line.equipment[kind].benches.filter(bench => bench <= last).max()
        else panic("every task can be at its first bench")
    }

    windows[at].last = last
  }

  windows
}

// No pool can do more than its people have time for, and no task can be shared by more than a crew.
fn pace_bound(
  line: Line,
  facts: [TaskFacts],
  sites: [List<Site>],
  groups: [BitSet],
  qualified: [BitSet],
) -> Int {
  var bound = 1, work = List.filled(groups.size, 0)
  for at, task in line.tasks {
    var people = min(line.max_crew, qualified[at].count())
    if task.equipment is some(kind) {
      people = min(
        people,
        sites[kind].map(site => site.machines).max() else panic("a machine stands somewhere"),
      )
    }

    bound = max(bound, Int(task.time).ceil_div(people))
    for pool in facts[at].in_pools { work[pool] += task.time }
  }

  for pool, group in groups { bound = max(bound, work[pool].ceil_div(group.count())) }
  bound
}
