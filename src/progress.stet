// A plan that is partly built, station by station, for a target pace.
import bitset { BitSet }
import ./floor { Bench }
import ./pace
import ./problem { Problem }
import ./staffing { Pool, Rota, Staffing }

// A task that's too slow for the target brings just the extra people that it needs. Its load is the
// time that's left once they are fully used. So every station, whatever its crew, holds one pace of
// load and walking.
pub data Target { pace: Int, people: List<Int>, loads: List<Int> }

pub fn Target.new(problem: Problem, target_pace: Int) -> Target {
  require target_pace >= problem.pace_bound

  tasks = problem.line.tasks
  people = tasks.map(task => pace.people_for(task.time, target_pace))
  loads = List.filled_by(tasks.size, at => tasks[at].time - (people[at] - 1) * target_pace)
  Target { pace: target_pace, people, loads }
}

pub data Stop { task: Size, bench: Bench }
pub data Station { stops: List<Stop>, pool: Pool, people: Int }

pub data Progress {
  placed: BitSet,
  first_free: Int,  // the benches from here…
  last_free: Int,   // …to here are still unused
  rota: Rota,
  work_left: List<Int>,  // for each of the problem's pools
  load_left: List<Int>,  // for each of the problem's stretches
}

pub fn Progress.new(problem: Problem, target: Target, rota: Rota) -> Progress {
  var progress = Progress {
    placed: BitSet.new(),
    first_free: 1,
    last_free: problem.line.floor.bench_count,
    rota,
    work_left: List.filled(problem.pools.size, 0),
    load_left: List.filled(problem.stretches.size, 0),
  }

  for task in 0..problem.facts.size { progress.count_task(problem, target, task, 1) }
  progress
}

pub fn Progress.is_finished(self) -> Bool { @work_left[0] == 0 }

pub fn Progress.add(edit self, problem: Problem, target: Target, station: Station, rota: Rota) {
  @rota = rota
  for stop in station.stops {
    @placed.add(stop.task)
    @count_task(problem, target, stop.task, -1)
    match problem.line.floor.arm_of(stop.bench) {
      :outward => @first_free = max(@first_free, stop.bench + 1)
      :homeward => @last_free = min(@last_free, stop.bench - 1)
    }
  }
}

fn Progress.count_task(edit self, problem: Problem, target: Target, task: Size, sign: Int) {
  facts = problem.facts[task]
  for pool in facts.in_pools { @work_left[pool] += sign * problem.line.tasks[task].time }
  for stretch in facts.in_stretches { @load_left[stretch] += sign * target.loads[task] }
}

// Returns none if some pool or stretch has too little time for the work that's left to it.
// Otherwise it returns a figure that is higher the closer they are to that.
pub fn Progress.strain(self, problem: Problem, target: Target, edit staffing: Staffing) -> F64? {
  var strain = 0.0
  for at, stretch in problem.stretches {
    benches = min(stretch.last, @last_free) - max(stretch.first, @first_free) + 1
    strain += try strain_on(@load_left[at], benches * target.pace)
  }

  for at, pool in problem.pools {
    if @work_left[at] == 0 { continue }
    strain += try strain_on(@work_left[at], staffing.room(@rota, pool) * target.pace)
  }

  strain
}

fn strain_on(needed: Int, available: Int) -> F64? {
  if needed == 0 { return 0.0 }
  if needed > available { return none }
  F64(needed) * (F64(needed) / F64(available)).powi(2)
}

// Returns how many more people could take on a piece of the skilled work that's left, on average.
pub fn Progress.cover(self, problem: Problem, edit staffing: Staffing) -> F64 {
  var work = 0.0, covered = 0.0
  for at in 1..problem.pools.size {
    if @work_left[at] == 0 { continue }
    work += F64(@work_left[at])
    covered += F64(@work_left[at]) * F64(staffing.room(@rota, problem.pools[at]))
  }

  if work > 0.0 { covered / work } else { F64(staffing.room(@rota, problem.pools[0])) }
}

// Returns the highest outward bench and the lowest homeward bench that the next station can use,
// and still leave each stretch enough benches for its load.
pub fn Progress.reach(self, problem: Problem, target: Target) -> (Int, Int) {
  var highest = @last_free, lowest = @first_free
  for at, stretch in problem.stretches {
    later_stations = @load_left[at].ceil_div(target.pace) - 1
    if later_stations > 0 {
      highest = min(highest, stretch.last - later_stations)
      lowest = max(lowest, stretch.first + later_stations)
    }
  }

  (highest, lowest)
}
