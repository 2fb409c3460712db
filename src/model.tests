// A slow and obvious planner, written from the rules in README.md, to compare the real one with. It
// tries every bench for every task, every grouping of benches, and every place for every worker.
// It calls none of the program's code.
import ./line { Line }
import ./old_plan { OldPlan }

// Returns the pace of the fastest plan, or none if there's no plan.
pub fn fastest_pace(line: Line) -> Int? {
  var model = Model { line }
  model.choose_benches([])
  model.best
}

// Of the plans at this pace or faster, returns the fewest changes, and the best pace with so few.
pub fn fewest_changes(line: Line, usual: OldPlan, slowest: Int) -> (Int, Int)? {
  var model = Model { line, goal: Goal { usual, slowest } }
  model.choose_benches([])
  model.fewest
}

data Goal { usual: OldPlan, slowest: Int }

type Model {
  line: Line,
  goal: Goal? = none,
  benches: List<Int> = [],      // of each task, in the plan that's being tried
  posts: List<List<Int>> = [],  // the benches of each worker who has been placed
  best: Int? = none,
  fewest: (Int, Int)? = none,
}

// One station: its tasks, its time for a unit, and the pace of its slowest machine.
pub data Job { benches: List<Int>, tasks: List<Size>, time: Int, machine_pace: Int }

fn Model.choose_benches(edit self, benches: List<Int>) {
  if benches.size == @line.tasks.size {
    @choose_stations(benches, Set.of(benches).keys().sorted(), [])
    return
  }

  task = @line.tasks[benches.size]
  for bench in 1..=@line.floor.bench_count {
    if task.after.any(earlier => benches[earlier] > bench) { continue }
    if task.equipment is some(kind) and machines(@line, kind, bench) == 0 { continue }
    @choose_benches(benches + [bench])
  }
}

// `owners` has a station for each of the first few benches in use.
fn Model.choose_stations(edit self, benches: [Int], used: [Int], owners: List<Int>) {
  station_count = (owners.max() else -1) + 1
  if station_count > @line.workers.size { return }
  if owners.size < used.size {
    for station in 0..=station_count { @choose_stations(benches, used, owners + [station]) }
    return
  }

  if paths_meet(@line, used, owners) { return }
  jobs = List.filled_by(station_count, station => {
    job_of(
      @line,
      benches,
      used.filter(bench => owners[used.find(bench) else panic("it's in use")] == station),
    )
  })

  slowest = @goal?.slowest else @best.map(best => best - 1)
  if slowest is some(pace) and jobs.any(job => job.time > pace * @line.max_crew) { return }
  @benches = benches
  var crews = List.filled(jobs.size, 0)
  @choose_workers(jobs, 0, edit crews)
}

fn Model.choose_workers(edit self, jobs: [Job], next: Size, edit crews: List<Int>) {
  if crews.count(people => people == 0) > @line.workers.size - next { return }
  if next == @line.workers.size {
    @judge(jobs, crews)
    return
  }

  @posts.push([])
  @choose_workers(jobs, next + 1, edit crews)
  worker = @line.workers[next]
  for station, job in jobs {
    can_do = job.tasks.all(task => @line.tasks[task].skills.all(skill => worker.skills.has(skill)))
    if worker.is_present and can_do and crews[station] < @line.max_crew {
      crews[station] += 1
      @posts[next] = job.benches
      @choose_workers(jobs, next + 1, edit crews)
      crews[station] -= 1
    }
  }

  @posts.truncate(next)
}

fn Model.judge(edit self, jobs: [Job], crews: [Int]) {
  var pace = 0
  for station, job in jobs {
    pace = max(pace, max(job.time.ceil_div(crews[station]), job.machine_pace))
  }

  for station, job in jobs {
    if job.tasks.all(task => @line.tasks[task].time <= (crews[station] - 1) * pace) { return }
  }

  @best = min(pace, @best else pace)
  if @goal is some(goal) and pace <= goal.slowest {
    score = (@changes_from(goal.usual), pace)
    if @fewest is not some(fewest) or score < fewest { @fewest = score }
  }
}

fn Model.changes_from(self, usual: OldPlan) -> Int {
  var changes = 0
  for at, worker in @line.workers {
    if worker.is_present and usual.benches[at].map(bench => Int(bench)) != @posts[at] {
      changes += 1
    }
  }

  for task, bench in @benches {
    if usual.places[task] is not some(place) or place.bench != bench { changes += 1 }
  }

  changes
}

fn machines(line: Line, kind: Size, bench: Int) -> Int {
  line.equipment[kind].benches.count(each => each == bench)
}

// Returns how far along and how far across a bench is, in walking time.
fn spot(line: Line, bench: Int) -> (Int, Int) {
  count = line.floor.bench_count
  if is_coming_back(line, bench) {
    ((count + 1 - bench) * line.floor.walk, line.floor.cross)
  } else {
    (bench * line.floor.walk, 0)
  }
}

pub fn is_coming_back(line: Line, bench: Int) -> Bool {
  line.floor.shape is :u and bench > (line.floor.bench_count + 1) / 2
}

// Someone walks past a colleague on the same arm, or two stations cross like an X.
pub fn paths_meet(line: Line, used: [Int], owners: [Int]) -> Bool {
  for a in 0..used.size {
    for b in a + 1..used.size {
      for c in b + 1..used.size {
        if owners[a] != owners[c] or owners[a] == owners[b] { continue }
        if is_coming_back(line, used[a]) == is_coming_back(line, used[c]) { return true }
        if owners[c + 1..].has(owners[b]) { return true }
      }
    }
  }

  false
}

// The worker goes from bench to bench as the product does, and then back to the first.
pub fn job_of(line: Line, benches: [Int], own: [Int]) -> Job {
  var job = Job { benches: own, tasks: [], time: 0, machine_pace: 0 }
  for at, bench in own {
    from = spot(line, bench)
    to = spot(line, own[(at + 1) % own.size])
    job.time += (from.0 - to.0).abs() + (from.1 - to.1).abs()

    var busy = Map<Size, Int>()
    for number, task in line.tasks {
      if benches[number] != bench { continue }
      job.tasks.push(number)
      job.time += task.time
      if task.equipment is some(kind) { busy.get_or_insert(kind, 0) += task.time }
    }

    for kind, time in busy {
      job.machine_pace = max(job.machine_pace, time.ceil_div(machines(line, kind, bench)))
    }
  }

  job
}
