// Draws a plan first, and then a line that it fits. However large the line, no true bound can be
// slower than that plan. Its stations are full, so it's usually the best one too.
import random
import ./floor { Arm, Bench, Floor, Shape }
import ./line { Equipment, Line, Task, Worker }
import ./pace { Step }
import ./plan { Layout }

pub data Hidden { line: Line, layout: Layout, pace: Int }

// `order` is the chance that a task has to follow the one before it. Near 1 there are few plans, so
// the search can try them all, and will say that it has.
pub fn draw(seed: Int, station_count: Size, order: F64) -> Hidden {
  var rng = random.new(seed)
  shape: Shape = if rng.chance(0.7) { :u } else { :straight }
  walk = 25 * rng.below(4)
  cross = 25 * rng.below(4)
  pace = rng.between(2000, 3000)
  var builder = Builder { rng, shape, walk, cross, pace }
  for _ in 0..station_count { builder.add_station() }
  builder.finish(order)
}

// A bench has no number until the length of the U is known.
data Spot { arm: Arm, column: Int }

data Job { spot: Spot, station: Size, time: Int, skills: List<Text>, machines: Int }

type Builder {
  rng: random.Rng,
  shape: Shape,
  walk: Int,
  cross: Int,
  pace: Int,
  columns: [Int; 2] = [0, 0],  // how many of each arm's are used
  jobs: List<Job> = [],
  workers: List<Worker> = [],
  crews: List<List<Size>> = [],
}

const all_skills: List<Text> = ["a", "b", "c", "d", "e", "f"]

fn Builder.add_station(edit self) {
  people = [1, 1, 1, 1, 2, 2, 3][@rng.below(7)]
  skills = @rng.sample(all_skills, 3)
  spots = @take_spots()
  columns = spots.map(spot => spot.column).sorted()
  var time_left = people * @pace - 2 * (columns[columns.size - 1] - columns[0]) * @walk
  if spots.any(spot => spot.arm != spots[0].arm) { time_left -= 2 * @cross }

  // The first task is the one that calls for the crew. Each bench gets a task before any gets two.
  var count = 0
  while time_left > 0 {
    extra = if count == 0 { (people - 1) * @pace } else { 0 }
    spot = spots.get(count) else spots[@rng.below(spots.size)]
    longest = if count < spots.size { @pace / 8 } else { @pace / 2 }
    time = min(time_left, extra + @rng.between(1, longest))

    // Machines are what make a station walk along an arm.
    has_machine = @rng.chance(if count < spots.size and spots.size > 1 { 0.6 } else { 0.1 })
    machines = if has_machine { time.ceil_div(@pace) } else { 0 }
    needs = @rng.sample(skills, @rng.below(3))
    @jobs.push(Job { spot, station: @crews.size, time, skills: needs, machines })
    time_left -= time
    count += 1
  }

  var crew = List<Size>()
  for _ in 0..people {
    crew.push(@workers.size)
    @workers.push(Worker { name: "w{@workers.size}", skills })
  }

  @crews.push(crew)
  if @rng.chance(0.1) {
    @workers.push(Worker { name: "w{@workers.size}", skills: all_skills, is_present: false })
  }
}

// Takes the next bench or two on one arm or both, and now and then leaves one empty.
fn Builder.take_spots(edit self) -> List<Spot> {
  var arms: List<Arm> = [:outward]
  if @shape is :u and @rng.chance(0.35) {
    arms.push(:homeward)
    level = max(@columns[0], @columns[1])
    @columns = [level, level]
  } else if @shape is :u and @columns[1] + @rng.between(-1, 2) <= @columns[0] {
    arms = [:homeward]
  }

  var spots = List<Spot>()
  for arm in arms {
    for _ in 0..if @rng.chance(0.25) { 2 } else { 1 } {
      @columns[Int(arm)] += if @rng.chance(0.15) { 2 } else { 1 }
      spots.push(Spot { arm, column: @columns[Int(arm)] })
    }
  }

  @rng.shuffle(edit spots)
  spots
}

fn Spot.bench(self, bench_count: Int) -> Bench {
  if @arm is :outward { @column } else { bench_count + 1 - @column }
}

fn Builder.finish(edit self, order: F64) -> Hidden {
  bench_count = if @shape is :u { max(2 * @columns[0] - 1, 2 * @columns[1]) } else { @columns[0] }
  var jobs = copy @jobs
  @rng.shuffle(edit jobs)
  jobs.sort_by(job => job.spot.bench(bench_count))

  var tasks = List<Task>(), equipment = List<Equipment>(), route = List<Step>()
  for at, job in jobs {
    bench = job.spot.bench(bench_count)
    var task = Task { id: "t{at}", time: job.time, skills: job.skills }
    if at > 0 and @rng.chance(order) { task.after.push(at - 1) }
    for _ in 0..min(at, 2) { task.after.push_unique(at - 1 - @rng.below(min(at, 6))) }
    if job.machines > 0 {
      var benches = List.filled(job.machines, bench)
      if @rng.chance(0.3) { benches.push(@rng.between(1, bench_count)) }
      task.equipment = equipment.size
      equipment.push(Equipment { name: "m{at}", benches: benches.sorted() })
    }

    tasks.push(task)
    route.push(Step { task: at, bench, station: job.station })
  }

  floor = Floor { shape: @shape, bench_count, walk: @walk, cross: @cross }
  line = Line { floor, max_crew: 3, equipment, tasks, workers: @workers }
  Hidden { line, layout: Layout { route, crews: @crews }, pace: @pace }
}
