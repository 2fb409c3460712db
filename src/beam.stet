// Looks for a layout that keeps to a target pace, by a beam search: it adds one station at a time,
// and goes on with only the most promising of the partial plans. If it never had to drop one, it
// has tried everything, and a failure means that there's no such layout.
import random
import ./next_station
import ./pace { Step }
import ./plan { Layout }
import ./problem { Problem }
import ./progress { Progress, Station, Target }
import ./staffing { Rota, Staffing }

pub type Outcome = found(Layout) | impossible | not_found

// Effort is counted and not timed, so the same input gives the same plan on any computer.
pub data Budget { left: Int }

// How many ways to fill a station are tried, for each partial plan that the beam has room for.
const tries_per_plan = 48

// Beside the load that it has left, a partial plan is judged by how short it is of people or
// benches, and by whether it has kept the versatile people. The weights were found by trial on
// made-up lines.
const strain_weight = 0.1
const cover_weight = 0.5

data Partial { progress: Progress, stations: List<Frozen<Station>>, cost: F64 }

// Partial plans that agree in these can be finished in the same ways.
data Position { placed: List<u64>, first_free: Int, last_free: Int, rota: Rota }

type Beam {
  width: Int,
  partials: List<Partial> = [],
  seen: Set<Position> = Set(),
  cutoff: F64? = none,  // once any have been dropped, the cost that a new one has to beat
}

pub fn search(problem: Problem, target_pace: Int, width: Int, edit budget: Budget) -> Outcome {
  require width >= 1

  target = Target(problem, target_pace)
  var staffing = copy problem.staffing, rng = random.stream(width, target_pace)
  start = Progress(problem, target, staffing.empty_rota())
  if start.strain(problem, target, edit staffing) is none { return :impossible }

  var partials: List<Partial> = [Partial { progress: start, stations: [], cost: 0.0 }]
  var is_complete = true
  while not partials.is_empty() {
    var beam = Beam { width }
    quota = tries_per_plan * width / partials.size
    for partial in partials {
      if budget.left <= 0 { return :not_found }
      staffing_effort = staffing.effort
      choices =
        next_station.choices(problem, target, partial.progress, quota, edit staffing, edit rng)
      if not choices.is_complete { is_complete = false }

      for station in choices.stations {
        var progress = copy partial.progress
        progress.add(
          problem,
          target,
          station,
          staffing.add(progress.rota, station.pool, station.people),
        )
        if progress.is_finished() {
          return :found(layout_of(partial.stations + [Frozen.of(station)], staffing, progress.rota))
        }

        cost = cost_of(progress, problem, target, edit staffing) else continue
        if beam.admits(progress, cost) {
          beam.add(Partial { progress, stations: partial.stations + [Frozen.of(station)], cost })
        }
      }

      weighing = choices.stations.size * (40 + 4 * problem.pools.size + problem.stretches.size)
      budget.left -= choices.effort + weighing + staffing.effort - staffing_effort
    }

    beam.trim()
    if beam.cutoff is not none { is_complete = false }
    partials = take beam.partials
  }

  if is_complete { :impossible } else { :not_found }
}

// Returns none for a dead end.
fn cost_of(progress: Progress, problem: Problem, target: Target, edit staffing: Staffing) -> F64? {
  strain = try progress.strain(problem, target, edit staffing)

  // A worker is valued at the bound and not the target, which at first is far too slow.
  cover = progress.cover(problem, edit staffing) * F64(problem.pace_bound)
  F64(progress.load_left[0]) + strain_weight * strain - cover_weight * cover
}

fn Beam.admits(edit self, progress: Progress, cost: F64) -> Bool {
  if @cutoff is some(cutoff) and cost >= cutoff { return false }

  position = Position {
    placed: progress.placed.key(),
    first_free: progress.first_free,
    last_free: progress.last_free,
    rota: progress.rota,
  }

  @seen.add(position)
}

fn Beam.add(edit self, take partial: Partial) {
  @partials.push(partial)
  if @partials.size >= 2 * @width { @trim() }
}

fn Beam.trim(edit self) {
  @partials.sort_by(partial => partial.cost)
  if @partials.size > @width {
    @partials.truncate(@width)
    @cutoff = @partials[@width - 1].cost
  }
}

fn layout_of(stations: [Frozen<Station>], staffing: Staffing, rota: Rota) -> Layout {
  var steps = List<Step>()
  for number, station in stations {
    for stop in station.stops {
      steps.push(Step { task: stop.task, bench: stop.bench, station: number })
    }
  }

  crews = staffing.crews(rota, stations.map(station => (station.pool, station.people)))
  Layout(steps, crews)
}
