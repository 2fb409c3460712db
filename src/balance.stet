// Looks for the fastest plan, by trying target paces with wider and wider searches.
import ./beam { Budget }
import ./floor { Floor }
import ./line { Line }
import ./pace { Step }
import ./plan { Layout, Plan }
import ./problem { Problem }
import ./tidy

// This takes about five seconds to use up. A U is searched twice, with this much each time.
pub const usual_effort = 1_200_000_000

// No plan is faster than the bound, so one that meets it is the best.
pub data Balanced { plan: Plan, pace_bound: Int }

pub type NoPlan = impossible | not_found

// A slower target isn't always easier to meet, since it may no longer allow a station to be
// doubled. But within a band of paces each task gets the same crew, so there it is.
data Band { low: Int, high: Int }

type Hunt { problem: Problem, best: Plan? = none }

// Fails with an Obstacle or a NoPlan.
pub fn balance(line: Line, effort: Int) -> Balanced {
  // The plan was checked against this very line, with its absences.
  claim if succeeds {
    result.plan.line == line and result.pace_bound <= result.plan.pace
  }

  var hunt = Hunt { problem: Problem(line) }, budget = Budget { left: effort }
  if line.floor.shape is :u { hunt.best = plan_as_if_straight(line, effort) }
  any_pace = Band { low: hunt.problem.pace_bound, high: slowest_pace(line) }

  // The first pass is quick, and is always finished, so that even a huge line gets a fair plan.
  var width = 1, unlimited = Budget { left: Int.max_value() }
  var open = hunt.narrow(any_pace, width, edit unlimited)
  while hunt.best is none {
    if open.low > open.high { fail NoPlan.impossible }
    if budget.left <= 0 { fail NoPlan.not_found }
    width *= 2
    open = hunt.narrow(any_pace, width, edit budget)
  }

  var bands = split_by_crews(line, any_pace)
  while not bands.is_empty() and budget.left > 0 {
    width *= 2
    for edit band in bands { band = hunt.narrow(band, width, edit budget) }
    bands.retain(band => band.low <= hunt.worth_trying(band))
  }

  found = hunt.best else panic("a plan was found above")
  best = checked(line, tidy.tidy(hunt.problem, found), found.pace)
  pace_bound = bands.first()?.low else found.pace
  if best.pace < pace_bound {
    panic("tidying reached a pace that the search had ruled out")
  }

  Balanced { plan: best, pace_bound }
}

// A U has so many more ways to fill a station that the search can get lost among them. So it starts
// from the plan for the same benches in a row, if there is one and it suits the U.
fn plan_as_if_straight(line: Line, effort: Int) -> Plan? {
  straight = Line { ..line, floor: Floor { ..line.floor, shape: :straight } }
  found = balance(straight, effort) catch _ { return none }
  plan.check(line, folded(found.plan.layout, line.floor)) catch rule {
    // Crossing at the bend can slow the line until a task no longer calls for its crew.
    if rule is :doubled_for_a_slow_task { return none }
    panic("a straight layout broke the rule {rule.name} on a U")
  }
}

// Renumbers a straight line's stations inward from the open end of this U. One that spans the bend
// has to come after the others on both arms, so each goes by its furthest bench.
fn folded(layout: Layout, u: Floor) -> Layout {
  order = List.filled_by(layout.crews.size, station => station).sorted_by(station => {
    layout.steps_at(station).map(step => u.column_of(step.bench)).max()
      else panic("every station has a task")
  })

  var steps = List<Step>()
  for number, station in order {
    steps.extend(layout.steps_at(station).map(step => Step { ..step, station: number }))
  }

  Layout(steps, order.map(station => layout.crews[station]))
}

// No station can take longer than all the work and the longest walk.
pub fn slowest_pace(line: Line) -> Int {
  line.tasks.sum(task => task.time)
    + 2 * line.floor.bench_count * line.floor.walk
    + 2 * line.floor.cross
}

// Returns the bands from the fastest up.
fn split_by_crews(line: Line, whole: Band) -> List<Band> {
  var starts: List<Int> = [whole.low]
  for task in line.tasks {
    var people = 1
    while Int(task.time).ceil_div(people) > whole.low {
      starts.push(Int(task.time).ceil_div(people))
      people += 1
    }
  }

  starts.sort()
  starts.dedup()
  List.filled_by(starts.size, at => Band {
    low: starts[at],
    high: if at + 1 < starts.size { starts[at + 1] - 1 } else { whole.high },
  })
}

// Returns the band's slowest pace that would beat the best plan so far.
fn Hunt.worth_trying(self, band: Band) -> Int {
  if @best is some(best) { min(band.high, best.pace - 1) } else { band.high }
}

// Tries the slowest useful pace of the band, and bisects if that can be met. Returns the part of
// the band that hasn't been ruled out.
fn Hunt.narrow(edit self, band: Band, width: Int, edit budget: Budget) -> Band {
  var open = band, low = band.low, target = @worth_trying(band)
  while low <= target and budget.left > 0 {
    match beam.search(@problem, target, width, edit budget) {
      :found(layout) => @best = checked(@problem.line, layout, target)
      :impossible => {
        low = target + 1
        open.low = low
      }
      :not_found => low = target + 1
    }

    target = (low + @worth_trying(band)) / 2
  }

  open
}

// A layout that fails here is a bug in this program, and not a line that has no plan.
pub fn checked(line: Line, layout: Layout, promised_pace: Int) -> Plan {
  claim result.line == line and result.pace <= promised_pace

  found = plan.check(line, layout) catch rule { panic("a layout broke the rule {rule.name}") }
  if found.pace > promised_pace { panic("a layout is slower than it was meant to be") }
  found
}
