// Fills the absent workers' places in an old plan, with people who are present and aren't in it.
import bitset { BitSet }
import ./balance
import ./floor { Bench }
import ./old_plan { OldPlan }
import ./plan { Layout, Plan }
import ./problem { Problem }
import ./sketch { Sketch }
import ./staffing { Pool }

// Returns none if they can't all be filled, or if the result breaks a rule. Which of those who are
// qualified takes a place makes no difference to the other rules, or to the pace.
pub fn plan_with(problem: Problem, usual: OldPlan) -> Plan? {
  filled = try with_places_filled(problem, usual)
  sketch = Sketch(problem, filled, filled)
  score = try sketch.score()
  if score.changes > 0 { return none }

  layout = sketch.layout()
  balance.checked(problem.line, Layout(layout.route, layout.crews), score.pace)
}

// A bench with no tasks is left out, since it needs nobody.
fn with_places_filled(problem: Problem, usual: OldPlan) -> OldPlan? {
  line = problem.line
  var staffing = copy problem.staffing, tasks_at = Map<Bench, List<Size>>()
  for task, place in usual.places { tasks_at.get_or_insert(try place?.bench, []).push(task) }

  free = staffing.pool_of(BitSet.of(line.present().filter(at => usual.benches[at].is_empty())))
  var benches = usual.benches.map(own => own.filter(bench => tasks_at.has(bench)))
  var rota = staffing.empty_rota(), absent = List<Size>(), places = List<(Pool, Int)>()
  for at, worker in line.workers {
    if worker.is_present or benches[at].is_empty() { continue }
    var able = free
    for bench in benches[at] {
      tasks = tasks_at.get(bench) else panic("the others were left out")
      for task in tasks { able = staffing.overlap(able, problem.facts[task].pool) }
    }

    if staffing.room(rota, able) == 0 { return none }
    rota = staffing.add(rota, able, 1)
    absent.push(at)
    places.push((able, 1))
  }

  for place, crew in staffing.crews(rota, places) { benches.swap(absent[place], crew[0]) }
  OldPlan { places: usual.places, benches }
}
