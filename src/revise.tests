import random
import ./drawn
import ./hidden
import ./line { Worker }
import ./plan_file

// Shuffles the tasks at each bench, as far as their prerequisites allow.
fn reordered(known: hidden.Hidden, seed: Int) -> plan.Plan {
  var rng = random.new(seed), route = copy known.layout.route
  for _ in 0..3 * route.size {
    at = rng.below(route.size)
    if at > 0
        and route[at - 1].bench == route[at].bench
        and not known.line.tasks[route[at].task].after.has(route[at - 1].task) {
      route.swap(at - 1, at)
    }
  }

  plan.check(known.line, Layout { ..known.layout, route })
}

// Returns whether the search without an old plan gave up.
fn expect_hidden_plan_back(seed: Int, stations: Size, order: F64) -> Bool {
  known = hidden.draw(seed, stations, order)
  text = plan_file.text_of(reordered(known, seed))
  revised = revise(known.line, plan_file.read_plan(text, known.line), 0)
  fresh: Balanced? = balance.balance(known.line, 0) catch _ { none }
  if fresh is not some(balanced) or balanced.plan.pace >= known.pace {
    expect plan_file.text_of(revised.balanced.plan) == text and revised.changes.count() == 0
  }

  expect fresh is not some(balanced) or revised.balanced.plan.pace <= balanced.plan.pace
  fresh is none
}

type StationCount = Size where 1 <= it <= 40

test "an old plan that keeps the rules and is fast enough comes back unchanged" (
  seed: u32,
  stations: StationCount,
) {
  set_time_limit(120s)
  _ = expect_hidden_plan_back(seed, stations, each(0.3, 1.0))
}

test "…even where the search without it gives up" {
  set_time_limit(120s)
  expect List.filled_by(40, seed => expect_hidden_plan_back(seed, 30, 1.0)).has(true)
}

// `revise` panics if its plan breaks a rule.
test "whatever the old plan says, there's a plan as fast as there would be without it" (seed: u32) {
  set_time_limit(120s)
  line = drawn.random_line(seed, scale: each(1, 4))
  fresh = balance.balance(line, 100_000) catch _ { return }
  expect revise(line, drawn.random_plan(line, seed), 100_000).balanced.plan.pace <= fresh.plan.pace
}

// Some of a hidden plan's people are away, and for each there's someone free who has their skills.
// Those have other skills too, so the first who would do for one place may be needed for another.
fn expect_places_filled(seed: Int, stations: Size, effort: Int) {
  var rng = random.stream(seed, 1), known = hidden.draw(seed, stations, [0.3, 1.0][seed % 2])
  text = plan_file.text_of(reordered(known, seed))
  var spare: List<Worker> = [Worker { name: "new" }]
  for at in rng.sample(known.layout.crews.flat_map(crew => crew), rng.between(1, stations)) {
    known.line.workers[at].is_present = false
    other = known.line.workers[rng.below(known.line.workers.size)]
    skills = known.line.workers[at].skills + other.skills.filter(_ => rng.chance(0.5))
    spare.push(Worker { name: "for {at}", skills })
  }

  known.line.workers.extend(spare)
  rng.shuffle(edit known.line.workers)
  usual = plan_file.read_plan(text, known.line)
  expect revise(known.line, usual, effort).balanced.plan.pace <= known.pace

  // What's asked for may be less than that plan makes, or more.
  made = 3_600_000 / known.pace
  asked = rng.between(made / 2, made * 3 / 2)
  today = revise(known.line, usual, effort, Enough { tenths: asked })
  expect today.balanced.plan.pace <= known.pace or 3_600_000 / today.balanced.plan.pace >= asked

  // If it settles for less, it says how much more there is to be had.
  expect (today.faster_pace else today.balanced.plan.pace) <= known.pace
}

test "if free workers can fill the absent ones' places, no output is lost" (
  seed: u32,
  stations: StationCount,
) {
  set_time_limit(120s)
  expect_places_filled(seed, stations, each(0, 100_000))
}

test "…on a fixed set of large lines" {
  set_time_limit(120s)
  for seed in 0..20 { expect_places_filled(seed, 60, 0) }
}
