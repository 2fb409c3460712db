import random
import ./cards
import ./drawn { random_line }
import ./floor { Bench, Floor }
import ./hidden
import ./jigs
import ./line { Equipment, Task, Worker }
import ./line_file
import ./model
import ./report

const plenty = 100_000_000

fn balanced(text: Str) -> Balanced { balance(line_file.read_line(text), plenty) }

test "a faster target can be met where a slower one can't, by doubling" {
  found = balanced(
    "[line]\nshape|straight\nbenches|3\nwalk|1\n[tasks]\na||4|||\nb||10|a||\nc||4|b||\n[workers]\nAn|\nBình|"
  )

  expect found.plan.pace == 900 and found.pace_bound == 900
  expect found.plan.layout.crews == [[0, 1]]
}

test "one solderer can't be on both sides of one tester, unless the line is a U" {
  text = "[line]\nshape|straight\nbenches|4\nwalk|1\ncross|1\n[tasks]\na||4||solder|\nb||5|a|test|\nc||4|b|solder|\n[workers]\nAn|solder\nBình|test"
  expect balanced(text) fails NoPlan.impossible
  expect balanced(text.replace("straight", "u")).plan.pace == 1000
}

test "a straight plan is no use on a U if crossing the bend leaves a crew without a reason" {
  text = "[line]\nshape|straight\nbenches|4\nwalk|0\ncross|5\n[equipment]\njig|1,1\npress|2\noven|3\n[tasks]\na||12||fit|jig\nb||5|a|bake|press\nc||5|b|bake|oven\n[workers]\nAn|fit\nBình|fit\nChi|bake"
  expect balanced(text).plan.pace == 1000
  expect balanced(text.replace("straight", "u")).plan.pace == 2000
}

fn expect_same_as_model(line: Line) {
  expected = model.fastest_pace(line)
  found = balance(line, plenty) catch e {
    expect e is not NoPlan(:not_found)
    expect expected is none
    return
  }

  expect found.plan.pace == expected
  expect found.pace_bound == expected
}

test "finds the fastest plan of a small line, or knows that there is none" (seed: u32) {
  set_time_limit(120s)
  expect_same_as_model(random_line(seed))
}

test "…and of a fixed thousand of them" {
  set_time_limit(120s)
  for seed in 0..1000 { expect_same_as_model(random_line(seed)) }
}

test "a search that is cut short gives a true bound" (seed: u32, effort: u16) {
  set_time_limit(120s)
  line = random_line(seed)
  found = balance(line, effort) catch e {
    expect e is NoPlan(:not_found) or model.fastest_pace(line) is none
    return
  }

  expect model.fastest_pace(line) is some(fastest)
    and found.pace_bound <= fastest <= found.plan.pace
}

// `balance` panics if the search or the tidying breaks a rule.
test "on larger lines, a quick search and a longer one never contradict each other" (seed: u32) {
  set_time_limit(120s)
  line = random_line(seed, scale: 4)
  longer = balance(line, 1_000_000) catch e {
    if e is not NoPlan(:not_found) { expect balance(line, 0) fails _ }
    return
  }

  quick = balance(line, 0) catch e {
    expect e is NoPlan(:not_found)
    return
  }

  expect quick.pace_bound <= longer.pace_bound <= min(longer.plan.pace, quick.plan.pace)
}

// Makes a line around a hidden plan, in which every station has exactly 30 s of work. Each worker
// has a few of the skills, and a station's tasks need its own worker's.
fn planted_line(seed: Int, station_count: Size, skill_count: Size) -> Line {
  var rng = random.new(seed), tasks = List<Task>(), workers = List<Worker>()
  var equipment = List<Equipment>()
  all_skills = List.filled_by(skill_count, at => "skill {at}")
  for station in 0..station_count {
    skills = rng.sample(all_skills, skill_count * 2 / 5)
    workers.push(Worker { name: "w{station}", skills })
    var time_left = 300
    while time_left > 0 {
      time = min(time_left, rng.between(20, 140))
      var task = Task { id: "t{tasks.size}", time: 10 * time, skills: rng.sample(skills, 1) }
      for _ in 0..min(2, tasks.size) {
        task.after.push_unique(tasks.size - 1 - rng.below(min(8, tasks.size)))
      }

      if time_left == 300 and station % 5 == 2 {
        task.equipment = equipment.size
        equipment.push(Equipment { name: "m{station}", benches: [Bench(1 + station * 4 / 3)] })
      }

      tasks.push(task)
      time_left -= time
    }
  }

  rng.shuffle(edit workers)
  floor = Floor { shape: :straight, bench_count: station_count * 4 / 3, walk: 80, cross: 120 }
  Line { floor, equipment, tasks, workers }
}

test "finds the hidden perfect plan of a line of 12" {
  set_time_limit(120s)
  var line = planted_line(each(1..=3), 12, 5)
  line.floor.shape = each(:straight, :u)
  expect balance(line, usual_effort).plan.pace == 3000
}

test "comes within a tenth of it with 25 people and 20 scarce skills, on a twelfth of the usual effort" {
  set_time_limit(120s)
  var line = planted_line(each(1..=3), 25, 20)
  line.floor.shape = each(:straight, :u)
  expect balance(line, plenty).plan.pace <= 3300
}

// On a U, only a station that spans the bend has further to walk, by two crossings at most.
fn expect_u_to_match_straight(take line: Line, effort: Int) {
  line.floor.shape = :straight
  straight = balance(line, effort).plan catch _ { return }
  printed = cards.audit(line, report.report(Balanced { plan: straight, pace_bound: 1 }))

  line.floor.shape = :u
  spans_bend = printed.cards.any(card => card.is_on_both_arms(line))
  limit = straight.pace + if spans_bend { 2 * line.floor.cross } else { 0 }

  // At that pace, a station may have lost its reason to be doubled up.
  may_keep_crews = printed.cards.all(card => {
    card.tasks.any(task => line.tasks[task].time > (card.crew.size - 1) * limit)
  })

  found = balance(line, effort) catch e {
    expect e is NoPlan(:not_found) and not may_keep_crews
    return
  }

  _ = cards.audit(line, report.report(found))
  expect found.plan.pace <= limit or not may_keep_crews
}

test "a U is as fast as the plan for the same benches in a row" (seed: u32) {
  set_time_limit(120s)
  effort = each(0, 100_000)
  expect_u_to_match_straight(random_line(seed, scale: 3), effort)
  expect_u_to_match_straight(planted_line(seed, 12, 10), effort)
  expect_u_to_match_straight(hidden.draw(seed, 8, 0.5).line, effort)
}

// Both the hidden plan and the one that's found are printed and read back, so each is known to be
// a real plan. Returns none if the search gives up.
fn against_hidden(known: hidden.Hidden, effort: Int) -> Balanced? {
  witness = Balanced { plan: plan.check(known.line, known.layout), pace_bound: 1 }
  expect cards.audit(known.line, report.report(witness)).pace == known.pace

  found = balance(known.line, effort) catch e {
    expect e is NoPlan(:not_found)
    return none
  }

  expect cards.audit(known.line, report.report(found)).pace_bound <= known.pace
  found
}

type StationCount = Size where 1 <= it <= 40

test "a plan that exists is never ruled out" (seed: u32, stations: StationCount) {
  set_time_limit(120s)
  _ = against_hidden(hidden.draw(seed, stations, each(0.3, 1.0)), each(0, 300_000))
}

test "…in a fixed set of large lines, where the search does well, does badly and gives up" {
  set_time_limit(120s)
  var outcomes = Set<Text>()
  for seed in 0..60 {
    known = hidden.draw(seed, [20, 30, 60][seed % 3], if seed % 4 == 0 { 0.7 } else { 1.0 })
    expect known.line.workers.count(worker => worker.is_present) > 20
    outcomes.add(match against_hidden(known, 3_000_000) {
      none => "gives up"
      some(found) if found.pace_bound == found.plan.pace => "knows the best"
      some(found) if found.plan.pace > known.pace => "misses the best"
      some(_) => "isn't sure"
    })
  }

  expect ["gives up", "knows the best", "misses the best"].all(outcome => outcomes.has(outcome))
}

// Each shortcut in the search is a chance to miss a plan, and here the best one has no time to
// spare.
test "finds hidden plans with crews, machines and both arms, and knows that they're the best" {
  set_time_limit(120s)
  for seed in 0..300 {
    known = hidden.draw(seed, 2 + seed % 7, if seed % 7 < 3 { 0.5 } else { 1.0 })
    expect against_hidden(known, plenty) is some(found) and found.pace_bound == found.plan.pace
  }
}

// The line goes through a file, which shuffles its rows. It may have fewer people than benches.
fn expect_to_match_own_benches(seed: Int, bench_count: Bench, people: Size) {
  known = jigs.draw(seed, bench_count, people)
  line = line_file.read_line(drawn.file_of(known.line, seed))

  // The usual effort begins with these same passes, so it's only spent if they fall short.
  is_soon_matched = [0, plenty].any(effort => {
    (balance(line, effort).plan.pace <= known.pace) catch _ { false }
  })

  expect is_soon_matched or balance(line, usual_effort).plan.pace <= known.pace
}

type JigCount = Bench where 10 <= it <= 100

test "with a jig at each bench, it does as well as leaving everyone their own bench's tasks" (
  seed: u32,
  benches: JigCount,
) {
  set_time_limit(120s)
  expect_to_match_own_benches(seed, benches, benches - each(0, 1))
}

test "…on a fixed set of lines, of every size from 10 to 100" {
  set_time_limit(120s)
  for benches in 10..=100 { expect_to_match_own_benches(benches, benches, benches) }
}
