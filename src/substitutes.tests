import random
import ./hidden
import ./line { Line, Worker }
import ./line_file
import ./plan_file

const sample = """
  [line]
  shape   | straight
  benches | 3
  walk    | 1
  [tasks]
  T1 | | 10 |    | solder |
  T2 | | 8  | T1 | test   |
  [workers]
  Hùng |
  Lan  |
  An   | solder, test
  Bình | solder
  Chi  | test
  """

// Returns the plan's rows. Hùng and Lan are absent, unless others are given.
fn filled(old_rows: Str, absent: [Size] = [0, 1]) -> Text? {
  var line = line_file.read_line(sample)
  for at in absent { line.workers[at].is_present = false }
  found = try plan_with(Problem(line), plan_file.read_plan("[plan]\n{old_rows}", line))
  plan_file.text_of(found).trim_prefix("[plan]\n").trim()
}

test "someone who could fill either place gets the one that nobody else can" {
  expect filled("1 | Hùng | T1\n2 | Lan | T2", [0, 1, 4]) == "1 | Bình | T1\n2 | An | T2"
}

test "a substitute needs the skills for all of a place's benches" {
  expect filled("1 | Lan | T1\n2 | Lan | T2") == "1 | An | T1\n2 | An | T2"
  expect filled("1 | Lan | T1\n2 | Lan | T2", [0, 1, 2]) is none
}

test "a bench with no tasks needs nobody, but its worker isn't free" {
  expect filled("1 | An | T1, T2\n3 | Lan, An |", [1, 3, 4]) == "1 | An | T1, T2"
  expect filled("1 | Lan | T1, T2\n3 | An |") is none
}

test "an old plan that breaks some other rule isn't mended" {
  expect filled(
    each(
      "1 | Lan | T1",
      "1 | Lan | T2\n2 | Hùng | T1",
      "1 | Lan | T1\n2 | Bình | T2",
      "1 | Lan | T1\n2 | | T2",
      "1 | Bình | T1\n2 | Hùng, Chi | T2",
    )
  ) is none
}

// Tries every way to give these places, each a list of tasks, to different people.
fn can_fill(line: Line, places: [List<Size>], free: [Worker]) -> Bool {
  tasks = places.first() else return true
  free.any(worker => {
    tasks.all(task => line.tasks[task].skills.all(skill => worker.skills.has(skill)))
      and can_fill(line, places[1..], free.filter(other => other != worker))
  })
}

test "the places are filled just if there's some way to" {
  set_time_limit(120s)
  var outcomes = Map<Bool, Int>()
  for seed in 0..400 {
    var rng = random.stream(seed, 1), known = hidden.draw(seed, 6, 0.5)
    usual_text = plan_file.text_of(plan.check(known.line, known.layout))
    var places = List<List<Size>>()
    for station, crew in known.layout.crews {
      for at in crew.filter(_ => rng.chance(0.3)) {
        known.line.workers[at].is_present = false
        places.push(known.layout.steps_at(station).map(step => step.task))
      }
    }

    skills: List<Text> = ["a", "b", "c", "d", "e", "f"]
    free = List.filled_by(5, at => Worker { name: "free {at}", skills: rng.sample(skills, 5) })
    known.line.workers.extend(free)
    problem = Problem(known.line) catch _ { continue }
    found = plan_with(problem, plan_file.read_plan(usual_text, known.line))
    is_possible = can_fill(known.line, places, free)
    expect found?.pace == if is_possible { known.pace } else { none }
    outcomes.increment(is_possible)
  }

  expect outcomes.size == 2 and outcomes.all((_, count) => count > 50)
}
