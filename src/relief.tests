import ./line_file
import ./pace { Step }
import ./plan { Layout }

// Stations 0 to 3 make a unit every 8, 12, 9 and 9 s. Station 2 has the most work, but two people.
const sample = """
  [line]
  shape   | straight
  benches | 4
  walk    | 1
  [tasks]
  T1 | Load    | 8  | |         |
  T2 | Solder  | 7  | | solder  |
  T3 | Inspect | 5  | | inspect |
  T4 | Test    | 18 | | test    |
  T5 | Pack    | 9  | |         |
  [workers]
  An   |
  Bình | solder, inspect
  Chi  | test
  Dũng | test
  Em   |
  """

const every_skill = "solder, inspect, test"

// Adds a worker to the sample for each list of skills. They're at positions 5 and up.
fn plan_with(spare_skills: [Str], absent: [Size] = []) -> Plan {
  var text: Text = sample
  for at, skills in spare_skills { text.add("\nSpare {at} | {skills}") }
  var line = line_file.read_line(text)
  for worker in absent { line.workers[worker].is_present = false }
  stations: List<Size> = [0, 1, 1, 2, 3]
  steps =
    List.filled_by(5, task => Step { task, bench: stations[task] + 1, station: stations[task] })
  plan.check(line, Layout(steps, [[0], [1], [2, 3], [4]]))
}

// Returns each relief's worker and station, and then those who stay free.
fn roles(today: Plan, stations: [Size] = [0, 1, 2, 3]) -> (List<(Size, Size)>, List<Size>) {
  spare = assign(today, stations)
  (spare.reliefs.map(relief => (relief.worker, relief.station)), spare.free)
}

test "each free worker in turn gets the slowest station that's left" {
  expect roles(plan_with([])) == ([], [])
  expect roles(plan_with([every_skill])) == ([(5, 1)], [])
  expect roles(plan_with([every_skill; 6])) == ([(5, 1), (6, 2), (7, 3), (8, 0)], [9, 10])
}

test "a tie goes to the station that's listed first" {
  expect roles(plan_with([every_skill; 3]), [0, 3, 2, 1]) == ([(5, 1), (6, 3), (7, 2)], [])
}

test "everyone stays free if no station wants a relief" {
  expect roles(plan_with([every_skill, ""]), []) == ([], [5, 6])
}

test "someone who is absent is neither a relief nor free" {
  expect roles(plan_with([every_skill; 2], absent: [5])) == ([(6, 1)], [])
}

test "a station is passed over by someone who can't do all of its tasks, and kept for the next" {
  partly = each("test", "solder, test", "inspect, test")
  expect roles(plan_with([partly, "solder, inspect"])) == ([(5, 2), (6, 1)], [])
}

test "someone who can do no station that's left stays free, and those after them are still placed" {
  expect roles(plan_with(["", "", "solder", "test"])) == ([(5, 3), (6, 0), (8, 2)], [7])
}
