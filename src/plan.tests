import ./floor { Bench }
import ./line_file

const sample = """
  [line]
  shape   | u
  benches | 6
  walk    | 1
  cross   | 1.5
  [equipment]
  tester | 5
  [tasks]
  load   | | 3  |        |        |
  solder | | 18 | load   | solder |
  test   | | 8  | solder |        | tester
  pack   | | 4  | test   |        |
  [workers]
  An   |
  Bình | solder
  Chi  | solder
  Dũng | solder
  Em   |
  """

// Each step is a task, its bench and its station.
fn layout_of(route: [(Size, Bench, Size)], take crews: List<List<Size>>) -> Layout {
  Layout { route: route.map(((task, bench, station)) => Step { task, bench, station }), crews }
}

const good_route: List<(Size, Bench, Size)> = [(0, 1, 0), (1, 2, 1), (2, 5, 2), (3, 6, 0)]
const good_crews: List<List<Size>> = [[0], [1, 2], [4]]

fn with_route(route: [(Size, Bench, Size)]) -> Plan {
  check(line_file.read_line(sample), layout_of(route, good_crews))
}

fn with_crews(crews: List<List<Size>>) -> Plan {
  check(line_file.read_line(sample), layout_of(good_route, crews))
}

test "a good layout passes, and walking makes its first station the slowest" {
  plan = with_route(good_route)
  expect plan.timings.map(timing => timing.pace) == [1000, 900, 800]
  expect plan.pace == 1000
}

test "a task, bench, station or worker that doesn't exist" {
  expect with_route([each((4, 1, 0), (0, 7, 0), (0, 1, 3))]) fails Rule.names_what_exists
  expect with_crews([[5], [1, 2], [4]]) fails Rule.names_what_exists
}

test "a task that's left out or done twice" {
  expect with_route(good_route[..3]) fails Rule.each_task_once
  expect with_route(good_route + [(3, 6, 0)]) fails Rule.each_task_once
}

test "a task before its prerequisite, or a product that goes backward" {
  expect with_route([(0, 1, 0), (1, 2, 1), (3, 4, 2), (2, 5, 2)]) fails Rule.prerequisites_first
  expect with_route([(1, 2, 1), (0, 2, 1), (2, 5, 2), (3, 6, 0)]) fails Rule.prerequisites_first
  expect with_route([(0, 1, 0), (1, 2, 1), (2, 5, 2), (3, 1, 0)]) fails Rule.prerequisites_first
}

test "an empty or overfull station, or someone in two places" {
  expect with_crews([[], [1, 2], [4]]) fails Rule.one_place_each
  expect with_crews([[0], [1, 2, 3], [4]]) fails Rule.one_place_each
  expect with_crews([[0], [1, 1], [4]]) fails Rule.one_place_each
  expect with_crews([[0], [1, 2], [0]]) fails Rule.one_place_each
}

test "someone who is absent" {
  var short_handed = line_file.read_line(sample)
  short_handed.workers[2].is_present = false
  expect check(short_handed, layout_of(good_route, good_crews)) fails Rule.one_place_each
}

test "both workers at a doubled station have to be qualified" {
  expect with_crews([[0], [1, 4], [3]]) fails Rule.qualified
}

test "a task away from its machine" {
  expect with_route([(0, 1, 0), (1, 2, 1), (2, 4, 2), (3, 6, 0)]) fails Rule.at_equipment
}

test "a shared bench, a walk past a colleague, and paths that cross" {
  expect with_route([(0, 2, 0), (1, 2, 1), (2, 5, 2), (3, 6, 0)]) fails Rule.paths_apart
  expect with_route([(0, 1, 0), (1, 2, 1), (2, 5, 0), (3, 6, 2)]) fails Rule.paths_apart
  expect with_route([(0, 1, 0), (1, 2, 1), (2, 5, 0), (3, 6, 1)]) fails Rule.paths_apart
}

test "a second worker where no task is too slow, or a station with no work" {
  expect with_crews([[0, 3], [1, 2], [4]]) fails Rule.doubled_for_a_slow_task
  expect with_crews([[0], [1, 2], [4], [3]]) fails Rule.doubled_for_a_slow_task
}
