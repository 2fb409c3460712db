import ./line_file

const sample = """
  [line]
  shape   | straight
  benches | 8
  walk    | 1
  [equipment]
  press  | 2, 7
  tester | 5, 5
  [tasks]
  load   | | 3  |        |        |
  press  | | 6  | load   |        | press
  solder | | 10 | press  | solder |
  test   | | 8  | solder |        | tester
  pack   | | 4  | test   |        |
  [workers]
  An   |
  Bình | solder
  Chi  | solder
  Dũng |
  Em   |
  Giang |
  """

fn sample_with(old_text: Str, new_text: Str) -> Line {
  line_file.read_line(sample.replace(old_text, new_text))
}

test "machines narrow the benches of the tasks around them" {
  line = line_file.read_line(sample)
  expect bench_windows(line, followers_of(line)).map(window => (window.first, window.last))
    == [(1, 2), (2, 2), (2, 5), (5, 5), (5, 8)]
}

test "the bound comes from a machine, a crew's size, a scarce skill or all the work" {
  expect Problem(line_file.read_line(sample)).pace_bound == 600
  expect Problem(sample_with("| 4  |", "| 13 |")).pace_bound == 667
  expect Problem(sample_with("| 4  |", "| 20 |")).pace_bound == 1000
  expect Problem(sample_with("| test   |        |", "| test | solder |")).pace_bound == 700
}

test "a machine that stands too early is an obstacle" {
  expect Problem(sample_with("2, 7", "7")) fails Obstacle.equipment_too_early(3, 7)
}

test "so is a task that nobody present can do, and an empty floor" {
  var line = line_file.read_line(sample)
  line.workers[1].is_present = false
  line.workers[2].is_present = false
  expect Problem(line) fails Obstacle.nobody_qualified([2])

  for edit worker in line.workers { worker.is_present = false }
  expect Problem(line) fails Obstacle.nobody_present
}
