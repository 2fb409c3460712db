import ./hidden
import ./line_file

// Only Lan can solder, and that comes first and last.
const sample = """
  [line]
  shape   | u
  benches | 6
  walk    | 1
  cross   | 1
  [tasks]
  wire   | | 4  |        | solder |
  fit    | | 10 | wire   |        |
  screw  | | 9  | fit    |        |
  shield | | 4  | screw  | solder |
  [workers]
  An   |
  Lan  | solder
  Bình |
  """

fn outcome(text: Str, target_pace: Int, width: Int, effort: Int = 1_000_000) -> Outcome {
  var budget = Budget { left: effort }
  search(Problem(line_file.read_line(text)), target_pace, width, edit budget)
}

test "finds the layout in which one worker serves both ends of the U" {
  :found(layout) = outcome(sample, 1000, 8) else panic("there is a layout")
  expect plan.check(line_file.read_line(sample), layout).pace == 1000
  expect layout.crews[0] == [1]
  expect layout.steps_at(0).map(step => (step.task, step.bench)) == [(0, 1), (3, 6)]
}

test "knows when there is none" {
  expect outcome(sample, 999, 8) is :impossible
  expect outcome(sample.replace("| u", "| straight"), 2699, 8) is :impossible
  expect outcome(sample.replace("| u", "| straight"), 2700, 8) is :found(_)
}

test "a search that was cut short doesn't call anything impossible" {
  expect outcome(sample, 1000, 8, effort: 1) is :not_found
}

test "however narrow the beam, a pace that a hidden plan meets isn't called impossible" {
  set_time_limit(120s)
  for seed in 0..600 {
    known = hidden.draw(seed, 2 + seed % 29, [0.3, 0.8, 1.0][seed % 3])
    var budget = Budget { left: 1_000_000 }
    expect search(Problem(known.line), known.pace, 1 << (seed % 5), edit budget) is not :impossible
  }
}
