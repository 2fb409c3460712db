import ./line_file

const sample = """
  [line]
  shape   | straight
  benches | 5
  walk    | 1
  [equipment]
  tester | 4
  [tasks]
  load   | | 6  |        |        |
  solder | | 14 | load   | solder |
  test   | | 8  | solder |        | tester
  [workers]
  An   |
  Bình | solder
  Chi  | solder
  Dũng |
  """

test "a slow task brings its own extra worker" {
  target = Target(Problem(line_file.read_line(sample)), 1000)
  expect target.people == [1, 2, 1] and target.loads == [600, 400, 800]
}

// Puts the first task on this bench, with a worker from the pool of that task.
fn strain_after_loading(bench: Bench, pool_of_task: Size) -> F64? {
  problem = Problem(line_file.read_line(sample))
  target = Target(problem, 1000)
  var staffing = copy problem.staffing
  var progress = Progress(problem, target, staffing.empty_rota())
  expect progress.reach(problem, target) == (3, 2)

  pool = problem.facts[pool_of_task].pool
  station = Station { stops: [Stop { task: 0, bench }], pool, people: 1 }
  progress.add(problem, target, station, staffing.add(progress.rota, pool, 1))
  expect not progress.is_finished()
  progress.strain(problem, target, edit staffing)
}

test "skipping benches adds strain, until too few are left" {
  expect strain_after_loading(1, 0) is some(easy)
    and strain_after_loading(2, 0) is some(tight)
    and easy < tight
  expect strain_after_loading(3, 0) is none
}

test "using up a solderer on other work is a dead end" { expect strain_after_loading(1, 1) is none }
