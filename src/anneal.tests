import ./balance
import ./drawn
import ./enough { Enough }
import ./line_file
import ./model
import ./report
import ./revise
import ./revisions

// The command tries every plan of such a line, so this calls the search by itself.
test "with no plan to start from, it finds the fewest changes on small lines, and then the fastest" {
  set_time_limit(240s)
  for seed in 0..60 {
    line = drawn.random_line(seed)
    usual = drawn.random_plan(line, seed)
    slowest = (model.fastest_pace(line) else continue) * (1 + seed % 2)
    var fewest = Best(slowest)
    search(Problem(line), usual, 40_000_000, edit fewest)
    expect fewest.found.map(found => (found.score.changes, found.score.pace))
      == model.fewest_changes(line, usual, slowest)
  }
}

test "a larger line's cards keep every rule, and its list of changes is exact" (seed: u32) {
  set_time_limit(240s)
  line = drawn.random_line(seed, scale: 4)
  fresh = balance.balance(line, 200_000).plan catch _ { return }
  var usual = OldPlan.of(line, fresh.layout), rng = random.new(seed)
  drawn.stir(edit usual, line, each(2, 40), edit rng)

  // A drawn line's tasks have no rows, so they're listed in the line's own order.
  file = (line.workers.map(worker => worker.name) + line.tasks.map(task => task.id)).join("\n")
  printed = report.revision(revise.revise(line, usual, 200_000))
  expect revisions.audit(line, file, usual, printed).printout.pace <= fresh.pace
}

const charger: [u8] = embed "../examples/charger.txt"

// The usual effort begins with these same rounds, so it does at least as well.
fn sample_changes(absent: [Text], enough_tenths: Int? = none) -> Int {
  effort = balance.usual_effort / 8
  var line = line_file.read_line(charger.utf8_lossy())
  usual = OldPlan.of(line, balance.balance(line, effort).plan.layout)
  for edit worker in line.workers { worker.is_present = not absent.has(worker.name) }
  enough = enough_tenths.map(tenths => Enough { tenths })
  revise.revise(line, usual, effort, enough).changes.count()
}

test "on the sample, any one absence needs 6 changes at most" {
  set_time_limit(240s)
  for worker in line_file.read_line(charger.utf8_lossy()).workers {
    expect sample_changes([worker.name]) <= 6
  }
}

test "…and with three away, 7 changes make 160 an hour" {
  set_time_limit(240s)
  expect sample_changes(["Hùng", "Lan", "Tuấn"], 1600) <= 7
}
