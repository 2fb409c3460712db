import ./balance { Balanced }
import ./line_file
import ./pace { Step }
import ./plan { Layout }
import ./plan_file
import ./report
import ./revise { Revised }

// The file has T5 before T2, though the product has to meet T2 first.
const sample = """
  [line]
  shape   | straight
  benches | 4
  walk    | 1
  [tasks]
  T5 | | 4 | T2 | |
  T1 | | 4 |    | |
  T2 | | 4 |    | |
  T3 | | 4 |    | |
  T4 | | 4 |    | |
  [workers]
  An   |
  Bình |
  Chi  |
  Dũng |
  Em   |
  Giang |
  """

// Em is absent. An is at bench 1, Chi at 2 and 3, and Dũng at 4.
fn changes_from(old_rows: Str) -> Text {
  var line = line_file.read_line(sample)
  line.workers[4].is_present = false
  spots: List<(Text, Bench, Size)> = [
    ("T1", 1, 0),
    ("T2", 1, 0),
    ("T3", 2, 1),
    ("T4", 3, 1),
    ("T5", 4, 2),
  ]
  steps = spots.map(((id, bench, station)) => {
    task = line.tasks.find_where(task => task.id == id) else panic("it's in the sample")
    Step { task, bench, station }
  })

  today = plan.check(line, Layout(steps, [[0], [2], [3]]))
  changes = between(plan_file.read_plan("[plan]\n{old_rows}", line), today)
  printed = report.revision(Revised { balanced: Balanced { plan: today, pace_bound: 1 }, changes })
  printed.split_text("\n\n").list()[2]
}

test "workers and then tasks are listed in the file's order, and the absent aren't" {
  expect changes_from("1 | Em | T1\n2 | Bình | T2, T3\n3 | Chi | T4\n4 | Dũng |") == """
    Changes: 5
      An: free -> bench 1
      Bình: bench 2 -> free
      Chi: bench 3 -> benches 2, 3
      T5: new -> bench 4
      T2: bench 2 -> bench 1
    """
}

test "neither the order of rows and tasks nor a new colleague is a change" {
  expect changes_from("4 | Em, Dũng | T5\n3 | Chi | T4\n2 | Chi | T3\n1 | An | T2, T1")
    == "Changes: 0"
}

test "an old bench counts for its worker even if it had no tasks" {
  expect changes_from("4 | Dũng | T5, T4\n3 | Dũng, Chi |\n2 | Chi | T3\n1 | An | T2, T1")
    == "Changes: 2\n  Dũng: benches 3, 4 -> bench 4\n  T4: bench 4 -> bench 3"
}
