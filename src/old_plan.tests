import ./line_file
import ./plan_file

// Puts every task at bench 1. Each of `tasks` is an id, and then any prerequisites.
fn order_of(tasks: [Text], old_rows: Str) -> Text {
  rows = tasks.map(task => "{task[..1]} | | 1 | {task[1..]} | |\n").join("")
  line =
    line_file.read_line("[line]\nshape|straight\nbenches|2\nwalk|1\n[tasks]\n{rows}[workers]\nAn|")
  steps = List.filled_by(tasks.size, task => Step { task, bench: 1, station: 0 })
  route = plan_file.read_plan("[plan]\n{old_rows}", line).in_order(line, steps)
  route.map(step => line.tasks[step.task].id).join(" ")
}

test "tasks that stay keep their order, and newcomers follow" {
  expect order_of(["a", "b", "c", "d"], "1 | | d, b\n2 | | c, a") == "d b a c"
}

test "a newcomer that's needed first doesn't disturb those that stay" {
  expect order_of(["a", "b", "x", "c x"], "1 | | c, b, a") == "x c b a"
}

test "where the old order breaks a prerequisite, the rest of it is kept" {
  expect order_of(["a", "b", "x b", "c a, x", "d"], "1 | | d, c, b, a") == "d b a x c"
}
