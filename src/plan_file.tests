import ./balance
import ./drawn

const sample = """
  [line]
  shape   | straight
  benches | 4
  walk    | 1
  [tasks]
  T1 | | 4 |    | |
  T2 | | 6 | T1 | |
  T3 | | 5 |    | |
  [workers]
  An   |
  Hòa  |
  Hùng |
  """

fn read_sample(text: Str) -> OldPlan { read_plan(text, line_file.read_line(sample)) }

test "a plan may break the rules, and leave out people and tasks" {
  expect read_sample("[Plan]\n4 | HOÀ, An, an |\n# Later\n2 | hòa | t2, T1\n1 | |") == OldPlan {
    places: [Place { bench: 2, turn: 1 }, Place { bench: 2, turn: 0 }, none],
    benches: [[4], [2, 4], []],
  }

  expect read_sample(each("", "[plan]"))
    == OldPlan { places: [none, none, none], benches: [[], [], []] }
}

fn mistake_in(text: Str) -> Text {
  _ = read_sample(text) catch mistake { return "{mistake.line_number else 0}: {mistake.message}" }
  "no mistake"
}

test "a name that's unknown, or a task or a bench twice, is refused with its line" {
  start = "[plan]\n1 | An | T1\n"
  expect mistake_in(start + "2 | Hung | T2") == "3: there's no worker called \"Hung\""
  expect mistake_in(start + "2 | An | T2  # new") == "3: there's no task \"T2  # new\""
  expect mistake_in(start + "2 | An | T2, t1") == "3: \"t1\" is already on line 2"
  expect mistake_in(start + "2 | An | T2, T2") == "3: \"T2\" is already on line 3"
  expect mistake_in(start + "01 | |") == "3: bench 1 is already on line 2"

  bench = each("0", "5", "", "2, 3", "two")
  expect mistake_in(start + "{bench} | |")
    == "3: expected a bench from 1 to 4, but found \"{bench}\""
}

test "a plan's file and a line's can't be mixed up" {
  expect mistake_in(sample) == "1: expected [plan]"
  expect mistake_in("1 | An | T1") == "1: expected a heading first, such as [plan]"
  expect mistake_in("[plan]\n1 | An")
    == "2: expected 3 cells (bench | workers | tasks), but found 2"
  expect line_file.read_line("[plan]") fails sheet.Mistake {
    line_number: 1,
    message: "expected [line], [equipment], [tasks] or [workers]",
  }
}

test "a drawn plan reads back the same, however it's typed" (seed: u32) {
  line = drawn.random_line(seed, scale: each(1, 6))
  written = drawn.random_plan(line, seed)
  expect read_plan(drawn.file_of_plan(written, line, seed), line) == written
}

test "a saved plan reads back with everyone and everything in its place" (seed: u32) {
  line = drawn.random_line(seed, scale: each(1, 4))
  saved = balance.balance(line, 20_000).plan catch _ { return }
  text = text_of(saved)
  found = read_plan(text, line)
  for bench in 1..=line.floor.bench_count {
    steps = saved.layout.route.filter(step => step.bench == bench)
    expect drawn.tasks_at(found, bench) == steps.map(step => step.task)
    for worker, benches in found.benches {
      expect benches.has(Bench(bench))
        == steps.any(step => saved.layout.crews[step.station].has(worker))
    }
  }

  expect text.lines().filter_map(row => row.cut(' ').0.to_int()).is_sorted()
  expect is_replaceable(text)
}

test "only a file that's empty or headed [plan] can be replaced" {
  expect is_replaceable(
    each("", "\r\n", "[plan]", "\u{feff}# Monday\r\n\r\n [PLAN]\t\r\n1 | An", "[plan]\nnonsense")
  )
  expect not is_replaceable(
    each("[line]\n[plan]", "# [plan]", "# [plan]\n[line]", "[plan] B", "1 | An | T1", "\u{0}")
  )
  expect not is_replaceable([0xff, 0xfe])
}
