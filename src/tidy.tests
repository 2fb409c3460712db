import ./jigs
import ./line_file

// Tidies a layout of one worker to a station, and returns each task's bench. Each step is a bench
// and a station.
fn tidied(tasks: Str, steps: [(Bench, Size)]) -> List<Bench> {
  line = line_file.read_line(
    "[line]\nshape|u\nbenches|8\nwalk|1\ncross|1\n[equipment]\npress|6\n[tasks]\n{tasks}\n[workers]\nAn|solder\nBình|\nChi|"
  )
  station_count = Set.of(steps.map(step => step.1)).size
  before = plan.check(
    line,
    Layout(
      List.filled_by(steps.size, task => Step {
        task,
        bench: steps[task].0,
        station: steps[task].1,
      }),
      List.filled_by(station_count, station => [Size(station)]),
    ),
  )
  after = plan.check(line, tidy(Problem(line), before))
  expect after.pace <= before.pace
  after.layout.route.sorted_by(step => step.task).map(step => step.bench)
}

test "a full station hands a task to a light one" {
  expect tidied("a||5|||\nb||5|a||\nc||1|b||\nd||10|c||", [(1, 0), (1, 0), (2, 1), (3, 2)])
    == [1, 2, 2, 3]
}

test "…but not to someone who isn't qualified for it" {
  expect tidied("a||5|||\nb||5|a|solder|\nc||1|b||\nd||10|c||", [(1, 0), (1, 0), (2, 1), (3, 2)])
    == [1, 1, 2, 3]
}

test "nobody crosses the U if there's no need" {
  expect tidied("a||5|||\nb||4|a||\nc||10|b||\nd||2|c||", [(1, 0), (2, 1), (3, 2), (7, 1)])
    == [1, 1, 3, 7]
}

test "a bench moves up to face the machine" {
  expect tidied("a||2||solder|\nb||20|a||\nc||2|b|solder|press", [(1, 0), (4, 1), (6, 0)])
    == [3, 4, 6]
}

// No effort is counted here, so nothing but the time limit would notice if it took minutes.
test "1,000 tasks are soon tidied, however few stations they're at" {
  set_time_limit(60s)
  for seed, people in [1, 2, 3, 5, 10, 30] {
    known = jigs.draw(seed, 100, people)
    for layout in [known.layout, packed(known.line, known.layout)] {
      before = plan.check(known.line, layout)
      expect plan.check(known.line, tidy(Problem(known.line), before)).pace <= before.pace
    }
  }
}

// Moves each task to the first of its station's benches that it can be at, as the search would.
fn packed(line: Line, layout: Layout) -> Layout {
  var steps = List<Step>()
  for step in layout.route {
    task = line.tasks[step.task]
    first = layout.steps_at(step.station)[0].bench
    earliest = max(first, task.after.map(earlier => steps[earlier].bench).max() else first)
    steps.push(if task.equipment is none { Step { ..step, bench: earliest } } else { step })
  }

  Layout(steps, layout.crews)
}
