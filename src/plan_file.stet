// Reads and writes a plan's file. README.md describes the format.
import ./floor { Bench }
import ./line { Line }
import ./line_file
import ./old_plan { OldPlan, Place }
import ./plan { Plan }
import ./sheet
import ./spelling

// Fails with a Mistake.
pub fn read_plan(text: Str, line: Line) -> OldPlan {
  workers = positions(line.workers.map(worker => worker.name))
  tasks = positions(line.tasks.map(task => task.id))
  var line_numbers = Map<Bench, Int>()
  var found = OldPlan {
    places: List.filled(line.tasks.size, none),
    benches: List.filled(line.workers.size, List<Bench>()),
  }

  for row in sheet.rows(text, [:plan]) {
    bench = line_file.read_bench_on(line.floor, row, row.cells[0])
    if line_numbers.get(bench) is some(earlier) {
      fail row.mistake("bench {bench} is already on line {earlier}")
    }

    line_numbers[bench] = row.line_number
    for name in sheet.items(row.cells[1]) {
      worker =
        workers.get(spelling.key(name)) else fail row.mistake("there's no worker called \"{name}\"")
      found.benches[worker].push(bench)
    }

    for turn, id in sheet.items(row.cells[2]) {
      task = tasks.get(spelling.key(id)) else fail row.mistake("there's no task \"{id}\"")
      if found.places[task] is some(place) {
        earlier = line_numbers.get(place.bench) else panic("its row has been read")
        fail row.mistake("\"{id}\" is already on line {earlier}")
      }

      found.places[task] = Place { bench, turn }
    }
  }

  for edit benches in found.benches {
    benches.sort()
    benches.dedup()
  }

  found
}

fn positions(names: [Text]) -> Map<Text, Size> {
  var found = Map<Text, Size>()
  for at, name in names { found[spelling.key(name)] = at }
  found
}

pub fn text_of(plan: Plan) -> Text {
  var text = "[plan]\n"
  for steps in plan.layout.route.chunks_by(step => step.bench) {
    workers = plan.layout.crews[steps[0].station].map(worker => plan.line.workers[worker].name)
    tasks = steps.map(step => plan.line.tasks[step.task].id)
    text.add("{steps[0].bench} | {workers.join(", ")} | {tasks.join(", ")}\n")
  }

  text
}

// Says whether a file is empty or headed [plan]. Its rows needn't be right.
pub fn is_replaceable(contents: [u8]) -> Bool {
  lines = sheet.trimmed_lines(contents.utf8_lossy())
  heading = lines.first_where(line => not line.is_empty() and not line.starts_with("#"))
    else return lines.all(line => line.is_empty())
  heading.lower_ascii() == "[plan]"
}
