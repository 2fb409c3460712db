// Draws lines and old plans at random, and writes them as files in all the ways that people might.
// It calls none of the program's code.
import random
import unicode
import ./floor { Bench, Floor }
import ./line { Equipment, Line, Task, Worker }
import ./old_plan { OldPlan, Place }

const task_names: List<Text> = ["Lấy vỏ", "", "Fit screw #2, gently"]
const given_names: List<Text> = ["An", "Hùng", "Đức", "Nguyễn Thị Yến"]

// Makes a line with every feature often in play. At a scale of 1, it's small enough for the model.
pub fn random_line(seed: Int, scale: Int = 1) -> Line {
  var rng = random.new(seed)
  bench_count = rng.between(1, 6 * scale)
  unit = if rng.chance(0.5) { 1 } else { 50 }
  floor = Floor {
    shape: if rng.chance(0.6) { :u } else { :straight },
    bench_count,
    walk: rng.below(3) * unit,
    cross: rng.below(3) * unit,
  }

  equipment = ["máy ép", "Tester"].map(name => Equipment {
    name,
    benches: List.filled_by(rng.between(1, 3), _ => Bench(rng.between(1, bench_count))),
  })

  tasks = List.filled_by(rng.between(1, 5 * scale), at => Task {
    id: "t{at}",
    name: task_names[at % task_names.size],
    time: rng.between(1, if rng.chance(0.25) { 40 } else { 12 }) * unit,
    after: List.filled_by(at, earlier => Size(earlier)).filter(_ => rng.chance(0.5 / F64(scale))),
    skills: some_skills(0.2, edit rng),
    equipment: if rng.chance(0.3) { Size(rng.below(2)) } else { none },
  })

  workers = List.filled_by(rng.between(2, 4 * scale), at => Worker {
    name: "{given_names[at % given_names.size]} {at}",
    skills: some_skills(0.6, edit rng),
    is_present: rng.chance(0.9),
  })

  max_crew = rng.between(1, 3)
  product = if rng.chance(0.5) { "Đèn pin, 3 W" } else { "" }
  Line { product, floor, max_crew, equipment, tasks, workers }
}

fn some_skills(chance: F64, edit rng: random.Rng) -> List<Text> {
  skills: List<Text> = ["hàn", "dán keo", "test"]
  skills.filter(_ => rng.chance(chance))
}

// Shuffles the sections and their rows, and varies the case, accents, spacing and numbers. The file
// doesn't say who is absent.
pub fn file_of(line: Line, seed: Int) -> Text {
  var typist = Typist { rng: random.stream(seed, 1) }
  var sections: List<List<Text>> = [
    typist.section("line", typist.settings(line)),
    typist.section("equipment", line.equipment.map(machine => typist.equipment(machine))),
    typist.section("tasks", line.tasks.map(task => typist.task(line, task))),
    typist.section("workers", line.workers.map(worker => typist.worker(worker))),
  ]

  typist.rng.shuffle(edit sections)
  sections.flat_map(rows => rows).join(if typist.rng.chance(0.5) { "\n" } else { "\r\n" })
}

// Puts people and tasks anywhere, or nowhere.
pub fn random_plan(line: Line, seed: Int) -> OldPlan {
  var rng = random.stream(seed, 2)
  var plan = OldPlan {
    places: List.filled(line.tasks.size, none),
    benches: List.filled(line.workers.size, List<Bench>()),
  }

  stir(edit plan, line, 2 * (line.tasks.size + line.workers.size), edit rng)
  plan
}

// Moves this many people and tasks at random, with no thought for the rules.
pub fn stir(edit plan: OldPlan, line: Line, moves: Int, edit rng: random.Rng) {
  all_benches = List.filled_by(line.floor.bench_count, at => Bench(at + 1))
  for _ in 0..moves {
    if rng.chance(0.5) {
      count = min([0, 1, 1, 1, 2, 3][rng.below(6)], all_benches.size)
      plan.benches[rng.below(line.workers.size)] = rng.sample(all_benches, count).sorted()
    } else {
      place = Place { bench: rng.between(1, all_benches.size), turn: rng.below(line.tasks.size) }
      plan.places[rng.below(line.tasks.size)] = if rng.chance(0.9) { place } else { none }
    }
  }

  for bench in all_benches {
    for turn, task in tasks_at(plan, bench) { plan.places[task] = Place { bench, turn } }
  }
}

pub fn tasks_at(plan: OldPlan, bench: Int) -> List<Size> {
  List
    .filled_by(plan.places.size, task => Size(task))
    .filter(task => plan.places[task] is some(place) and place.bench == bench)
    .sorted_by(task => plan.places[task]?.turn else panic("it has a place"))
}

pub fn file_of_plan(plan: OldPlan, line: Line, seed: Int) -> Text {
  var typist = Typist { rng: random.stream(seed, 3) }, rows = List<Text>()
  for bench in 1..=line.floor.bench_count {
    var names = List<Text>()
    for at, worker in line.workers {
      if plan.benches[at].has(Bench(bench)) { names.push(worker.name) }
    }

    ids = tasks_at(plan, bench).map(task => typist.any_case(line.tasks[task].id))
    if names.is_empty() and ids.is_empty() and typist.rng.chance(0.7) { continue }
    rows.push(typist.row(["{bench}", typist.list(names), ids.join(", ")]))
  }

  typist.section("plan", rows).join(if typist.rng.chance(0.5) { "\n" } else { "\r\n" })
}

type Typist { rng: random.Rng }

fn Typist.settings(edit self, line: Line) -> List<Text> {
  floor = line.floor
  var rows: List<Text> = [
    @row([@any_case("shape"), @any_case(floor.shape.name)]),
    @row([@any_case("benches"), "{floor.bench_count}"]),
    @row([@any_case("walk"), @seconds(floor.walk)]),
  ]

  if floor.shape is :u or floor.cross > 0 { rows.push(@row(["cross", @seconds(floor.cross)])) }
  if line.max_crew != 2 or @rng.chance(0.5) { rows.push(@row(["crew", "{line.max_crew}"])) }
  if not line.product.is_empty() { rows.push(@row(["product", line.product])) }
  rows
}

fn Typist.equipment(edit self, machine: Equipment) -> Text {
  @row([machine.name, @list(machine.benches.map(bench => "{bench}"))])
}

fn Typist.task(edit self, line: Line, task: Task) -> Text {
  @row([
    task.id,
    task.name,
    @seconds(task.time),
    @list(task.after.map(earlier => line.tasks[earlier].id)),
    @list(task.skills),
    @any_case(task.equipment.map(kind => line.equipment[kind].name) else ""),
  ])
}

fn Typist.worker(edit self, worker: Worker) -> Text { @row([worker.name, @list(worker.skills)]) }

fn Typist.section(edit self, heading: Str, take rows: List<Text>) -> List<Text> {
  if @rng.chance(0.5) { rows.push("# t0 | is only a comment") }
  if @rng.chance(0.5) { rows.push("") }
  @rng.shuffle(edit rows)
  rows.insert(0, "[{@any_case(heading)}]")
  rows
}

fn Typist.row(edit self, cells: List<Text>) -> Text {
  row = cells.join(["|", " | ", "\t|  "][@rng.below(3)])
  if @rng.chance(0.3) { unicode.nfd(row) } else { row }
}

fn Typist.list(edit self, items: [Text]) -> Text {
  var typed = items.map(item => @any_case(item))
  @rng.shuffle(edit typed)
  typed.join(if @rng.chance(0.5) { "," } else { ", " })
}

fn Typist.any_case(edit self, word: Str) -> Text {
  if @rng.chance(0.3) { unicode.upper(word) } else { word }
}

fn Typist.seconds(edit self, time: Int) -> Text {
  point = if @rng.chance(0.5) { "." } else { "," }
  is_brief = @rng.chance(0.7)
  if is_brief and time % 100 == 0 { return "{time / 100}" }
  if is_brief and time % 10 == 0 { return "{time / 100}{point}{time % 100 / 10}" }
  "{time / 100}{point}{(time % 100).zero_pad(2)}"
}
