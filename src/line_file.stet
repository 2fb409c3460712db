// Reads a line from its file. README.md describes the format.
import graph
import ./floor { Bench, Floor, Shape, Time }
import ./line { CrewSize, Equipment, Line, Task, TaskTime, Worker }
import ./sheet { Mistake, Row }
import ./spelling

pub fn read_line(text: Str) -> Line {
  rows = sheet.rows(text)
  settings = read_settings(rows.filter(row => row.section is :line))
  floor_plan = settings.floor()

  equipment_rows = rows.filter(row => row.section is :equipment)
  equipment_names = index_names(equipment_rows)
  equipment = equipment_rows.map(row => read_equipment(row, floor_plan))

  var skills = Skills {}
  task_rows = rows.filter(row => row.section is :tasks)
  if task_rows.is_empty() { fail Mistake { message: "[tasks] has no tasks" } }
  task_ids = index_names(task_rows)
  tasks = task_rows.map(row => read_task(row, task_ids, equipment_names, edit skills))

  worker_rows = rows.filter(row => row.section is :workers)
  if worker_rows.is_empty() { fail Mistake { message: "[workers] has no workers" } }
  _ = index_names(worker_rows)
  workers = worker_rows.map(row => Worker { name: row.cells[0], skills: skills.read(row, 1) })

  Line {
    product: settings.rows.get(:product).map(row => row.cells[1]) else "",
    floor: floor_plan,
    max_crew: settings.max_crew(),
    equipment,
    tasks: prerequisites_first(tasks, task_rows),
    workers,
  }
}

type Setting = product | shape | benches | walk | cross | crew
type Settings { rows: Map<Setting, Row> }

fn read_settings(rows: [Row]) -> Settings {
  _ = index_names(rows)
  var settings = Settings { rows: Map() }
  for row in rows {
    setting = Setting.from_name(row.cells[0].lower_ascii())
      else fail row.mistake("expected product, shape, benches, walk, cross or crew")
    settings.rows[setting] = row
  }

  settings
}

fn Settings.required(self, setting: Setting) -> Row {
  @rows.get(setting) else fail Mistake { message: "[line] has no row for {setting.name}" }
}

fn Settings.floor(self) -> Floor {
  shape_row = @required(:shape)
  shape = Shape.from_name(shape_row.cells[1].lower_ascii())
    else fail shape_row.mistake("the shape has to be straight or u")
  benches_row = @required(:benches)
  bench_count = read_bench(benches_row.cells[1])
    else fail benches_row.mistake("benches has to be a number from 1 to {floor.max_benches}")
  walk = read_time(@required(:walk), 1)
  cross: Time = if shape is :u or @rows.has(:cross) { read_time(@required(:cross), 1) } else { 0 }
  Floor { shape, bench_count, walk, cross }
}

fn Settings.max_crew(self) -> CrewSize {
  row = @rows.get(:crew) else return line.default_max_crew
  if row.cells[1].to_int() is some(people) and people >= 1 { return people }
  fail row.mistake("crew has to be a number of people, 1 or more")
}

fn read_bench(cell: Str) -> Bench? { Bench.of(try cell.to_int()) }

pub fn read_bench_on(floor_plan: Floor, row: Row, item: Str) -> Bench {
  if read_bench(item) is some(bench) and bench <= floor_plan.bench_count { return bench }
  fail row.mistake("expected a bench from 1 to {floor_plan.bench_count}, but found \"{item}\"")
}

fn read_time(row: Row, column: Size) -> Time {
  cell = row.cells[column]
  sheet.read_seconds(cell) else fail row.mistake(
    "expected seconds such as 12.5, with at most two decimals and at most a day, but found \"{cell}\""
  )
}

// Returns each row's position by the name in its first cell, which has to be its own.
fn index_names(rows: [Row]) -> Map<Text, Size> {
  var positions = Map<Text, Size>()
  for at, row in rows {
    name = row.cells[0]
    if name.is_empty() { fail row.mistake("the first cell is empty") }
    if name.contains(",") { fail row.mistake("\"{name}\" can't have a comma in it") }
    key = spelling.key(name)
    if positions.get(key) is some(earlier) {
      fail row.mistake("\"{name}\" is already on line {rows[earlier].line_number}")
    }

    positions[key] = at
  }

  positions
}

fn read_equipment(row: Row, floor_plan: Floor) -> Equipment {
  benches = sheet.items(row.cells[1]).map(item => read_bench_on(floor_plan, row, item))
  if benches.is_empty() {
    fail row.mistake("\"{row.cells[0]}\" needs a bench to stand at")
  }

  Equipment { name: row.cells[0], benches: benches.sorted() }
}

// Gives each skill the spelling that it first had, so that the rest of the program can use `==`.
type Skills { spellings: Map<Text, Text> = Map() }

fn Skills.read(edit self, row: Row, column: Size) -> List<Text> {
  cell = row.cells[column]
  if has_note(cell) {
    fail row.mistake(
      "a comment needs a line of its own, and a skill can only have # before a digit"
    )
  }

  var skills = List<Text>()
  for item in sheet.items(cell) {
    skills.push_unique(@spellings.get_or_insert(spelling.key(item), item))
  }

  skills
}

// Any words can be a skill, so "pack  # not solder, test" would qualify someone to test. But
// "press #2" is only a number.
fn has_note(cell: Str) -> Bool {
  cell.split('#').list()[1..].any(rest => rest.get(0) is not some('0'..='9'))
}

fn read_task(
  row: Row,
  task_ids: Map<Text, Size>,
  equipment_names: Map<Text, Size>,
  edit skills: Skills,
) -> Task {
  time = TaskTime.of(read_time(row, 2)) else fail row.mistake("a task can't take 0 seconds")

  var after = List<Size>()
  for id in sheet.items(row.cells[3]) {
    earlier = task_ids.get(spelling.key(id)) else fail row.mistake("there's no task \"{id}\"")
    after.push_unique(earlier)
  }

  var equipment: Size? = none
  machine = row.cells[5]
  if not machine.is_empty() {
    kind = equipment_names.get(spelling.key(machine))
      else fail row.mistake("there's no \"{machine}\" under [equipment]")
    equipment = kind
  }

  Task {
    id: row.cells[0],
    name: row.cells[1],
    time,
    after,
    skills: skills.read(row, 4),
    equipment,
    line_number: row.line_number,
  }
}

// Moves tasks up the list where a task above needs them. The rest keep the file's order.
fn prerequisites_first(tasks: [Task], rows: [Row]) -> List<Task> {
  needs = graph.Graph.of(tasks, (edit edges, task) => {
    for earlier in task.after { edges.add(earlier) }
  })

  order = needs.reverse_toposort() catch cycle {
    first = cycle.nodes[0]
    circle = cycle.nodes.map(at => tasks[at].id).join(" after ")
    fail rows[first].mistake("these tasks wait for each other: {circle} after {tasks[first].id}")
  }

  var moved_to = List<Size>.filled(tasks.size, 0)
  for position, at in order { moved_to[at] = position }
  order.map(at => Task { ..tasks[at], after: tasks[at].after.map(earlier => moved_to[earlier]) })
}
