// Writes a plan for people: a summary for the line leader, and then a card for each station.
import unicode
import ./balance { Balanced }
import ./line { Line, Worker }
import ./pace { Step }
import ./plan { Plan }

type Seconds = Decimal(2)
type Units = Decimal(1)

pub fn seconds(time: Int) -> Text { Seconds.units(time).text() }

pub fn report(balanced: Balanced) -> Text {
  plan = balanced.plan

  // The cards are numbered in the order that the product first reaches them.
  stations = Set.of(plan.layout.route.map(step => step.station)).keys()
  var parts: List<Text> = [
    heading(plan.line),
    summary(balanced, stations),
    overview(plan, stations),
  ]
  for at, station in stations { parts.push(card(plan, station, at + 1)) }
  parts.join("\n")
}

fn heading(line: Line) -> Text {
  shape = if line.floor.shape is :u { "U-shaped" } else { "Straight" }
  absent = line.workers.filter(worker => not worker.is_present)
  var text = if line.product.is_empty() { "" } else { "{line.product}\n" }
  text.add(
    "{shape} line, {line.workers.size - absent.size} of {line.workers.size.with_noun("worker", "workers")} present\n"
  )
  if not absent.is_empty() { text.add("Absent: {names(absent)}\n") }
  text
}

fn summary(balanced: Balanced, stations: [Size]) -> Text {
  plan = balanced.plan
  var slowest = List<Text>()
  for at, station in stations {
    if plan.timings[station].pace == plan.pace { slowest.push("{at + 1}") }
  }

  noun = if slowest.size == 1 { "station" } else { "stations" }
  var text = "Output: {Units.units(pace.tenths_per_hour(plan.pace))} units an hour\n"
  text.add("Pace: a unit every {seconds(plan.pace)} s, set by {noun} {slowest.join(", ")}\n")
  if balanced.pace_bound == plan.pace {
    text.add("No faster plan exists.\n")
  } else {
    text.add(
      "This is the fastest plan found. None can be faster than {seconds(balanced.pace_bound)} s.\n"
    )
  }

  var spare = List<Worker>()
  for at, worker in plan.line.workers {
    if worker.is_present and not plan.layout.crews.any(crew => crew.has(at)) { spare.push(worker) }
  }

  if not spare.is_empty() { text.add("Free for other work: {names(spare)}\n") }
  text
}

fn overview(plan: Plan, stations: [Size]) -> Text {
  var rows: List<List<Text>> = [["Station", "Workers", "Benches", "Work", "Walking", "Pace"]]
  for at, station in stations {
    timing = plan.timings[station]
    benches = Set.of(plan.layout.steps_at(station).map(step => "{step.bench}")).keys()
    rows.push([
      "{at + 1}",
      crew_names(plan, station),
      benches.join(", "),
      seconds(timing.work),
      seconds(timing.walking),
      seconds(timing.pace),
    ])
  }

  unicode.format_table(rows, [:right, :left, :left, :right, :right, :right])
}

fn card(plan: Plan, station: Size, number: Int) -> Text {
  line = plan.line
  steps = plan.layout.steps_at(station)
  people = plan.layout.crews[station].size
  var text = "{"-".repeat(72)}\nSTATION {number}: {crew_names(plan, station)}\n"
  if people > 1 {
    text.add("Take units in turn. Each of you does every task on your own unit.\n")
  }

  if steps.any(step => line.floor.arm_of(step.bench) != line.floor.arm_of(steps[0].bench)) {
    text.add("Serve both arms: one unit on the way out, then another on the way back.\n")
  }

  heads: List<Text> = ["Bench", "Task", "Seconds", "What to do"]
  text.add(unicode.format_table([heads] + steps.map(step => task_row(line, step)), [
    :right,
    :left,
    :right,
  ]))

  timing = plan.timings[station]
  round = timing.work + timing.walking
  text.add(
    "Work {seconds(timing.work)} s + walking {seconds(timing.walking)} s = {seconds(round)} s"
  )
  if people > 1 { text.add(" each, so a unit every {seconds(timing.pace)} s") }
  text.add("\n")
  text
}

fn task_row(line: Line, step: Step) -> List<Text> {
  task = line.tasks[step.task]
  machine = task.equipment.map(kind => " [{line.equipment[kind].name}]") else ""
  ["{step.bench}", task.id, seconds(task.time), "{task.name}{machine}".trim()]
}

fn crew_names(plan: Plan, station: Size) -> Text {
  names(plan.layout.crews[station].map(worker => plan.line.workers[worker]))
}

pub fn names(workers: [Worker]) -> Text { workers.map(worker => worker.name).join(", ") }
