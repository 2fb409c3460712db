// Words the outcome for people: a summary for the line leader and a card for each station, or else
// the reason that there is no plan, and warnings of what may have been mistyped.
import unicode
import ./attendance
import ./balance { Balanced, NoPlan }
import ./changes { Changes }
import ./floor { Bench }
import ./line { Line, Task, Worker }
import ./pace { Step }
import ./plan { Plan }
import ./problem { Obstacle }
import ./relief { Spare }
import ./revise { Revised }

type Seconds = Decimal(2)
type Units = Decimal(1)

fn seconds(time: Int) -> Text { Seconds.units(time).text() }

fn output(line_pace: Int) -> Text { Units.units(pace.tenths_per_hour(line_pace)).text() }

pub fn report(balanced: Balanced, wants_relief: Bool = false) -> Text {
  pages(balanced.plan, verdict(balanced), none, wants_relief)
}

pub fn revision(revised: Revised, wants_relief: Bool = false) -> Text {
  var on_speed = if revised.faster_pace is some(faster) {
    "With more changes, the line can make {output(faster)} units an hour.\n"
  } else {
    verdict(revised.balanced)
  }

  if revised.short_of is some(asked) { on_speed.add("That's short of the {asked} asked for.\n") }
  pages(revised.balanced.plan, on_speed, revised.changes, wants_relief)
}

fn verdict(balanced: Balanced) -> Text {
  if balanced.pace_bound == balanced.plan.pace {
    "No faster plan exists.\n"
  } else {
    "This is the fastest plan found. None can be faster than {seconds(balanced.pace_bound)} s.\n"
  }
}

fn pages(plan: Plan, on_speed: Str, changes: Changes?, wants_relief: Bool) -> Text {
  // The cards are numbered in the order that the product first reaches them.
  stations = Set.of(plan.layout.route.map(step => step.station)).keys()
  spare = if wants_relief { relief.assign(plan, stations) } else { relief.assign(plan, []) }
  var parts: List<Text> = [heading(plan.line), summary(plan, on_speed, stations, spare)]
  if changes is some(found) { parts.push(change_list(plan.line, found)) }
  parts.push(overview(plan, stations))
  for at, station in stations { parts.push(card(plan, station, at + 1, spare)) }
  parts.join("\n")
}

fn heading(line: Line) -> Text {
  shape = if line.floor.shape is :u { "U-shaped" } else { "Straight" }
  absent = line.workers.filter(worker => not worker.is_present)
  var text = if line.product.is_empty() { "" } else { "{line.product}\n" }
  present = (line.workers.size - absent.size).with_commas()
  text.add(
    "{shape} line, {present} of {line.workers.size.with_noun("worker", "workers")} present\n"
  )
  if not absent.is_empty() { text.add("Absent: {names(absent)}\n") }
  text
}

fn summary(plan: Plan, on_speed: Str, stations: [Size], spare: Spare) -> Text {
  var slowest = List<Text>()
  for at, station in stations {
    if plan.timings[station].pace == plan.pace { slowest.push("{at + 1}") }
  }

  noun = if slowest.size == 1 { "station" } else { "stations" }
  var text = "Output: {output(plan.pace)} units an hour\n"
  text.add("Pace: a unit every {seconds(plan.pace)} s, set by {noun} {slowest.join(", ")}\n")
  text.add(on_speed)

  reliefs = spare.reliefs.map(posted => {
    at = stations.find(posted.station) else panic("a relief's station has a card")
    "{plan.line.workers[posted.worker].name} at station {at + 1}"
  })

  free = spare.free.map(worker => plan.line.workers[worker])
  if not reliefs.is_empty() { text.add("Relief: {reliefs.join(", ")}\n") }
  if not free.is_empty() { text.add("Free for other work: {names(free)}\n") }
  text
}

fn change_list(line: Line, changes: Changes) -> Text {
  var text = "Changes: {changes.count()}\n"
  for change in changes.workers {
    text.add("  {line.workers[change.worker].name}: {post(change.from)} -> {post(change.to)}\n")
  }

  for change in changes.tasks {
    from = change.from.map(bench => "bench {bench}") else "new"
    text.add("  {line.tasks[change.task].id}: {from} -> bench {change.to}\n")
  }

  text
}

fn post(benches: [Bench]) -> Text {
  match benches {
    [] => "free"
    [only] => "bench {only}"
    else => "benches {benches.map(bench => "{bench}").join(", ")}"
  }
}

fn overview(plan: Plan, stations: [Size]) -> Text {
  var rows: List<List<Text>> = [["Station", "Workers", "Benches", "Work", "Walking", "Pace"]]
  for at, station in stations {
    timing = plan.timings[station]
    benches = Set.of(plan.layout.steps_at(station).map(step => "{step.bench}")).keys()
    rows.push([
      "{at + 1}",
      crew_names(plan, station),
      benches.join(", "),
      seconds(timing.work),
      seconds(timing.walking),
      seconds(timing.pace),
    ])
  }

  unicode.format_table(rows, [:right, :left, :left, :right, :right, :right])
}

fn card(plan: Plan, station: Size, number: Int, spare: Spare) -> Text {
  line = plan.line
  steps = plan.layout.steps_at(station)
  people = plan.layout.crews[station].size
  var text = "{"-".repeat(72)}\nSTATION {number}: {crew_names(plan, station)}\n"
  if people > 1 {
    text.add("Take units in turn. Each of you does every task on your own unit.\n")
  }

  if steps.any(step => line.floor.arm_of(step.bench) != line.floor.arm_of(steps[0].bench)) {
    text.add("Serve both arms: one unit on the way out, then another on the way back.\n")
  }

  heads: List<Text> = ["Bench", "Task", "Seconds", "What to do"]
  text.add(unicode.format_table([heads] + steps.map(step => task_row(line, step)), [
    :right,
    :left,
    :right,
  ]))

  timing = plan.timings[station]
  round = timing.work + timing.walking
  text.add(
    "Work {seconds(timing.work)} s + walking {seconds(timing.walking)} s = {seconds(round)} s"
  )
  if people > 1 { text.add(" each, so a unit every {seconds(timing.pace)} s") }
  text.add("\n")
  if spare.reliefs.first_where(posted => posted.station == station) is some(posted) {
    text.add("Relief: {line.workers[posted.worker].name}\n")
  }

  text
}

fn task_row(line: Line, step: Step) -> List<Text> {
  task = line.tasks[step.task]
  machine = task.equipment.map(kind => " [{line.equipment[kind].name}]") else ""
  ["{step.bench}", task.id, seconds(task.time), "{task.name}{machine}".trim()]
}

fn crew_names(plan: Plan, station: Size) -> Text {
  names(plan.layout.crews[station].map(worker => plan.line.workers[worker]))
}

fn names(workers: [Worker]) -> Text { workers.map(worker => worker.name).join(", ") }

pub fn obstacle(line: Line, found: Obstacle) -> Text {
  match found {
    :nobody_present => "no plan exists: nobody is present"
    :nobody_qualified(tasks) => {
      var text = "no plan exists: nobody present is qualified for"
      for at in tasks { text.add("\n  {uncovered_task(line, line.tasks[at])}") }
      text
    }
    :equipment_too_early(at, first_bench) => {
      task = line.tasks[at]
      machine = line.equipment[task.equipment else panic("only a machine can be too early")]
      "no plan exists: {task.label()} can't be done before bench {first_bench}, because of its "
        + "prerequisites' equipment, but there's no {machine.name} there or later"
    }
  }
}

fn uncovered_task(line: Line, task: Task) -> Text {
  away = line.workers.filter(worker => worker.is_qualified_for(task))
  who = if away.is_empty() { "no such worker is listed" } else { "absent: {names(away)}" }
  "{task.label()}, which needs {task.skills.join(" and ")} ({who})"
}

pub fn no_plan(reason: NoPlan) -> Text {
  match reason {
    :impossible => "no plan exists: someone is qualified for each task, but with these people and "
      + "benches the tasks can't be kept in order unless two stations share a bench or cross paths"
    :not_found => "no plan was found, though one may exist: try a higher --effort"
  }
}

pub fn warnings(line: Line) -> List<Text> {
  var found = attendance.namesakes(line.workers).map(alike => {
    "{alike.absent} is marked absent, but not {alike.present.join(" or ")}"
  })

  skills = line.unneeded_skills().map((skill, names) => "\"{skill}\" ({names.join(", ")})")
  if not skills.is_empty() { found.push("no task needs {skills.join(", ")}") }
  found
}
