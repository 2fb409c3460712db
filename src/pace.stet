// How often a station, and so the line, can finish a unit.
//
// Each worker at a station does all of its tasks on one unit, and walks the whole round. If there
// are two of them, they take alternate units.
import ./floor { Bench }
import ./line { Line }

// A task, done at a bench, by the crew of a station.
pub data Step { task: Size, bench: Bench, station: Size }

pub data Timing {
  work: Int,     // for one unit
  walking: Int,  // for one unit
  pace: Int,     // between one finished unit and the next
}

pub const hour = 60 * 60 * 100

// Times a station that has these steps and this many people.
pub fn station_timing(line: Line, steps: [Step], people: Int) -> Timing {
  require people >= 1
  claim result.work == steps.sum(step => line.tasks[step.task].time)
  claim result.walking == line.floor.round_trip(steps.map(step => step.bench))

  // The crew can keep up, walking included, and so can each machine.
  claim result.pace * people >= result.work + result.walking
  claim every step in steps { result.pace >= machine_pace(line, steps, step) }

  // One of them couldn't go a hundredth of a second faster.
  claim (result.pace - 1) * people < result.work + result.walking
    or any step in steps { result.pace == machine_pace(line, steps, step) }

  work = steps.sum(step => line.tasks[step.task].time)
  walking = line.floor.round_trip(steps.map(step => step.bench))
  var pace = (work + walking).ceil_div(people)
  for step in steps { pace = max(pace, machine_pace(line, steps, step)) }
  Timing { work, walking, pace }
}

// Returns the fastest pace that this step's machines allow, or 0 if it needs none. More people
// don't make a machine any faster.
pub fn machine_pace(line: Line, steps: [Step], step: Step) -> Int {
  kind = line.tasks[step.task].equipment else return 0
  busy = steps.sum(other => {
    task = line.tasks[other.task]
    if other.bench == step.bench and task.equipment == kind { Int(task.time) } else { 0 }
  })

  busy.ceil_div(line.equipment[kind].machines_at(step.bench))
}

// Returns the pace of the slowest station.
pub fn line_pace(timings: [Timing]) -> Int {
  require not timings.is_empty()
  claim every timing in timings { timing.pace <= result }
  claim any timing in timings { timing.pace == result }

  timings.map(timing => timing.pace).max() else panic("there is a station")
}

// Returns the hourly output in tenths of a unit. It's rounded down, since it will be taken as a
// target.
pub fn tenths_per_hour(pace: Int) -> Int {
  require pace >= 1
  claim result * pace <= 36_000 * 100 < (result + 1) * pace

  10 * hour / pace
}

// Returns how many people it takes for a task of this length to keep up with the pace.
pub fn people_for(time: Int, pace: Int) -> Int {
  require time >= 1, pace >= 1
  claim (result - 1) * pace < time <= result * pace

  time.ceil_div(pace)
}
