// How often a station, and so the line, can finish a unit.
//
// Each worker at a station does all of its tasks on one unit, and walks the whole round. If there
// are two of them, they take alternate units.
import ./floor { Bench }
import ./line { Line }

// A task, done at a bench, by the crew of a station.
pub data Step { task: Size, bench: Bench, station: Size }

pub data Timing {
  work: Int,     // for one unit
  walking: Int,  // for one unit
  pace: Int,     // between one finished unit and the next
}

pub const hour = 60 * 60 * 100

// A crew's work and walking for one unit.
pub spec fn unit_time(line: Line, steps: [Step]) -> Int {
  steps.sum(step => line.tasks[step.task].time)
    + line.floor.round_trip(steps.map(step => step.bench))
}

// How long one unit occupies the machines of this kind at this bench.
pub spec fn machine_time(line: Line, steps: [Step], kind: Size, bench: Bench) -> Int {
  steps.sum(step => {
    task = line.tasks[step.task]
    if step.bench == bench and task.equipment == kind { Int(task.time) } else { 0 }
  })
}

// A machine takes one unit at a time.
pub spec fn machines_keep_up(line: Line, steps: [Step], step: Step, pace: Int) -> Bool {
  line.tasks[step.task].equipment is not some(kind)
    or machine_time(line, steps, kind, step.bench)
      <= pace * line.equipment[kind].benches.count_of(step.bench)
}

// At this pace, the crew has time for its work and its walking, and no machine falls behind.
pub spec fn keeps_up(line: Line, steps: [Step], people: Int, pace: Int) -> Bool {
  unit_time(line, steps) <= pace * people
    and every step in steps { machines_keep_up(line, steps, step, pace) }
}

// Times a station that has these steps and this many people.
pub fn station_timing(line: Line, steps: [Step], people: Int) -> Timing {
  require people >= 1
  claim result.work == steps.sum(step => line.tasks[step.task].time)
  claim result.walking == line.floor.round_trip(steps.map(step => step.bench))

  // The station can keep up, and couldn't go a hundredth of a second faster.
  claim keeps_up(line, steps, people, result.pace)
  claim not keeps_up(line, steps, people, result.pace - 1)

  work = steps.sum(step => line.tasks[step.task].time)
  walking = line.floor.round_trip(steps.map(step => step.bench))
  var pace = (work + walking).ceil_div(people)
  for at, step in steps {
    invariant pace * people >= work + walking
    invariant every done in steps[..at] { machines_keep_up(line, steps, done, pace) }
    invariant (pace - 1) * people < work + walking
      or any done in steps[..at] { not machines_keep_up(line, steps, done, pace - 1) }

    pace = max(pace, machine_pace(line, steps, step))
  }

  Timing { work, walking, pace }
}

// Returns the fastest pace that this step's machines allow, or 0 if it needs none. More people
// don't make a machine any faster.
pub fn machine_pace(line: Line, steps: [Step], step: Step) -> Int {
  claim if line.tasks[step.task].equipment is none {
    result == 0
  } else {
    every pace: Int {
      machines_keep_up(line, steps, step, pace) == (pace >= result)
    }
  }

  kind = line.tasks[step.task].equipment else return 0
  busy = steps.sum(other => {
    task = line.tasks[other.task]
    if other.bench == step.bench and task.equipment == kind { Int(task.time) } else { 0 }
  })

  busy.ceil_div(line.equipment[kind].machines_at(step.bench))
}

// Returns the pace of the slowest station.
pub fn line_pace(timings: [Timing]) -> Int {
  require not timings.is_empty()
  claim every timing in timings { timing.pace <= result }
  claim any timing in timings { timing.pace == result }

  timings.map(timing => timing.pace).max() else panic("there is a station")
}

// Returns the hourly output in tenths of a unit. It's rounded down, since it will be taken as a
// target.
pub fn tenths_per_hour(pace: Int) -> Int {
  require pace >= 1
  claim result * pace <= 36_000 * 100 < (result + 1) * pace

  10 * hour / pace
}

// Returns how many people it takes for a task of this length to keep up with the pace.
pub fn people_for(time: Int, pace: Int) -> Int {
  require time >= 1, pace >= 1
  claim (result - 1) * pace < time <= result * pace

  time.ceil_div(pace)
}
