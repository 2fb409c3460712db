// Measures how far a station is from keeping the rules at a target pace, so that a search can tell
// a near miss from a wide one. The figures only steer it, and were found by trial on made-up lines.
import ./floor { Bench }
import ./line { Line }
import ./pace
import ./sketch { Station }

// These are beside the overtime, which is counted in tasks of average length.
const fault_weight = 2.0
const wrong_crew_weight = 1.5
const lateness_weight = 0.15
const squared_overtime_weight = 0.3

// A bench weighs more for as long as its station is strained. Otherwise, the last of the overtime
// would stay where it is, and never be passed along to a station with time to spare.
const pressure_step = 0.2
const pressure_kept_while_strained = 0.9995
const pressure_kept_at_ease = 0.98

pub type Gauge {
  pub target: Int,
  average_task: F64,
  pressures: List<F64>,  // at each bench, beyond the usual 1
}

pub fn Gauge.new(line: Line, target: Int) -> Gauge {
  Gauge {
    target,
    average_task: F64(line.tasks.sum(task => task.time)) / F64(line.tasks.size),
    pressures: List.filled(line.floor.bench_count + 1, 0.0),
  }
}

// Returns 0 if nothing is wrong.
pub fn Gauge.strain(self, station: Station) -> F64 {
  bench = station.benches.first() else return 0.0
  people = station.crew.size
  people_off = (people - pace.people_for(station.longest_task, @target)).abs()
  late_by = if people == 0 { station.pace } else { max(station.pace - @target, 0) * people }
  overtime = F64(late_by) / @average_task
  var strain = fault_weight * F64(station.tally.faults) + wrong_crew_weight * F64(people_off)
  if late_by > 0 {
    strain += lateness_weight + overtime + squared_overtime_weight * overtime * overtime
  }

  strain * (1.0 + @pressures[bench])
}

pub fn Gauge.press(edit self, bench: Bench, is_strained: Bool, is_line_at_ease: Bool) {
  edit pressure = @pressures[bench]
  pressure *= if is_line_at_ease { pressure_kept_at_ease } else { pressure_kept_while_strained }
  if is_strained { pressure += pressure_step }
}
