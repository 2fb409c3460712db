import ./floor { Floor }
import ./line { Equipment, Task }

const sample = Line {
  floor: Floor { shape: :u, bench_count: 6, walk: 100, cross: 150 },
  equipment: [Equipment { name: "tester", benches: [2, 3, 3] }],
  tasks: [
    Task { id: "fit", time: 401 },
    Task { id: "flash", time: 1000, equipment: 0 },
    Task { id: "test", time: 600, equipment: 0 },
  ],
  workers: [],
}

// Times a station whose first task is at the first of these benches, and so on.
fn timing_at(benches: [Bench], people: Int) -> Timing {
  steps = List.filled_by(benches.size, task => Step { task, bench: benches[task], station: 0 })
  station_timing(sample, steps, people)
}

test "a station's pace is its work and its walking" {
  expect timing_at([1], 1) == Timing { work: 401, walking: 0, pace: 401 }
  expect timing_at([1, 2], 1) == Timing { work: 1401, walking: 200, pace: 1601 }
  expect timing_at([6, 2], 1) == Timing { work: 1401, walking: 500, pace: 1901 }
}

test "two people halve the pace, which is rounded up" {
  expect timing_at([1], 2).pace == 201
  expect timing_at([3, 3, 3], 2).pace == 1001
}

test "two people can't use one machine at once" {
  expect timing_at([2, 2], 2).pace == 1000
  expect timing_at([2, 2, 2], 2).pace == 1600
  expect timing_at([2, 2, 3], 2).pace == 1101
}

test "the slowest station sets the hourly output" {
  expect line_pace([timing_at([1], 1), timing_at([1, 2], 1), timing_at([1], 2)]) == 1601
  expect tenths_per_hour(3000) == 1200
  expect tenths_per_hour(1601) == 2248
  expect tenths_per_hour(2 * hour) == 5
}

expect [people_for(999, 1000), people_for(1000, 1000), people_for(1001, 1000)] == [1, 1, 2]
