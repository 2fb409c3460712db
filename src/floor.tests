const straight = Floor { shape: :straight, bench_count: 7, walk: 100 }
const folded = Floor { shape: :u, bench_count: 7, walk: 100, cross: 150 }

test "a straight line is walked to the furthest bench and back" {
  expect straight.round_trip([]) == 0
  expect straight.round_trip([3, 3]) == 0
  expect straight.round_trip([2, 3, 5]) == 600
  expect straight.round_trip([7, 1]) == 1200
}

test "the last bench of a U faces the first" {
  expect folded.round_trip([1, 7]) == 300
  expect folded.round_trip([1, 6]) == 500
  expect folded.round_trip([1, 2, 6, 7]) == 500
  expect folded.round_trip([5, 7]) == 400
}

test "the outward arm has the odd bench" {
  expect folded.arm_length(:outward) == 4 and folded.arm_length(:homeward) == 3
  expect folded.bench_at(:outward, 4) == 4 and folded.bench_at(:homeward, 3) == 5
  expect folded.round_trip([4, 5]) == 500
}
