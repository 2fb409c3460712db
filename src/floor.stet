// Where the benches stand, and how long it takes to walk among them.
//
// Benches are numbered from 1, in the order that the product passes them. A U folds that row in
// two, so that the last bench faces the first. A straight line has only the outward arm.
//
//     column    1  2  3  4
//     outward   1  2  3  4
//     homeward  7  6  5

// The limits are far beyond any real line. They keep every sum inside an Int.
pub const max_time = 24 * 60 * 60 * 100
pub const max_benches = 100_000

// All times in this program are whole hundredths of a second.
pub type Time = Int where 0 <= it <= max_time
pub type Bench = Int where 1 <= it <= max_benches

pub type Shape = straight | u
pub type Arm = outward | homeward

pub data Floor {
  shape: Shape,
  bench_count: Bench,
  walk: Time,       // from a bench to the one beside it
  cross: Time = 0,  // from a bench to the one that faces it
}

pub fn Floor.arm_length(self, arm: Arm) -> Int {
  homeward = if @shape is :u { @bench_count / 2 } else { 0 }
  if arm is :homeward { homeward } else { @bench_count - homeward }
}

pub fn Floor.arm_of(self, bench: Bench) -> Arm {
  claim (result is :homeward) == (@shape is :u and 2 * bench > @bench_count + 1)

  if bench <= @arm_length(:outward) or @shape is :straight { :outward } else { :homeward }
}

// Counts from the open end of the U, or from the start of a straight line.
pub fn Floor.column_of(self, bench: Bench) -> Int {
  claim result == if @shape is :u { min(bench, @bench_count + 1 - bench) } else { bench }

  if @arm_of(bench) is :outward { bench } else { @bench_count + 1 - bench }
}

pub fn Floor.bench_at(self, arm: Arm, column: Int) -> Bench {
  require 1 <= column <= @arm_length(arm)
  claim @arm_of(result) == arm and @column_of(result) == column

  if arm is :outward { column } else { @bench_count + 1 - column }
}

pub spec fn Floor.distance(self, from: Bench, to: Bench) -> Int {
  along = (@column_of(from) - @column_of(to)).abs() * @walk
  if @arm_of(from) == @arm_of(to) { along } else { along + @cross }
}

// The time to walk from the first of these benches to each of the others in turn.
spec fn Floor.path(self, benches: [Bench]) -> Int {
  if benches.size < 2 { return 0 }
  last = benches.size - 1
  @path(benches[..last]) + @distance(benches[last - 1], benches[last])
}

// The same, and then back to the first.
pub spec fn Floor.tour(self, benches: [Bench]) -> Int {
  if benches.is_empty() {
    0
  } else {
    @path(benches) + @distance(benches[benches.size - 1], benches[0])
  }
}

// The way there and back along the line between two of a station's benches, and two crossings if
// it's on both arms.
pub spec fn Floor.round_between(self, benches: [Bench], from: Bench, to: Bench) -> Int {
  crosses = any bench in benches { @arm_of(bench) != @arm_of(benches[0]) }
  2 * (@column_of(to) - @column_of(from)) * @walk + if crosses { 2 * @cross } else { 0 }
}

// Returns the time of one round that visits all of these benches and ends where it began.
pub fn Floor.round_trip(self, benches: [Bench]) -> Int {
  claim result >= 0

  // Nobody is expected to get to another bench and back in less time than it takes.
  claim every from in benches {
    every to in benches { result >= 2 * @distance(from, to) }
  }

  // Someone who stays at one bench isn't charged for walking.
  claim if every bench in benches { bench == benches[0] } { result == 0 }

  // It's exactly the round between the two that are furthest apart.
  claim every from in benches {
    every to in benches { result >= @round_between(benches, from, to) }
  }

  claim benches.is_empty() or any from in benches {
    any to in benches { result == @round_between(benches, from, to) }
  }

  // Nobody is charged for more than it takes to walk to each bench in turn, in whatever order.
  claim result <= @tour(benches)

  first = benches.first() else return 0
  var nearest = @column_of(first), furthest = nearest, crosses = false
  for at, bench in benches {
    invariant every seen in benches[..at] {
      nearest <= @column_of(seen) <= furthest and (crosses or @arm_of(seen) == @arm_of(first))
    }

    invariant nearest == @column_of(first)
      or any seen in benches[..at] { nearest == @column_of(seen) }
    invariant furthest == @column_of(first)
      or any seen in benches[..at] { furthest == @column_of(seen) }
    invariant crosses == any seen in benches[..at] { @arm_of(seen) != @arm_of(first) }
    invariant nearest <= @column_of(first) <= furthest
    invariant 2 * (furthest - nearest) * @walk + (if crosses { 2 * @cross } else { 0 })
      <= @tour(benches[..at])

    nearest = min(nearest, @column_of(bench))
    furthest = max(furthest, @column_of(bench))
    if @arm_of(bench) != @arm_of(first) { crosses = true }
  }

  2 * (furthest - nearest) * @walk + if crosses { 2 * @cross } else { 0 }
}
