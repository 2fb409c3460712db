// Makes small edits to a sketch at random, of the kinds that a line leader would try.
import random
import ./floor { Bench }
import ./sketch { Move, Sketch }

const max_dragged = 6

pub type Nudger {
  pub sketch: Sketch,
  pub rng: random.Rng,
  present: List<Size>,
  undoing: List<Move> = [],
  grown: List<Size> = [],  // the stations that the edit has given a bench
}

pub fn Nudger.new(take sketch: Sketch, take rng: random.Rng) -> Nudger {
  Nudger { present: sketch.problem.line.present(), sketch, rng }
}

// Edits the sketch at or near this task. Paths may then meet.
pub fn Nudger.nudge(edit self, task: Size) {
  @undoing.clear()
  @grown.clear()
  @sketch.effort += 15
  bench = @sketch.benches[task]
  match @rng.below(20) {
    0..=9 => @move_tasks(task)
    10 => @move_bench(bench)
    11 | 12 => @hand_over(bench)
    else => @change_crew(task)
  }

  @sketch.recount()
}

pub fn Nudger.are_paths_apart(edit self) -> Bool {
  @sketch.effort += 2 * @grown.size * @sketch.station_count()
  @grown.all(station => @sketch.is_apart(station))
}

pub fn Nudger.undo(edit self) {
  while @undoing.pop() is some(move) { _ = @sketch.apply(move) }
  @sketch.recount()
}

fn Nudger.apply(edit self, move: Move) {
  match move {
    :task(_, to) if @sketch.tasks_at[to].is_empty() => @grown.push(@sketch.owners[to])
    :bench(_, to) => @grown.push(to)
    else => {}
  }

  @undoing.push(@sketch.apply(move))
}

fn pick(items: [Size], edit rng: random.Rng) -> Size { items[rng.below(items.size)] }

// Moves a task, and takes along those that would otherwise be on the wrong side of it, if they're
// few. A move across a U could take half the line.
fn Nudger.shift(edit self, task: Size, to: Bench) {
  @apply(:task(task, to))
  if @sketch.disorder == 0 { return }

  var moved: List<Size> = [task], followed = 0
  while followed < moved.size and moved.size <= max_dragged {
    next = moved[followed]
    followed += 1
    dragged = @sketch.problem.line.tasks[next].after.filter(
      earlier => @sketch.benches[earlier] > to
    ) + @sketch.problem.facts[next].followers.filter(later => @sketch.benches[later] < to)
    for other in dragged { @apply(:task(other, to)) }
    moved.extend(dragged)
    @sketch.effort += 10
  }
}

// Moves a task, and perhaps makes room for it, by sending another back or further on.
fn Nudger.move_tasks(edit self, task: Size) {
  from = @sketch.benches[task]
  to = @destination(task)
  if to == from { return }
  if @sketch.tasks_at[to].is_empty() {
    @find_owner(to, task)
    @shift(task, to)
    return
  }

  other = pick(@sketch.tasks_at[to], edit @rng)
  @shift(task, to)
  match @rng.below(4) {
    0 => @shift(other, from)
    1 => @move_tasks(other)
    else => {}
  }
}

// Moves all of a bench's tasks together.
fn Nudger.move_bench(edit self, from: Bench) {
  tasks = copy @sketch.tasks_at[from]
  task = pick(tasks, edit @rng)
  to = @destination(task)
  if to == from { return }
  if @sketch.tasks_at[to].is_empty() { @find_owner(to, task) }
  for each_task in tasks { @shift(each_task, to) }
}

// Returns the task's own bench if it has no better idea.
fn Nudger.destination(edit self, task: Size) -> Bench {
  problem = @sketch.problem
  bench = @sketch.benches[task]
  if @sketch.usual.bench_of(task) is some(home) and home != bench and @rng.below(3) == 0 {
    return home
  }

  if problem.line.tasks[task].equipment is some(kind) {
    return problem.sites[kind][@rng.below(problem.sites[kind].size)].bench
  }

  var first = 1, last = Int(problem.line.floor.bench_count)
  for earlier in problem.line.tasks[task].after { first = max(first, @sketch.benches[earlier]) }
  for later in problem.facts[task].followers { last = min(last, @sketch.benches[later]) }
  match @rng.below(4) {
    0 => @neighbor(bench)
    1 => if @rng.below(2) == 0 { first } else { last }
    else => @rng.between(min(first, last), max(first, last))
  }
}

// Returns a bench nearby, on either arm.
fn Nudger.neighbor(edit self, bench: Bench) -> Bench {
  floor = @sketch.problem.line.floor
  is_across = floor.shape is :u and @rng.below(4) == 0
  other = if is_across {
    floor.bench_count + 1 - bench + @rng.between(-1, 1)
  } else {
    bench + [-2, -1, -1, 1, 1, 2][@rng.below(6)]
  }

  if 1 <= other <= floor.bench_count { other } else { bench }
}

// Finds a station for an empty bench that this task is coming to.
fn Nudger.find_owner(edit self, bench: Bench, task: Size) {
  match @rng.below(4) {
    0 => {}
    1 => @apply(:bench(bench, @sketch.owners[@sketch.benches[task]]))
    else => @reassign(bench, task)
  }
}

fn Nudger.hand_over(edit self, bench: Bench) {
  station = @sketch.owners[bench]
  @reassign(bench, pick(@sketch.tasks_at[bench], edit @rng))

  // A crew that's left with nothing may go along with its bench.
  left = @sketch.stations[station]
  if left.benches.is_empty() and not left.crew.is_empty() and @rng.below(3) == 0 {
    @apply(:worker(left.crew[0], @sketch.owners[bench]))
  }
}

// Gives a bench to a neighbor's station, or to a new one.
fn Nudger.reassign(edit self, bench: Bench, task: Size) {
  if @rng.below(2) == 0 {
    @apply(:bench(bench, @sketch.owners[@neighbor(bench)]))
  } else {
    station = @unused_station()
    @apply(:worker(@recruit(task), station))
    @apply(:bench(bench, station))
  }
}

// Sends someone away from this task's station, or brings someone in, or both.
fn Nudger.change_crew(edit self, task: Size) {
  station = @sketch.owners[@sketch.benches[task]]
  leaver = @rng.choice(@sketch.stations[station].crew)
  if leaver is some(worker) and @rng.below(4) == 0 {
    @send_home(worker)
    return
  }

  newcomer = @recruit(task)
  vacated = @sketch.posts[newcomer]
  if vacated == station { return }
  @apply(:worker(newcomer, station))
  if leaver is some(worker) {
    match @rng.below(4) {
      0 => {}
      1 => @send_home(worker)
      else => @apply(:worker(worker, vacated))
    }
  }

  // Someone else may fill the gap.
  gap = @sketch.stations[vacated]
  if gap.crew.is_empty() and not gap.benches.is_empty() and @rng.below(2) == 0 {
    @apply(:worker(@recruit(@sketch.tasks_at[gap.benches[0]][0]), vacated))
  }
}

// Sends a worker back to their old bench, or frees them.
fn Nudger.send_home(edit self, worker: Size) {
  home = @sketch.usual.benches[worker].first().map(bench => @sketch.owners[bench])
  station = if home is some(own) and own != @sketch.posts[worker] and @rng.below(2) == 0 {
    own
  } else {
    @unused_station()
  }

  @apply(:worker(worker, station))
}

// Leans toward someone who can do the task, and who is free or has been moved already.
fn Nudger.recruit(edit self, task: Size) -> Size {
  var worker = pick(@present, edit @rng)
  for _ in 0..@rng.below(min(@present.size, 100)) {
    post = @sketch.stations[@sketch.posts[worker]]
    if @sketch.problem.is_qualified(worker, task)
        and (post.benches.is_empty() or post.tally.changes > 0) {
      break
    }

    @sketch.effort += 3
    next = pick(@present, edit @rng)
    if @sketch.problem.is_qualified(next, task) { worker = next }
  }

  worker
}

// There are twice as many stations as benches and workers together, so this is quick.
fn Nudger.unused_station(edit self) -> Size {
  loop {
    at = @rng.below(@sketch.stations.size)
    if @sketch.stations[at].benches.is_empty() and @sketch.stations[at].crew.is_empty() {
      return at
    }
  }
}
