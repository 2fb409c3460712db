// Tries every plan of a small line: each bench for each task, each grouping of those benches into
// stations, and each station for each worker.
import ./best { Best }
import ./floor { Bench }
import ./line { Line }
import ./sketch { Sketch }

pub fn is_small(line: Line) -> Bool {
  line.tasks.size <= 5 and line.present().size <= 4 and line.floor.bench_count <= 6
}

type Trial { sketch: Sketch, present: List<Size> }

pub fn search(take sketch: Sketch, edit best: Best) {
  var trial = Trial { present: sketch.problem.line.present(), sketch }

  // Stations are numbered from 0 below, so everyone waits at one beyond those.
  waiting_room = trial.sketch.stations.size - 1
  for worker in copy trial.present { _ = trial.sketch.apply(:worker(worker, waiting_room)) }
  trial.place_tasks(0, 0, edit best)
}

// `moved` counts the changes among the tasks before this one.
fn Trial.place_tasks(edit self, task: Size, moved: Int, edit best: Best) {
  line = @sketch.problem.line
  if not best.could_lose_to(moved) { return }
  if task == line.tasks.size {
    @group_benches(Set.of(@sketch.benches).keys().sorted(), 0, edit best)
    return
  }

  first = line.tasks[task].after.map(earlier => @sketch.benches[earlier]).max() else 1
  for number in first..=line.floor.bench_count {
    bench = Bench(number)
    if line.tasks[task].equipment is some(kind) and not line.equipment[kind].benches.has(bench) {
      continue
    }

    _ = @sketch.apply(:task(task, bench))
    @place_tasks(
      task + 1,
      moved + if @sketch.usual.bench_of(task) == bench { 0 } else { 1 },
      edit best,
    )
  }
}

// Each of these benches joins one of the stations so far, or begins the next.
fn Trial.group_benches(edit self, benches: [Bench], station_count: Size, edit best: Best) {
  if station_count > @present.size { return }
  if benches.is_empty() {
    if every station in 0..station_count { @sketch.is_apart(station) } {
      @post_workers(0, station_count, edit best)
    }

    return
  }

  for station in 0..=station_count {
    _ = @sketch.apply(:bench(benches[0], station))
    @group_benches(benches[1..], max(station_count, station + 1), edit best)
  }
}

fn Trial.post_workers(edit self, posted: Size, station_count: Size, edit best: Best) {
  // The only fault that a worker can mend is an empty station.
  @sketch.recount()
  if @sketch.tally.faults > @present.size - posted { return }
  if posted == @present.size {
    best.offer(@sketch)
    return
  }

  for station in 0..station_count {
    undo = @sketch.apply(:worker(@present[posted], station))
    @post_workers(posted + 1, station_count, edit best)
    _ = @sketch.apply(undo)
  }

  @post_workers(posted + 1, station_count, edit best)
}
