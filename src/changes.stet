// Lists how today's plan differs from an old one.
import ./floor { Bench }
import ./old_plan { OldPlan }
import ./plan { Plan }

// Someone with no benches is free.
pub data WorkerChange { worker: Size, from: List<Bench>, to: List<Bench> }

// A task that comes from no bench is new.
pub data TaskChange { task: Size, from: Bench?, to: Bench }

// Both are in the order of the line's file.
pub data Changes { workers: List<WorkerChange>, tasks: List<TaskChange> }

pub fn Changes.count(self) -> Int { @workers.size + @tasks.size }

spec fn works_at(today: Plan, worker: Size, bench: Bench) -> Bool {
  any step in today.layout.route {
    step.bench == bench and today.layout.crews[step.station].has(worker)
  }
}

// They've lost a bench, or gained one.
spec fn has_moved(usual: OldPlan, today: Plan, worker: Size) -> Bool {
  (any bench in usual.benches[worker] { not works_at(today, worker, bench) })
    or any step in today.layout.route {
      today.layout.crews[step.station].has(worker) and not usual.benches[worker].has(step.bench)
    }
}

spec fn stayed(usual: OldPlan, task: Size, bench: Bench) -> Bool {
  usual.places[task] is some(place) and place.bench == bench
}

pub fn between(usual: OldPlan, today: Plan) -> Changes {
  Changes { workers: of_workers(usual, today), tasks: of_tasks(usual, today) }
}

fn of_workers(usual: OldPlan, today: Plan) -> List<WorkerChange> {
  require usual.benches.size == today.line.workers.size

  // Every present worker who has moved is listed.
  claim every at, worker in today.line.workers {
    if worker.is_present and has_moved(usual, today, at) {
      any change in result { change.worker == at }
    }
  }

  // Nobody else is, and each is given their true benches, before and after.
  claim every change in result {
    change.worker < today.line.workers.size
      and today.line.workers[change.worker].is_present
      and has_moved(usual, today, change.worker)
      and change.from == usual.benches[change.worker]
      and every bench: Bench {
        change.to.has(bench) == works_at(today, change.worker, bench)
      }
  }

  var changes = List<WorkerChange>()
  for worker, from in usual.benches {
    invariant every seen in 0..worker {
      if today.line.workers[seen].is_present and has_moved(usual, today, seen) {
        any change in changes { change.worker == seen }
      }
    }

    if not today.line.workers[worker].is_present { continue }
    to = benches_of(today, worker)
    if from.any(bench => not to.has(bench)) or to.any(bench => not from.has(bench)) {
      changes.push(WorkerChange { worker, from, to })
    }
  }

  changes
}

fn benches_of(today: Plan, worker: Size) -> List<Bench> {
  claim every bench: Bench { result.has(bench) == works_at(today, worker, bench) }

  var benches = List<Bench>()
  for step in today.layout.route {
    if today.layout.crews[step.station].has(worker) { benches.push_unique(step.bench) }
  }

  benches
}

fn of_tasks(usual: OldPlan, today: Plan) -> List<TaskChange> {
  require usual.places.size == today.line.tasks.size

  // Every task that's new or has moved is listed.
  claim every step in today.layout.route {
    stayed(usual, step.task, step.bench) or any change in result { change.task == step.task }
  }

  // No other is, and each is given its true bench, before and after.
  claim every change in result {
    change.task < usual.places.size
      and not stayed(usual, change.task, change.to)
      and change.from == usual.places[change.task]?.bench
      and any step in today.layout.route { step.task == change.task and step.bench == change.to }
  }

  var changes = List<TaskChange>()
  for step in today.layout.route {
    from = usual.bench_of(step.task)
    if from != step.bench {
      changes.push(TaskChange { task: step.task, from, to: step.bench })
    }
  }

  changes.sorted_by(change => (today.line.tasks[change.task].line_number, change.task))
}
