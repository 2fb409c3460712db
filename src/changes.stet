// Lists how today's plan differs from an old one.
import ./floor { Bench }
import ./old_plan { OldPlan }
import ./plan { Plan }

// Someone with no benches is free.
pub data WorkerChange { worker: Size, from: List<Bench>, to: List<Bench> }

// A task that comes from no bench is new.
pub data TaskChange { task: Size, from: Bench?, to: Bench }

// Both are in the order of the line's file.
pub data Changes { workers: List<WorkerChange>, tasks: List<TaskChange> }

pub fn Changes.count(self) -> Int { @workers.size + @tasks.size }

pub fn between(usual: OldPlan, today: Plan) -> Changes {
  Changes { workers: of_workers(usual, today), tasks: of_tasks(usual, today) }
}

fn of_workers(usual: OldPlan, today: Plan) -> List<WorkerChange> {
  var changes = List<WorkerChange>()
  for worker, from in usual.benches {
    if not today.line.workers[worker].is_present { continue }
    to = benches_of(today, worker)
    if from.any(bench => not to.has(bench)) or to.any(bench => not from.has(bench)) {
      changes.push(WorkerChange { worker, from, to })
    }
  }

  changes
}

fn benches_of(today: Plan, worker: Size) -> List<Bench> {
  var benches = List<Bench>()
  for step in today.layout.route {
    if today.layout.crews[step.station].has(worker) { benches.push_unique(step.bench) }
  }

  benches
}

fn of_tasks(usual: OldPlan, today: Plan) -> List<TaskChange> {
  var changes = List<TaskChange>()
  for step in today.layout.route {
    from = usual.bench_of(step.task)
    if from != step.bench {
      changes.push(TaskChange { task: step.task, from, to: step.bench })
    }
  }

  changes.sorted_by(change => (today.line.tasks[change.task].line_number, change.task))
}
