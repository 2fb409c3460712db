// Lists the ways to fill the next station of a plan.
import random
import ./floor { Arm }
import ./problem { Problem, Site }
import ./progress { Progress, Station, Stop, Target }
import ./staffing { Pool, Rota, Staffing }

// A deadline is near if it's this many columns ahead, or fewer. It was found by trial on made-up
// lines.
const near_columns = 4

pub data Choices {
  stations: List<Station> = [],
  is_complete: Bool = true,  // no station that could do better than these was left out
  effort: Int = 0,
}

// Tries about `quota` ways. If there are more than that, it picks among them at random.
pub fn choices(
  problem: Problem,
  target: Target,
  progress: Progress,
  quota: Int,
  edit staffing: Staffing,
  edit rng: random.Rng,
) -> Choices {
  var filler = Filler(problem, target, progress)
  outward = filler.ready_on(:outward)
  homeward = filler.ready_on(:homeward)

  // One arm at a time comes first, or nearly every station that's tried would cross the U.
  filler.fill([true, false], outward, quota, edit staffing, edit rng)
  filler.fill([false, true], homeward, quota, edit staffing, edit rng)
  if not outward.is_empty() and not homeward.is_empty() {
    filler.fill([true, true], outward + homeward, quota, edit staffing, edit rng)
  }

  take filler.choices
}

// A task whose blockers on this arm have all been placed.
data Candidate { task: Size, arm: Arm }

// A task has no column of its own unless it needs a machine, or is blocked by a task of this
// station that has one. The rest go at the station's first column on their arm.
data Pick { task: Size, arm: Arm, column: Int? }

data Columns { near: Int, far: Int }

// The station so far.
data Draft {
  pool: Pool,
  people: Int = 1,
  load: Int = 0,
  uses_arm: [Bool; 2] = [false; 2],
  machines: [Columns?; 2] = [none; 2],  // on each arm, where the machines that it uses stand
  last_column: [Int; 2],                // on each arm, how far it may go
}

type Filler {
  problem: read Problem,
  target: read Target,
  rota: Rota,
  first_column: [Int; 2],  // on each arm, the columns that the station may use
  last_column: [Int; 2],
  is_placed: List<Bool>,
  blocker_counts: [List<Int>; 2],  // on each arm, how many of a task's blockers aren't placed
  columns: List<Int?>,             // of the tasks that are picked
  picks: List<Pick> = [],
  ready: List<Candidate> = [],   // every candidate so far, even those picked or passed over
  arms: [Bool; 2] = [false; 2],  // those that the station has to use
  choices: Choices,
}

fn Filler.new(problem: Problem, target: Target, progress: Progress) -> Filler {
  floor = problem.line.floor
  task_count = problem.facts.size
  is_placed = List.filled_by(task_count, task => progress.placed.has(task))
  var blocker_counts = [List<Int>(), List<Int>()]
  for arm in Arm.all {
    blocker_counts[Int(arm)] = List.filled_by(task_count, task => {
      if is_placed[task] {
        0
      } else {
        problem.blockers(task, arm).count(other => not is_placed[other])
      }
    })
  }

  (highest, lowest) = progress.reach(problem, target)
  Filler {
    problem,
    target,
    rota: progress.rota,
    first_column: [progress.first_free, floor.bench_count + 1 - progress.last_free],
    last_column: [
      min(floor.arm_length(:outward), highest),
      min(floor.arm_length(:homeward), floor.bench_count + 1 - lowest),
    ],
    is_placed,
    blocker_counts,
    columns: List.filled(task_count, none),
    choices: Choices { effort: 4 * task_count },
  }
}

fn Filler.deadline(self, candidate: Candidate) -> Int {
  @problem.deadline(candidate.task, candidate.arm)
}

fn Filler.ready_on(self, arm: Arm) -> List<Candidate> {
  var ready = List<Candidate>()
  if @first_column[Int(arm)] > @last_column[Int(arm)] { return ready }
  for task, blockers in @blocker_counts[Int(arm)] {
    if blockers == 0 and not @is_placed[task] { ready.push(Candidate { task, arm }) }
  }

  ready
}

// Offers stations that use just these arms.
fn Filler.fill(
  edit self,
  arms: [Bool; 2],
  ready: List<Candidate>,
  quota: Int,
  edit staffing: Staffing,
  edit rng: random.Rng,
) {
  @arms = arms
  @ready = ready
  empty = Draft { pool: @problem.pools[0], last_column: @last_column }
  _ = @grow(empty, ready.sorted_by(next => -@deadline(next)), quota, edit staffing, edit rng)
}

// Offers this draft, and each station that adds some of these candidates, and what they unblock, to
// it. A candidate that has had its turn is left out of the later ones, so no station comes up
// twice. The candidates are kept in order, with the most urgent last. Returns how much of the quota
// was used.
fn Filler.grow(
  edit self,
  start: Draft,
  take candidates: List<Candidate>,
  quota: Int,
  edit staffing: Staffing,
  edit rng: random.Rng,
) -> Int {
  @choices.effort += 40 + candidates.size
  var draft = start
  candidates.retain(candidate => {
    if @is_placed[candidate.task] { return false }
    fits = @could_fit(start, candidate.task)
    if not fits { @leave_out(edit draft, candidate) }
    fits
  })

  if not @has_benches(draft) { return 1 }

  var used = 0
  while not candidates.is_empty() {
    candidate = @take_one(draft, edit candidates, edit rng)
    is_due = @deadline(candidate) <= @far_column(draft, Int(candidate.arm))
    for column in @columns_for(draft, candidate) {
      pick = Pick { task: candidate.task, arm: candidate.arm, column }
      grown = @with_pick(draft, pick, edit staffing) else continue
      if used >= quota {
        @choices.is_complete = false
        return used
      }

      // Some of the quota is kept back, so that the stations don't all begin alike. It's less
      // further down, or a station of many tasks could never be searched in full.
      is_last_turn = is_due or candidates.is_empty()
      kept_back = if is_last_turn { 0 } else { (quota - used) / (3 + @picks.size) }
      share = quota - used - kept_back
      unblocked_from = @ready.size
      @push(pick)
      var remaining = copy candidates
      for next in @ready[unblocked_from..] {
        at = remaining.partition_point(other => @deadline(other) >= @deadline(next))
        remaining.insert(at, next)
      }

      used += @grow(grown, remaining, share, edit staffing, edit rng)
      @pop(unblocked_from)
    }

    if is_due { return max(used, 1) }
    @leave_out(edit draft, candidate)
  }

  @offer(draft, edit staffing)
  max(used, 1)
}

// A task that's left for a later station has to have a bench left too.
fn Filler.leave_out(self, edit draft: Draft, candidate: Candidate) {
  edit last = draft.last_column[Int(candidate.arm)]
  if @deadline(candidate) <= last { last = @deadline(candidate) - 1 }
}

// Returns the column that the draft has to go as far as, if it's to use this arm.
fn Filler.far_column(self, draft: Draft, arm: Int) -> Int {
  draft.machines[arm]?.far else @first_column[arm]
}

// Says whether the draft has somewhere to be on each of the arms, and hasn't gone too far.
fn Filler.has_benches(self, draft: Draft) -> Bool {
  every arm in 0..2 {
    not @arms[arm] or @far_column(draft, arm) <= draft.last_column[arm]
  }
}

// Two tasks that each need extra people can't share a station.
fn Filler.could_fit(self, draft: Draft, task: Size) -> Bool {
  draft.load + @target.loads[task] <= @target.pace
    and (draft.people == 1 or @target.people[task] == 1)
}

// Takes one of the most urgent if its deadline is near, or the tasks that can wait would crowd it
// out. Otherwise any will do, or those would all be left to the last few people, whatever their
// skills. It leans toward long tasks, since short ones are the easiest to fit in later.
fn Filler.take_one(
  self,
  draft: Draft,
  edit candidates: List<Candidate>,
  edit rng: random.Rng,
) -> Candidate {
  soonest = @deadline(candidates[candidates.size - 1])
  is_near = soonest <= @furthest(draft) + near_columns
  first = if is_near {
    candidates.partition_point(other => @deadline(other) > soonest)
  } else {
    0
  }

  a = first + rng.below(candidates.size - first)
  b = first + rng.below(candidates.size - first)
  at = if @target.loads[candidates[a].task] >= @target.loads[candidates[b].task] { a } else { b }

  // The quick way only keeps them in order if this one is as urgent as the last.
  if @deadline(candidates[at]) == soonest {
    candidates.swap_remove(at)
  } else {
    candidates.remove(at)
  }
}

fn Filler.columns_for(edit self, draft: Draft, candidate: Candidate) -> List<Int?> {
  Candidate { task, arm } = candidate
  var earliest: Int? = none
  for blocker in @problem.blockers(task, arm) {
    if @columns[blocker] is some(column) { earliest = max(column, earliest else column) }
  }

  line = @problem.line
  kind = line.tasks[task].equipment else return [earliest]
  from = earliest else @first_column[Int(arm)]

  // `grow` has allowed for one place to try, but a machine may stand at thousands.
  @choices.effort += 4 * (@problem.sites[kind].size - 1)

  var columns = List<Int?>()
  for Site { bench, machines } in @problem.sites[kind] {
    // A slow task needs a machine for each of its people. A station's other tasks take less than
    // one pace in all, so a single machine keeps up with them.
    if machines < @target.people[task] { continue }
    column = line.floor.column_of(bench)
    if line.floor.arm_of(bench) == arm and from <= column <= draft.last_column[Int(arm)] {
      columns.push(column)
    }
  }

  columns
}

// Returns none if the station would be too slow, or couldn't be staffed.
fn Filler.with_pick(self, draft: Draft, pick: Pick, edit staffing: Staffing) -> Draft? {
  var grown = draft
  grown.load += @target.loads[pick.task]
  grown.people = max(draft.people, @target.people[pick.task])
  grown.uses_arm[Int(pick.arm)] = true
  if pick.column is some(column) {
    so_far = draft.machines[Int(pick.arm)] else Columns { near: column, far: column }
    grown.machines[Int(pick.arm)] = Columns {
      near: min(so_far.near, column),
      far: max(so_far.far, column),
    }
  }

  if grown.load + @least_walking(grown) > @target.pace { return none }

  grown.pool = staffing.overlap(draft.pool, @problem.facts[pick.task].pool)
  is_same_crew = grown.pool == draft.pool and grown.people == draft.people and not @picks.is_empty()
  if not is_same_crew and staffing.room(@rota, grown.pool) < grown.people { return none }
  grown
}

fn Filler.crossing(self, draft: Draft) -> Int {
  if draft.uses_arm[0] and draft.uses_arm[1] { 2 * @problem.line.floor.cross } else { 0 }
}

// Returns the column that the station's round has to go as far as.
fn Filler.furthest(self, draft: Draft) -> Int {
  var furthest = 1
  for arm in 0..2 {
    if draft.uses_arm[arm] { furthest = max(furthest, @far_column(draft, arm)) }
  }

  furthest
}

fn Filler.least_walking(self, draft: Draft) -> Int {
  furthest = @furthest(draft)
  nearest = min(draft.machines[0]?.near else furthest, draft.machines[1]?.near else furthest)
  @crossing(draft) + 2 * (furthest - nearest) * @problem.line.floor.walk
}

fn Filler.push(edit self, pick: Pick) {
  @picks.push(pick)
  @is_placed[pick.task] = true
  @columns[pick.task] = pick.column
  for task in @problem.blocked_by(pick.task, pick.arm) {
    edit blockers = @blocker_counts[Int(pick.arm)][task]
    blockers -= 1
    if blockers == 0 { @ready.push(Candidate { task, arm: pick.arm }) }
  }
}

fn Filler.pop(edit self, ready_count: Size) {
  pick = @picks.pop() else panic("each pop follows a push")
  @is_placed[pick.task] = false
  @columns[pick.task] = none
  for task in @problem.blocked_by(pick.task, pick.arm) { @blocker_counts[Int(pick.arm)][task] += 1 }
  @ready.truncate(ready_count)
}

// Gives the draft its benches, and adds it to the choices unless a fuller station is sure to be as
// good.
fn Filler.offer(edit self, draft: Draft, edit staffing: Staffing) {
  if draft.uses_arm != @arms { return }

  // An arm without machines takes the first bench that there's time to walk to, which leaves the
  // most for later stations.
  floor = @problem.line.floor
  furthest = @furthest(draft)
  time_to_walk = @target.pace - draft.load - @crossing(draft)
  within_reach = if floor.walk == 0 { 1 } else { furthest - time_to_walk / (2 * floor.walk) }
  var starts = [0; 2], nearest = furthest
  for arm in 0..2 {
    if not draft.uses_arm[arm] { continue }
    starts[arm] = draft.machines[arm]?.near else max(@first_column[arm], within_reach)
    if starts[arm] > draft.last_column[arm] { return }
    nearest = min(nearest, starts[arm])
  }

  idle = time_to_walk - 2 * (furthest - nearest) * floor.walk
  @choices.effort += @ready.size
  if @has_room_for_more(draft, idle, edit staffing) { return }

  stops = @picks.map(pick => Stop {
    task: pick.task,
    bench: floor.bench_at(pick.arm, pick.column else starts[Int(pick.arm)]),
  })

  @choices.stations.push(Station { stops, pool: draft.pool, people: draft.people })
}

// Says whether a task could be added that needs no other bench, skill or person. Doing it here and
// not later can only help the stations that follow.
fn Filler.has_room_for_more(self, draft: Draft, idle: Int, edit staffing: Staffing) -> Bool {
  @ready.any(candidate => {
    task = candidate.task
    not @is_placed[task]
      and @target.loads[task] <= idle
      and @target.people[task] == 1
      and @problem.line.tasks[task].equipment is none
      and staffing.overlap(draft.pool, @problem.facts[task].pool) == draft.pool
  })
}
