// Makes today's plan from an old one, with as few changes as it can.
import ./anneal
import ./balance { Balanced, NoPlan }
import ./best { Best }
import ./changes { Changes }
import ./enough { Enough }
import ./exhaustive
import ./line { Line }
import ./old_plan { OldPlan }
import ./plan { Layout }
import ./problem { Problem }
import ./sketch { Sketch }

pub data Revised {
  balanced: Balanced,
  changes: Changes,
  faster_pace: Int? = none,  // of the plan that was found afresh, if that's faster
  short_of: Enough? = none,  // the output that was asked for, if it isn't reached
}

// Fails with an Obstacle or a NoPlan.
pub fn revise(line: Line, usual: OldPlan, effort: Int, enough: Enough? = none) -> Revised {
  // If the search gives up, the old plan may still lead to one, and then any pace will do.
  fresh: Balanced? = balance.balance(line, effort) catch NoPlan(:not_found) { none }
  facts = Problem(line)
  fresh_pace = fresh?.plan.pace else balance.slowest_pace(line)
  pace_limit = max(fresh_pace, enough.map(output => output.slowest_pace()) else 0)

  var starts: List<OldPlan> = [usual]
  if fresh is some(balanced) { starts.push(OldPlan.of(line, balanced.plan.layout)) }
  var fewest = Best(pace_limit)
  for start in starts { fewest.offer(Sketch(facts, usual, start)) }
  if exhaustive.is_small(line) {
    exhaustive.search(Sketch(facts, usual, usual), edit fewest)
  } else {
    anneal.search(facts, usual, effort, edit fewest)
  }

  found = fewest.found else fail NoPlan.not_found
  layout = Layout { ..found.layout, route: usual.in_order(line, found.layout.route) }
  today = balance.checked(line, layout, pace_limit)
  pace_bound = fresh?.pace_bound else facts.pace_bound
  if today.pace < pace_bound {
    panic("an old plan led to a pace that the search had ruled out")
  }

  listed = changes.between(usual, today)
  if listed.count() != found.score.changes { panic("the search miscounted its changes") }

  Revised {
    balanced: Balanced { plan: today, pace_bound },
    changes: listed,
    faster_pace: if fresh_pace < today.pace { fresh_pace } else { none },
    short_of: if enough is some(output) and not output.is_met_at(today.pace) {
      output
    } else {
      none
    },
  }
}
