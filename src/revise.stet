// Makes today's plan from an old one, with as few changes as it can.
import ./anneal
import ./balance { Balanced, NoPlan }
import ./best { Best, Found }
import ./changes { Changes }
import ./enough { Enough }
import ./exhaustive
import ./line { Line }
import ./old_plan { OldPlan }
import ./pace
import ./plan { Layout, Plan }
import ./problem { Problem }
import ./sketch { Sketch }
import ./substitutes

pub data Revised {
  balanced: Balanced,
  changes: Changes,
  faster_pace: Int? = none,  // of the plan found afresh or with substitutes, if that's faster
  short_of: Enough? = none,  // the output that was asked for, if it isn't reached
}

// Fails with an Obstacle or a NoPlan.
pub fn revise(line: Line, usual: OldPlan, effort: Int, enough: Enough? = none) -> Revised {
  // It's judged against the very plan that there would be without the old one.
  claim before revise_against(against, _, _, _, _, _) {
    if against is some(other) {
      any balance.balance(planned, spent) returned afresh {
        planned == line and spent == effort and afresh.plan.pace == other.plan.pace
      }
    } else {
      balance.balance(line, effort) failed
    }
  }

  // It's also judged against this very old plan, with substitutes for today's absences.
  claim before revise_against(_, against, _, _, _, _) {
    any substitutes.plan_with(problem, start) returned covered {
      problem.line == line and start == usual and covered?.pace == against?.pace
    }
  }

  // If the search gives up, the old plan may still lead to one.
  fresh: Balanced? = balance.balance(line, effort) catch NoPlan(:not_found) { none }
  facts = Problem(line)
  revise_against(fresh, substitutes.plan_with(facts, usual), facts, usual, effort, enough)
}

// `fresh` is the plan that there would be without the old one, and `covered` is the old one with
// substitutes for the absent. If there's neither, any pace will do.
fn revise_against(
  fresh: Balanced?,
  covered: Plan?,
  facts: Problem,
  usual: OldPlan,
  effort: Int,
  enough: Enough?,
) -> Revised {
  // The plan was checked against this very line, and the list is of that plan.
  claim if succeeds {
    result.balanced.plan.line == facts.line
      and result.changes == changes.between(usual, result.balanced.plan)
  }

  // It never costs output, except down to what's enough.
  claim if succeeds
      and fresh is some(other)
      and result.balanced.plan.pace > max(other.plan.pace, 0) {
    enough is some(output) and pace.tenths_per_hour(result.balanced.plan.pace) >= output.tenths
  }

  // Nor does it make less than substitutes would, except down to what's enough.
  claim if succeeds and covered is some(other) and result.balanced.plan.pace > max(other.pace, 0) {
    enough is some(output) and pace.tenths_per_hour(result.balanced.plan.pace) >= output.tenths
  }

  line = facts.line
  var known_pace = fresh?.plan.pace else balance.slowest_pace(line)
  if covered is some(other) { known_pace = min(known_pace, other.pace) }
  pace_limit = max(known_pace, enough.map(output => output.slowest_pace()) else 0)
  found = search(facts, usual, fresh, covered, pace_limit, effort) else fail NoPlan.not_found

  layout = Layout { ..found.layout, route: usual.in_order(line, found.layout.route) }
  today = balance.checked(line, layout, pace_limit)
  pace_bound = fresh?.pace_bound else facts.pace_bound
  if today.pace < pace_bound {
    panic("an old plan led to a pace that the search had ruled out")
  }

  listed = changes.between(usual, today)
  if listed.count() != found.score.changes { panic("the search miscounted its changes") }

  is_short = enough is some(output) and not output.is_met_at(today.pace)
  Revised {
    balanced: Balanced { plan: today, pace_bound },
    changes: listed,
    faster_pace: if known_pace < today.pace { known_pace } else { none },
    short_of: if is_short { enough } else { none },
  }
}

fn search(
  facts: Problem,
  usual: OldPlan,
  fresh: Balanced?,
  covered: Plan?,
  pace_limit: Int,
  effort: Int,
) -> Found? {
  var fewest = Best(pace_limit)
  fewest.offer(Sketch(facts, usual, usual))
  if fresh is some(balanced) {
    fewest.offer(Sketch(facts, usual, OldPlan.of(facts.line, balanced.plan.layout)))
  }

  if covered is some(other) {
    fewest.offer(Sketch(facts, usual, OldPlan.of(facts.line, other.layout)))
  }

  if exhaustive.is_small(facts.line) {
    exhaustive.search(Sketch(facts, usual, usual), edit fewest)
  } else {
    anneal.search(facts, usual, effort, edit fewest)
  }

  fewest.found
}
