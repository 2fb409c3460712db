// Makes today's plan from an old one.
import ./balance { Balanced }
import ./changes { Changes }
import ./line { Line }
import ./old_plan { OldPlan }
import ./plan { Layout }

pub data Revised { balanced: Balanced, changes: Changes }

// Fails with an Obstacle or a NoPlan.
pub fn revise(line: Line, usual: OldPlan, effort: Int) -> Revised {
  fresh = balance.balance(line, effort)
  layout = Layout { ..fresh.plan.layout, route: usual.in_order(line, fresh.plan.layout.route) }
  today = balance.checked(line, layout, fresh.plan.pace)
  Revised { balanced: Balanced { ..fresh, plan: today }, changes: changes.between(usual, today) }
}
