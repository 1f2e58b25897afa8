// A plain model of the two cures for one crushed carton: put it on top, or swap it. The whole
// search is compared with it here, and relieving.stet by itself in relieving.tests.
import random
import ./drawn { sheeted_tiers, weakened }
import ./model { grid_moves, named }
import ./picker { Step, expect_sound, first_safe_order, is_covered, is_over, passes }
import ./plan { Carton, Plan, Rules }
import ./samples { snug_rules }
import ../stack_check { check }

// Whether the plan passes, by safe steps, with these cartons in new places and the rest as they
// were.
fn can_reach(placed: [Carton], plan: Plan, rules: Rules) -> Bool {
  finished = plan.cartons.map(c => copy (placed.first_where(each => each.id == c.id) else c))
  if not passes(Plan { ..plan, cartons: finished }, rules) { return false }

  var off = placed.map(c => named(c.id, plan))
  for c in plan.cartons.sorted_by(each => each.z_mm) {
    if not off.has(c) and off.any(lower => is_over(c, lower)) { off.push(c) }
  }

  back = finished.filter(c => off.any(each => each.id == c.id))
  steps = off.map(c => Step.take_off(c)) + back.map(c => Step.put_down(c))
  first_safe_order(steps, plan, rules) is not none
}

fn in_place_of(other: Carton, c: Carton) -> Carton {
  Carton { ..other, id: c.id, goods: c.goods, weight_g: c.weight_g, max_load_g: c.max_load_g }
}

// Tries every cell on top, and every carton of the same size.
pub fn can_top_or_swap(weak: Carton, plan: Plan, rules: Rules) -> Bool {
  tops = grid_moves(weak, plan).map(move => move.place(weak))
  tops.any(placed => not is_covered(placed, plan) and can_reach([placed], plan, rules))
    or plan.cartons.any(other => {
      other.height_mm == weak.height_mm
        and [other.width_mm, other.depth_mm].sorted() == [weak.width_mm, weak.depth_mm].sorted()
        and can_reach([in_place_of(other, weak), in_place_of(weak, other)], plan, rules)
    })
}

test "nothing is left off if the one crushed carton could go on top, or be swapped" {
  set_time_limit(120s)

  // Each pallet takes a whole search, so these are a fixed few.
  var rng = random.new(each(339_820..339_836))
  rules = Rules { ..snug_rules([75, 100][rng.below(2)]), max_height_mm: [90, 110][rng.below(2)] }
  var plan = sheeted_tiers(edit rng)
  weak = weakened(edit plan, rules, edit rng) else panic("some carton has a load")
  if not can_top_or_swap(weak, plan, rules) { return }

  report = check(plan, rules, with_steps: true)
  if report.fix is not none { return }
  restack = report.restack else panic("no steps")
  expect restack.left_off == []
  expect_sound(restack, plan, rules)
}
