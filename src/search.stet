// Looks for a single move that fixes a plan. Most of this is quick ways to rule moves out, since
// judging the whole plan for each one would be too slow.
import ./faults { Fault }
import ./handling { can_be_made }
import ./judging { Judgment, judge }
import ./laws { can_be_judged }
import ./moves { Move, is_fix, is_reachable, is_safe_fix, is_safe_to_lift, without }
import ./plan { Carton, Plan, Rules }
import ./separation { may_be_neighbors }
import ./shortlist { Shortlist }
import ./tipping { tips_unloaded }

pub fn find_fix(plan: Plan, rules: Rules, judgment: Judgment) -> Move? {
  claim if result is some(move) { is_fix(move, plan, rules) }
  claim if result is some(move) { can_be_made(move, plan, move.applied_to(plan), rules) }
  claim if result is some(move) and can_be_judged(plan, rules) { is_safe_fix(move, plan, rules) }

  // A counterweight is the last resort, since the stack then stands only while it stays put.
  cartons = cartons_to_try(judgment)
  for may_weigh_down in [false, true] {
    if may_weigh_down and not any_tips(judgment) { break }
    for carton in cartons {
      if find_fix_by(carton, plan, rules, judgment, may_weigh_down) is some(move) { return move }
    }
  }

  none
}

fn any_tips(judgment: Judgment) -> Bool { judgment.faults.any(fault => fault is :tipping(_)) }

// The easiest for the picker come first: those with nothing above them, then those that a fault
// names, and then the lightest.
fn cartons_to_try(judgment: Judgment) -> List<Carton> {
  cartons = judgment.stack.cartons
  var ranked = cartons
    .filter(carton => judgment.faults.all(fault => could_cure(carton, fault)))
    .map(carton => {
      is_covered = cartons.any(other => other.block().is_above(carton.block()))
      is_named = judgment.faults.any(fault => fault.cartons().has(carton.id))
      ((is_covered, not is_named, carton.weight_g), carton)
    })

  ranked.sort_by(((rank, _)) => rank)
  ranked.map(((_, carton)) => carton)
}

// Any carton can take load off another or prop it up, but the other faults stay unless one of their
// own cartons moves.
fn could_cure(carton: Carton, fault: Fault) -> Bool {
  match fault {
    :crushed(_) | :unsupported(_) | :tipping(_) | :off_center(_) => true
    :overhang(_) | :too_tall(_) => fault.carton() == carton.id
    :too_close(f) => f.carton == carton.id or f.others == [carton.id]
    :above(f) => f.carton == carton.id or f.others == [carton.id]
  }
}

fn find_fix_by(
  carton: Carton,
  plan: Plan,
  rules: Rules,
  judgment: Judgment,
  may_weigh_down: Bool,
) -> Move? {
  claim if result is some(move) { is_fix(move, plan, rules) }
  claim if result is some(move) { can_be_made(move, plan, move.applied_to(plan), rules) }
  claim if result is some(move) and can_be_judged(plan, rules) { is_safe_fix(move, plan, rules) }

  rest = without(plan, carton.id)
  if not is_reachable(carton, rest.cartons) { return none }
  left = judge(rest, rules)
  if not is_safe_to_lift(carton.id, judgment, left) { return none }
  if may_weigh_down and not any_tips(left) { return none }

  for spot in Shortlist.anywhere(carton, left, rules, may_weigh_down) {
    placed = spot.move.place(carton)
    if not rest.cartons.all(other => may_be_neighbors(placed, other, rules)) { continue }
    if not is_reachable(placed, rest.cartons) { continue }
    if spot.roofs.is_empty() and tips_unloaded(placed, left.stack) { continue }

    if is_fix(spot.move, plan, rules) { return spot.move }
  }

  none
}
