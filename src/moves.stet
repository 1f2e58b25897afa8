// Decides whether one move fixes a plan. The search for a move only proposes, and this has the last
// word.
part proofs/moves

import ./faults { Fault }
import ./handling {
  all_but, can_be_made, crushes, has_way_in, is_after, rests_on, stands_without, tips,
}
import ./judging { Judgment, judge }
import ./laws { are_thicker_than, can_be_judged, is_supported, is_well_placed }
import ./plan { Carton, Distance, Offset, Plan, Rules }

// Takes one carton out and puts it down, still upright, with its front left bottom corner here.
pub data Move {
  carton: Text,
  x_mm: Offset,
  y_mm: Offset,
  z_mm: Distance,
  // A quarter turn swaps its width and depth.
  is_turned: Bool = false,
}

pub fn Move.place(self, carton: Carton) -> Carton {
  Carton {
    ..carton,
    x_mm: @x_mm,
    y_mm: @y_mm,
    z_mm: @z_mm,
    width_mm: if @is_turned { carton.depth_mm } else { carton.width_mm },
    depth_mm: if @is_turned { carton.width_mm } else { carton.depth_mm },
  }
}

internal fn Move.distance_mm(self, from: Carton) -> Int {
  (@x_mm - from.x_mm).abs() + (@y_mm - from.y_mm).abs() + (@z_mm - from.z_mm).abs()
}

pub fn Move.applied_to(self, plan: Plan) -> Plan {
  claim is_after(result, self, plan)

  cartons = plan.cartons.map(carton => if carton.id == @carton { @place(carton) } else { carton })
  Plan { pallet: plan.pallet, cartons }
}

// What makes a move a safe fix. It has `returns` for the same reason as `Steps.is_safe_step`.
pub spec fn is_safe_fix(move: Move, plan: Plan, rules: Rules) -> Bool {
  opaque

  // It changes one carton's place and nothing else, and a picker can make it.
  (if move.applied_to(plan) returns after { can_be_made(move, plan, after, rules) })
    // The others stand while it's out.
    and (if judge(plan, rules) returns before
        and without(plan, move.carton) returns left
        and judge(left, rules) returns rest {
          stands_without(move.carton, plan, rules, before, rest)
        })
    // The plan then has no faults, so no carton is left unsupported.
    and if move.applied_to(plan) returns after and judge(after, rules) returns now {
      now.faults.is_empty()
        and every carton in after.cartons { is_well_placed(carton, after, rules) }
    }
}

// Whether a picker can make the move safely, and the plan then passes.
pub fn is_fix(move: Move, plan: Plan, rules: Rules) -> Bool {
  claim if result { can_be_made(move, plan, move.applied_to(plan), rules) }
  claim if result and can_be_judged(plan, rules) { is_safe_fix(move, plan, rules) }

  carton = plan.cartons.first_where(each => each.id == move.carton) else return false
  after = move.applied_to(plan)
  if not judge(after, rules).faults.is_empty() or after.problem(rules) is not none { return false }

  rest = without(plan, carton.id)
  is_reachable(carton, rest.cartons)
    and is_reachable(move.place(carton), rest.cartons)
    and can_lift(move.carton, plan, rules)
}

fn can_lift(id: Str, plan: Plan, rules: Rules) -> Bool {
  claim if result and can_be_judged(plan, rules) {
    stands_without(id, plan, rules, judge(plan, rules), judge(without(plan, id), rules))
  }

  before = judge(plan, rules)
  rest = judge(without(plan, id), rules)
  is_safe = is_safe_to_lift(id, before, rest)
  prove if is_safe and can_be_judged(plan, rules) {
    stands_without(id, plan, rules, before, rest)
  } by {
    ids_are_unique(plan, rules, before.stack.cartons)
    old_faults_are_harmless(id, plan, rules, before, rest)
  }

  is_safe
}

pub fn without(plan: Plan, id: Str) -> Plan {
  claim result == all_but(id, plan)

  Plan { pallet: plan.pallet, cartons: plan.cartons.filter(carton => carton.id != id) }
}

// Whether there's a straight way in to the carton, from above or from one of the four sides.
pub fn is_reachable(carton: Carton, others: [Carton]) -> Bool {
  claim if result { has_way_in(carton, others) }

  block = carton.block()
  var above = false, left = false, right = false, front = false, back = false
  for neighbor in others {
    other = neighbor.block()
    if other.is_above(block) { above = true }
    if not other.z.overlaps(block.z) { continue }
    if other.y.overlaps(block.y) {
      if other.x.from < block.x.from { left = true } else { right = true }
    }

    if other.x.overlaps(block.x) {
      if other.y.from < block.y.from { front = true } else { back = true }
    }
  }

  not (above and left and right and front and back)
}

// Whether the rest of the stack stands while a carton is out of it. Cartons that were already in
// danger may stay so, unless it was helping to hold them up.
pub fn is_safe_to_lift(id: Str, before: Judgment, rest: Judgment) -> Bool {
  claim if result and before.stack.has_true_footings() and has_unique_ids(before.stack.cartons) {
    every fault in rest.faults { is_old(fault, id, before) }
  }

  held = held_up_by(id, before)
  rest.faults.all(fault => match fault.danger() {
    none => true
    some(:crushed) => not fault.is_new_danger(before.faults)
    some(:unsupported | :tipping) => not held.has(fault.carton()) and before.faults.has(fault)
  })
}

// Returns the ids of the cartons that rest on this one.
pub fn held_up_by(id: Str, judgment: Judgment) -> List<Text> {
  spec cartons = judgment.stack.cartons
  claim if judgment.stack.has_true_footings() and has_unique_ids(cartons) {
    every carton in cartons {
      if rests_on(carton, id, cartons, judgment.stack.contact_gap_mm) { result.has(carton.id) }
    }
  }

  stack = judgment.stack
  at = stack.cartons.find_where(carton => carton.id == id) else return []
  stack.resting_on(at)
    .filter(upper => not stack.footings[upper].is_floating)
    .map(upper => stack.cartons[upper].id)
}
