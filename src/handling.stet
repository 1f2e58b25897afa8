// The terms that the claims about a move are stated in. Like those in laws.stet, they share nothing
// with the code that they judge.
import ./judging { Judgment }
import ./laws { can_be_judged, is_supported, is_under, resting_mm2, shared_mm }
import ./moves { Move }
import ./plan { Carton, Plan, Rules }

// It's the same carton in the move's place, upright, and turned only if the move says so.
pub spec fn is_moved(now: Carton, was: Carton, move: Move) -> Bool {
  (now.x_mm, now.y_mm, now.z_mm) == (move.x_mm, move.y_mm, move.z_mm)
    and (if move.is_turned { (now.depth_mm, now.width_mm) } else { (now.width_mm, now.depth_mm) })
      == (was.width_mm, was.depth_mm)
    and (now.id, now.goods, now.height_mm) == (was.id, was.goods, was.height_mm)
    and (now.weight_g, now.max_load_g) == (was.weight_g, was.max_load_g)
}

// The move's carton has moved, and every other is just as it was.
pub spec fn is_after(after: Plan, move: Move, before: Plan) -> Bool {
  after.pallet == before.pallet
    and after.cartons.size == before.cartons.size
    and every at, was in before.cartons {
      if was.id == move.carton {
        is_moved(after.cartons[at], was, move)
      } else {
        after.cartons[at] == was
      }
    }
}

pub spec fn all_but(id: Str, plan: Plan) -> Plan {
  Plan { pallet: plan.pallet, cartons: plan.cartons.filter(carton => carton.id != id) }
}

// The carton is one of the plan's, its new place is free, and both places have a straight way in.
pub spec fn can_be_made(move: Move, before: Plan, after: Plan, rules: Rules) -> Bool {
  opaque

  others = all_but(move.carton, before).cartons
  is_after(after, move, before)
    and can_be_judged(after, rules)
    and any at, carton in before.cartons {
      carton.id == move.carton
        and has_way_in(carton, others)
        and has_way_in(after.cartons[at], others)
    }
}

pub spec fn rests_on(carton: Carton, id: Str, cartons: [Carton], gap_mm: Int) -> Bool {
  any other in cartons { other.id == id and resting_mm2(carton, other, gap_mm) > 0 }
}

// While one carton is out, another is unsupported, crushed or tipping only if it already was. Nor
// is it unsupported or tipping if it rested on that one. `rest` is the judgment of those that are
// left.
pub spec fn stands_without(
  id: Str,
  plan: Plan,
  rules: Rules,
  before: Judgment,
  rest: Judgment,
) -> Bool {
  opaque

  left = all_but(id, plan)
  rest.is_true_to(left, rules)
    and rest.names_all_that_fall(left, rules)
    and (every carton in left.cartons {
      is_supported(carton, left, rules)
        or not (is_supported(carton, plan, rules)
          or rests_on(carton, id, plan.cartons, rules.contact_gap_mm))
    })
    and every carton in left.cartons {
      (not crushes(rest, carton) or crushes(before, carton))
        and (not tips(rest, carton)
          or tips(before, carton) and not rests_on(carton, id, plan.cartons, rules.contact_gap_mm))
    }
}

pub spec fn crushes(judgment: Judgment, carton: Carton) -> Bool {
  any at, each in judgment.stack.cartons {
    each == carton
      and at < judgment.loads.on_top.size
      and judgment.loads.on_top[at] > carton.max_load_g
  }
}

pub spec fn tips(judgment: Judgment, carton: Carton) -> Bool {
  any at, each in judgment.stack.cartons { each == carton and judgment.forces().tip(at) }
}

// Nothing is in the way above the carton, or else on one of its four sides.
pub spec fn has_way_in(c: Carton, others: [Carton]) -> Bool {
  (every o in others { not is_under(c, o) })
    or (every o in others { not (is_in_row(c, o) and o.x_mm + o.width_mm <= c.x_mm) })
    or (every o in others { not (is_in_row(c, o) and o.x_mm >= c.x_mm + c.width_mm) })
    or (every o in others { not (is_in_file(c, o) and o.y_mm + o.depth_mm <= c.y_mm) })
    or (every o in others { not (is_in_file(c, o) and o.y_mm >= c.y_mm + c.depth_mm) })
}

// One would hide some of the other, seen from the left.
spec fn is_in_row(a: Carton, b: Carton) -> Bool {
  is_level_with(a, b) and shared_mm(a.y_mm, a.depth_mm, b.y_mm, b.depth_mm) > 0
}

// The same, seen from the front.
spec fn is_in_file(a: Carton, b: Carton) -> Bool {
  is_level_with(a, b) and shared_mm(a.x_mm, a.width_mm, b.x_mm, b.width_mm) > 0
}

spec fn is_level_with(a: Carton, b: Carton) -> Bool {
  shared_mm(a.z_mm, a.height_mm, b.z_mm, b.height_mm) > 0
}
