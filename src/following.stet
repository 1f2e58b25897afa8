// The terms that the claims about a restack's steps are stated in. Like those in laws.stet, they
// share nothing with the code that they judge.
import ./handling { is_moved }
import ./judging { Judgment }
import ./laws { can_be_judged, is_supported, is_under, weighs_on }
import ./moves { Move }
import ./plan { Carton, Plan, Rules }

pub spec fn is_on(id: Str, plan: Plan) -> Bool {
  any carton in plan.cartons { carton.id == id }
}

// This is the pallet once these cartons have come off, and these moves have put some back. Any
// other carton is just as it was, and one that's back differs only as its move says.
pub spec fn is_stage(now: Plan, given: Plan, off: [Text], back: [Move]) -> Bool {
  opaque

  now.pallet == given.pallet
    and (every was in given.cartons { off.has(was.id) or now.cartons.has(was) })
    and (every was in given.cartons {
      if any move in back { move.carton == was.id } { is_on(was.id, now) }
    })
    and every carton in now.cartons {
      any was in given.cartons { comes_from(carton, was, off, back) }
    }
}

pub spec fn comes_from(carton: Carton, was: Carton, off: [Text], back: [Move]) -> Bool {
  if not off.has(was.id) { return carton == was }
  any move in back { move.carton == was.id and is_moved(carton, was, move) }
}

// The carton is on the one pallet with nothing anywhere above it, and isn't on the other.
pub spec fn is_top_of(id: Str, with_it: Plan, without_it: Plan) -> Bool {
  not is_on(id, without_it) and any carton in with_it.cartons {
    carton.id == id and every other in with_it.cartons { not is_under(carton, other) }
  }
}

// The carton with this id is on the pallet, and carries more than its rating.
pub spec fn is_crushed(id: Str, judgment: Judgment) -> Bool {
  any at, carton in judgment.stack.cartons {
    carton.id == id
      and at < judgment.loads.on_top.size
      and judgment.loads.on_top[at] > carton.max_load_g
  }
}

pub spec fn is_tipping(id: Str, judgment: Judgment) -> Bool {
  any at, carton in judgment.stack.cartons { carton.id == id and judgment.forces().tip(at) }
}

pub spec fn is_unsupported(id: Str, plan: Plan, rules: Rules) -> Bool {
  any carton in plan.cartons { carton.id == id and not is_supported(carton, plan, rules) }
}

// After a step, no two cartons share an id or a space, and one is crushed, unsupported or tipping
// only if it already was. `was` and `now` are the two pallets' judgments.
pub spec fn harms_none(
  before: Plan,
  after: Plan,
  rules: Rules,
  was: Judgment,
  now: Judgment,
) -> Bool {
  opaque

  can_be_judged(after, rules)
    and was.is_true_to(before, rules)
    and now.is_true_to(after, rules)
    and now.names_all_that_fall(after, rules)
    and every carton in after.cartons {
      (not is_crushed(carton.id, now) or is_crushed(carton.id, was))
        and (not is_tipping(carton.id, now) or is_tipping(carton.id, was))
        and (not is_unsupported(carton.id, after, rules)
          or is_unsupported(carton.id, before, rules))
    }
}

// No carton that bears this one's weight, directly or through others, is crushed, unsupported or
// tipping. `now` is the pallet's judgment.
pub spec fn is_safely_borne(id: Str, plan: Plan, rules: Rules, now: Judgment) -> Bool {
  opaque

  now.is_true_to(plan, rules) and every at, carton in now.stack.cartons {
    if carton.id == id { is_sound_below(at, plan, rules, now) }
  }
}

// `at` is a position in the stack, where each carton comes after all that it weighs on.
pub spec fn is_sound_below(at: Int, plan: Plan, rules: Rules, now: Judgment) -> Bool {
  decreases at

  cartons = now.stack.cartons
  upper = cartons.get(at) else return false
  every below in 0..at {
    if weighs_on(upper, cartons[below], cartons, rules.contact_gap_mm) {
      is_out_of_danger(cartons[below].id, plan, rules, now)
        and is_sound_below(below, plan, rules, now)
    }
  }
}

pub spec fn is_out_of_danger(id: Str, plan: Plan, rules: Rules, now: Judgment) -> Bool {
  not (is_crushed(id, now) or is_tipping(id, now) or is_unsupported(id, plan, rules))
}

// Each of the given cartons is on the finished pallet or among those left off, and never both.
pub spec fn loses_none(given: Plan, finished: Plan, left_off: [Text]) -> Bool {
  (every carton in given.cartons { is_on(carton.id, finished) != left_off.has(carton.id) })
    and (every id in left_off { is_on(id, given) })
    and are_distinct(left_off)
}

pub spec fn are_distinct(ids: [Text]) -> Bool {
  every i in 0..ids.size {
    every j in 0..i { ids[i] != ids[j] }
  }
}
