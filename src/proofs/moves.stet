// Why comparing two lists of faults shows that the stack stands while a carton is out.
part of moves

spec fn has_unique_ids(cartons: [Carton]) -> Bool {
  every i in 0..cartons.size {
    every j in 0..i { cartons[i].id != cartons[j].id }
  }
}

spec fn is_held_up_by(name: Str, id: Str, judgment: Judgment) -> Bool {
  any carton in judgment.stack.cartons {
    carton.id == name
      and rests_on(carton, id, judgment.stack.cartons, judgment.stack.contact_gap_mm)
  }
}

// The danger was there before, and isn't to a carton that the lifted one held up.
spec fn is_old(fault: Fault, id: Str, before: Judgment) -> Bool {
  match fault {
    :crushed(now) => any was in before.faults { was is :crushed(f) and f.carton == now.carton }
    :unsupported(now) => before.faults.has(fault) and not is_held_up_by(now.carton, id, before)
    :tipping(now) => before.faults.has(fault) and not is_held_up_by(now.carton, id, before)
    :overhang(_) | :too_tall(_) | :too_close(_) | :above(_) | :off_center(_) => true
  }
}

proof fn ids_are_unique(plan: Plan, rules: Rules, sorted: [Carton]) {
  require can_be_judged(plan, rules), is_permutation(sorted, plan.cartons)
  claim has_unique_ids(sorted) and are_thicker_than(plan.cartons, rules.contact_gap_mm)
}

// Each carton that falls or is crushed without the lifted one is named in a fault, which was there
// before, and so was true before.
proof fn old_faults_are_harmless(
  id: Str,
  plan: Plan,
  rules: Rules,
  before: Judgment,
  rest: Judgment,
) {
  spec left = all_but(id, plan)

  require has_unique_ids(before.stack.cartons), is_permutation(before.stack.cartons, plan.cartons)
  require before.stack.contact_gap_mm == rules.contact_gap_mm,
    before.has_only_real_faults(plan, rules)
  require rest.is_true_to(left, rules), rest.names_all_that_fall(left, rules)
  require every fault in rest.faults { is_old(fault, id, before) }

  claim stands_without(id, plan, rules, before, rest)

  prove every carton in left.cartons {
    before.stack.cartons.has(carton) and rest.stack.cartons.has(carton)
  }

  prove every carton in left.cartons {
    rests_on(carton, id, plan.cartons, rules.contact_gap_mm)
      == rests_on(carton, id, before.stack.cartons, rules.contact_gap_mm)
  }

  prove every carton in left.cartons {
    is_supported(carton, left, rules)
      or not (is_supported(carton, plan, rules)
        or rests_on(carton, id, plan.cartons, rules.contact_gap_mm))
  }

  prove every carton in left.cartons { not crushes(rest, carton) or crushes(before, carton) }
  prove every carton in left.cartons {
    not tips(rest, carton)
      or tips(before, carton) and not rests_on(carton, id, plan.cartons, rules.contact_gap_mm)
  }
}
