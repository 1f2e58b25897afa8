// Why the lists of faults show that a step harms no carton.
part of steps

// Each carton that's in danger is named in a fault, which was there before, and so was true before.
proof fn old_dangers_harm_none(
  before: Plan,
  after: Plan,
  rules: Rules,
  was: Judgment,
  now: Judgment,
) {
  require can_be_judged(after, rules)
  require was.is_true_to(before, rules), was.has_only_real_faults(before, rules)
  require now.is_true_to(after, rules), now.names_all_that_fall(after, rules)
  require every fault in now.faults { is_old(fault, was.faults) }

  claim harms_none(before, after, rules, was, now)

  // The three dangers are taken in turn.
  prove every carton in after.cartons {
    not is_crushed(carton.id, now) or is_crushed(carton.id, was)
  }

  prove every carton in after.cartons {
    not is_tipping(carton.id, now) or is_tipping(carton.id, was)
  }

  prove every fault in was.faults {
    if fault is :unsupported(f) { is_unsupported(f.carton, before, rules) }
  }

  prove every carton in after.cartons {
    if not is_supported(carton, after, rules) {
      any fault in now.faults { fault is :unsupported(f) and f.carton == carton.id }
    }
  }
}

// No fault says that one of the marked cartons is in danger.
spec fn are_unnamed(marks: [Bool], now: Judgment) -> Bool {
  marks.size == now.stack.cartons.size and every at, carton in now.stack.cartons {
    if marks[at] {
      every fault in now.faults { not fault.is_danger_to(carton.id) }
    }
  }
}

// Each carton that's in danger is named in a fault, and none that bears this one is.
proof fn unnamed_bearers_are_sound(
  id: Str,
  bears: [Bool],
  plan: Plan,
  rules: Rules,
  now: Judgment,
) {
  require now.is_true_to(plan, rules), now.names_all_that_fall(plan, rules)
  require now.stack.marks_all_that_bear(id, bears), are_unnamed(bears, now)

  claim is_safely_borne(id, plan, rules, now)

  prove every at, carton in now.stack.cartons {
    if carton.id == id { is_sound_below(at, plan, rules, now) }
  } by {
    marks_reach_the_deck(at, id, bears, plan, rules, now)
  }
}

proof fn marks_reach_the_deck(
  at: Int,
  id: Str,
  bears: [Bool],
  plan: Plan,
  rules: Rules,
  now: Judgment,
) {
  spec cartons = now.stack.cartons

  require now.stack.is_built_from(plan, rules.contact_gap_mm),
    now.stack.marks_all_that_bear(id, bears)
  require every i, carton in cartons {
    if bears[i] { is_out_of_danger(carton.id, plan, rules, now) }
  }

  require 0 <= at < cartons.size, bears[at] or cartons[at].id == id
  decreases at

  claim is_sound_below(at, plan, rules, now)

  prove every below in 0..at {
    if bears[below] { is_sound_below(below, plan, rules, now) }
  } by {
    marks_reach_the_deck(below, id, bears, plan, rules, now)
  }
}

// The step takes off one of the plan's cartons, that no earlier step did.
spec fn Steps.takes_anew(self, at: Int, plan: Plan) -> Bool {
  @take_off.get(at) is some(id) and is_on(id, plan) and every k in 0..at { @take_off[k] != id }
}

// Taking off is as safe wherever the cartons then go back.
pub proof fn same_taking_off_is_safe(steps: Steps, other: Steps, plan: Plan, rules: Rules) {
  require steps.are_safe(plan, rules), other.take_off == steps.take_off
  claim every done in 0..other.take_off.size { other.is_safe_step(done, plan, rules) }
}
