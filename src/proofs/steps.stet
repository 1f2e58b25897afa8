// Why comparing two lists of faults shows that a step harms no carton.
part of steps

// If the fault is a danger to a carton, that carton was in the same danger before.
spec fn is_old(fault: Fault, before: [Fault]) -> Bool {
  match fault {
    :crushed(now) => any was in before { was is :crushed(f) and f.carton == now.carton }
    :unsupported(now) => any was in before { was is :unsupported(f) and f.carton == now.carton }
    :tipping(now) => any was in before { was is :tipping(f) and f.carton == now.carton }
    :overhang(_) | :too_tall(_) | :too_close(_) | :above(_) | :off_center(_) => true
  }
}

// Each carton that's in danger is named in a fault, which was there before, and so was true before.
proof fn old_dangers_harm_none(
  before: Plan,
  after: Plan,
  rules: Rules,
  was: Judgment,
  now: Judgment,
) {
  require can_be_judged(after, rules)
  require was.is_true_to(before, rules), was.has_only_real_faults(before, rules)
  require now.is_true_to(after, rules), now.names_all_that_fall(after, rules)
  require every fault in now.faults { is_old(fault, was.faults) }

  claim harms_none(before, after, rules, was, now)

  prove every carton in after.cartons {
    not is_crushed(carton.id, now) or is_crushed(carton.id, was)
  }

  prove every carton in after.cartons {
    not is_tipping(carton.id, now) or is_tipping(carton.id, was)
  }

  prove every fault in was.faults {
    if fault is :unsupported(f) { is_unsupported(f.carton, before, rules) }
  }

  prove every carton in after.cartons {
    if not is_supported(carton, after, rules) {
      any fault in now.faults { fault is :unsupported(f) and f.carton == carton.id }
    }
  }
}

// The step takes off one of the plan's cartons, that no earlier step did.
spec fn Steps.takes_anew(self, at: Int, plan: Plan) -> Bool {
  @take_off.get(at) is some(id) and is_on(id, plan) and every k in 0..at { @take_off[k] != id }
}
