// What it takes for a fault to be true of a carton. Like laws.stet, this shares nothing with the
// code that it judges.
import ./faults { Fault }
import ./laws {
  breaks_keep_apart, breaks_never_above, is_low_enough, is_supported, is_within_edges, leans_past,
}
import ./plan { Carton, Plan, Rules }

// The fault names this carton, which breaks the rule that it says. `load_g` is what the carton
// carries, and `tips` is whether that tips it.
pub spec fn is_real(
  fault: Fault,
  carton: Carton,
  load_g: Int,
  tips: Bool,
  plan: Plan,
  rules: Rules,
) -> Bool {
  match fault {
    :crushed(f) => f.carton == carton.id
      and f.load_g == load_g
      and f.max_load_g == carton.max_load_g
      and load_g > carton.max_load_g
    :tipping(f) => f.carton == carton.id and tips
    :off_center(f) => f.carton == carton.id
      and leans_past(plan.cartons, plan.pallet, f.side, rules.max_off_center_mm)
    :unsupported(_) | :overhang(_) | :too_tall(_) | :too_close(_) | :above(_) =>
      is_misplacing(fault, carton, plan, rules)
  }
}

// The same, for the faults that depend only on where cartons are.
pub spec fn is_misplacing(fault: Fault, carton: Carton, plan: Plan, rules: Rules) -> Bool {
  match fault {
    :unsupported(f) => f.carton == carton.id and not is_supported(carton, plan, rules)
    :overhang(f) => f.carton == carton.id and not is_within_edges(carton, plan.pallet, rules)
    :too_tall(f) => f.carton == carton.id and not is_low_enough(carton, rules)
    :too_close(_) | :above(_) => is_bad_company(fault, carton, plan.cartons, rules)
    :crushed(_) | :tipping(_) | :off_center(_) => false
  }
}

// The fault names at least one other carton, and this one breaks a rule with each of them.
pub spec fn is_bad_company(fault: Fault, carton: Carton, cartons: [Carton], rules: Rules) -> Bool {
  if fault is :too_close(f) {
    return f.carton == carton.id and f.others.size > 0 and any rule in rules.keep_apart {
      every id in f.others {
        any other in cartons {
          other.id == id and breaks_keep_apart(carton, other, rule, rules.contact_gap_mm)
        }
      }
    }
  }

  fault is :above(f)
    and f.carton == carton.id
    and f.others.size > 0
    and any rule in rules.never_above {
      every id in f.others {
        any other in cartons { other.id == id and breaks_never_above(carton, other, rule) }
      }
    }
}
