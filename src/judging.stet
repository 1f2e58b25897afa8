// Holds a plan against the warehouse's rules.
import ./balance { balance_faults }
import ./blame { is_misplacing, is_real }
import ./equilibrium { Forces, Press, rests_on_something }
import ./faults { Crushed, Fault, Overhang, Side, Tipping, TooTall, Unsupported }
import ./laws {
  are_thicker_than, is_balanced, is_low_enough, is_supported, is_well_placed, is_within_edges,
  leans_past, resting_mm2,
}
import ./loads { Loads, is_passed_down, pass_down }
import ./mass { Mass }
import ./plan { Carton, Pallet, Plan, Rules }
import ./separation { separation_faults }
import ./stack { Stack }
import ./tipping { Steadiness, find_tipping, forces_in }

pub data Judgment {
  stack: Stack,
  loads: Loads,
  masses: List<Mass>,
  presses: ProofOnly<List<Press>>,
  faults: List<Fault>,
}

// Finds every fault. They're listed from the bottom of the stack up, and then the pallet's balance.
pub fn judge(plan: Plan, rules: Rules) -> Judgment {
  claim result.is_true_to(plan, rules)
  claim if are_thicker_than(plan.cartons, rules.contact_gap_mm) {
    result.names_all_that_fall(plan, rules) and result.has_only_real_faults(plan, rules)
  }

  claim if result.faults.is_empty() {
    every carton in plan.cartons { is_well_placed(carton, plan, rules) }
  }

  claim if result.faults.is_empty() {
    is_balanced(plan.cartons, plan.pallet, rules.max_off_center_mm)
  }

  stack = Stack(plan, rules.contact_gap_mm)
  loads = pass_down(stack)
  Steadiness { tips, masses, presses } = find_tipping(stack)
  var faults = List<Fault>()
  for at, carton in stack.cartons {
    // So far, every carton in danger is named, and every fault is real.
    invariant every i in 0..at { names_if_crushed(faults, stack.cartons[i], loads.on_top[i]) }
    invariant every i in 0..at {
      names_if_falling(faults, stack.cartons[i], tips[i], plan, rules)
    }

    invariant if are_thicker_than(plan.cartons, rules.contact_gap_mm) {
      every fault in faults {
        any i in 0..at {
          is_real(fault, stack.cartons[i], loads.on_top[i], tips[i], plan, rules)
        }
      }
    }

    invariant if faults.is_empty() {
      every i in 0..at { is_well_placed(stack.cartons[i], plan, rules) }
    }

    if crush_fault(stack, loads, at) is some(fault) { faults.push(fault) }
    if tips[at] { faults.push(:tipping(Tipping { carton: carton.id })) }
    faults.append(placing_faults(stack, at, plan, rules))
  }

  proof lean_ignores_order(stack.cartons, plan.cartons, plan.pallet)
  faults.append(balance_faults(stack.cartons, plan.pallet, rules.max_off_center_mm))
  Judgment { stack, loads, masses, presses, faults }
}

// The faults that depend only on where cartons are, and not on what they weigh.
fn placing_faults(stack: Stack, at: Size, plan: Plan, rules: Rules) -> List<Fault> {
  proved require at < stack.cartons.size and stack.is_built_from(plan, rules.contact_gap_mm)
  claim if result.is_empty() { is_well_placed(stack.cartons[at], plan, rules) }
  claim names_if_falling(result, stack.cartons[at], false, plan, rules)
  claim if are_thicker_than(plan.cartons, rules.contact_gap_mm) {
    every fault in result { is_misplacing(fault, stack.cartons[at], plan, rules) }
  }

  carton = stack.cartons[at]
  var faults = List<Fault>()
  if support_fault(stack, at, plan, rules) is some(fault) { faults.push(fault) }
  if overhang_fault(carton, plan.pallet, rules) is some(fault) { faults.push(fault) }
  if height_fault(carton, rules) is some(fault) { faults.push(fault) }
  faults + separation_faults(carton, stack.cartons, rules)
}

fn crush_fault(stack: Stack, loads: Loads, at: Size) -> Fault? {
  carton = stack.cartons[at]
  if loads.on_top[at] <= carton.max_load_g { return none }

  :crushed(Crushed {
    carton: carton.id,
    load_g: loads.on_top[at],
    max_load_g: carton.max_load_g,
    under: stack.resting_on(at).map(upper => stack.cartons[upper].id),
  })
}

// A carton that nothing holds up is at fault even if the rules ask for 0%.
pub fn is_held_enough(held_mm2: Int, base_mm2: Int, rules: Rules) -> Bool {
  held_mm2 > 0 and held_mm2 * 100 >= base_mm2 * rules.min_support_percent
}

fn support_fault(stack: Stack, at: Size, plan: Plan, rules: Rules) -> Fault? {
  proved require at < stack.cartons.size and stack.is_built_from(plan, rules.contact_gap_mm)
  claim if result is none { is_supported(stack.cartons[at], plan, rules) }
  claim if result is some(fault) {
    fault is :unsupported(f) and f.carton == stack.cartons[at].id
  }

  claim if result is not none and are_thicker_than(plan.cartons, rules.contact_gap_mm) {
    not is_supported(stack.cartons[at], plan, rules)
  }

  carton = stack.cartons[at]
  held_mm2 = stack.held_mm2(at)
  base_mm2 = carton.width_mm * carton.depth_mm
  if is_held_enough(held_mm2, base_mm2, rules) { return none }

  :unsupported(Unsupported {
    carton: carton.id,
    held_mm2,
    base_mm2,
    min_support_percent: rules.min_support_percent,
  })
}

fn overhang_fault(carton: Carton, pallet: Pallet, rules: Rules) -> Fault? {
  claim (result is none) == is_within_edges(carton, pallet, rules)
  claim if result is some(fault) { fault is :overhang(f) and f.carton == carton.id }

  var side = Side.left
  for other in Side.all {
    if overhang(carton, pallet, other) > overhang(carton, pallet, side) { side = other }
  }

  overhang_mm = overhang(carton, pallet, side)
  if overhang_mm <= rules.max_overhang_mm { return none }
  :overhang(Overhang {
    carton: carton.id,
    side,
    overhang_mm,
    max_overhang_mm: rules.max_overhang_mm,
  })
}

// This is negative for a carton that stops short of the edge.
fn overhang(carton: Carton, pallet: Pallet, side: Side) -> Int {
  match side {
    :left => -carton.x_mm
    :right => carton.x_mm + carton.width_mm - pallet.width_mm
    :front => -carton.y_mm
    :back => carton.y_mm + carton.depth_mm - pallet.depth_mm
  }
}

pub fn height_fault(carton: Carton, rules: Rules) -> Fault? {
  claim (result is none) == is_low_enough(carton, rules)

  max_height_mm = try rules.max_height_mm
  top_mm = carton.z_mm + carton.height_mm
  if top_mm <= max_height_mm { return none }
  :too_tall(TooTall { carton: carton.id, top_mm, max_height_mm })
}

// The loads are those of the plan's own cartons, and every carton that they crush is named.
pub spec fn Judgment.is_true_to(self, plan: Plan, rules: Rules) -> Bool {
  @stack.is_built_from(plan, rules.contact_gap_mm)
    and is_passed_down(@stack, @loads)
    and @loads.on_pallet == plan.cartons.sum(carton => carton.weight_g)
    and every at, carton in @stack.cartons { names_if_crushed(@faults, carton, @loads.on_top[at]) }
}

spec fn names_if_crushed(faults: [Fault], carton: Carton, load_g: Int) -> Bool {
  load_g <= carton.max_load_g or any fault in faults {
    fault is :crushed(f) and f.carton == carton.id and f.load_g == load_g
  }
}

pub spec fn Judgment.forces(self) -> Forces { forces_in(@stack, @presses) }

// The cartons could really press on each other this way, and every one that it tips is named, as is
// every one that's unsupported.
pub spec fn Judgment.names_all_that_fall(self, plan: Plan, rules: Rules) -> Bool {
  @forces().are_possible() and every at, carton in @stack.cartons {
    @forces().are_fair_to(at) and names_if_falling(@faults, carton, @forces().tip(at), plan, rules)
  }
}

spec fn names_if_falling(
  faults: [Fault],
  carton: Carton,
  tips: Bool,
  plan: Plan,
  rules: Rules,
) -> Bool {
  (not tips or any fault in faults { fault is :tipping(f) and f.carton == carton.id })
    and (is_supported(carton, plan, rules)
      or any fault in faults { fault is :unsupported(f) and f.carton == carton.id })
}

// No fault is made up.
pub spec fn Judgment.has_only_real_faults(self, plan: Plan, rules: Rules) -> Bool {
  @loads.on_top.size == @stack.cartons.size and every fault in @faults {
    any at, carton in @stack.cartons {
      is_real(fault, carton, @loads.on_top[at], @forces().tip(at), plan, rules)
    }
  }
}

// With no carton unsupported and none tipping, nothing moves.
pub proof fn faultless_stack_stands(judgment: Judgment, plan: Plan, rules: Rules) {
  require judgment.is_true_to(plan, rules), judgment.names_all_that_fall(plan, rules)
  claim if judgment.faults.is_empty() { judgment.forces().hold_all_still() }

  cartons = judgment.stack.cartons
  prove every carton in cartons {
    if is_supported(carton, plan, rules) {
      rests_on_something(carton, cartons, plan.pallet, rules.contact_gap_mm)
    }
  }
}

proof fn lean_ignores_order(a: [Carton], b: [Carton], pallet: Pallet) {
  require is_permutation(a, b)
  claim every side: Side {
    every mm: Int {
      leans_past(a, pallet, side, mm) == leans_past(b, pallet, side, mm)
    }
  }
}
