// The library's entry: give `check` a plan and the warehouse's rules.
pub module

import json { Json }
import ./src/faults
import ./src/following { is_stage, loses_none }
import ./src/judging { Judgment, faultless_stack_stands, judge }
import ./src/laws { can_be_judged, is_balanced, is_well_placed }
import ./src/moves { held_up_by, is_fix, is_safe_fix }
import ./src/names { reading }
import ./src/plan
import ./src/restack { find_restack }
import ./src/rounding { rounded_fix, rounded_steps }
import ./src/search { find_fix }
import ./src/steps { Steps, is_restack }

// What a caller gives.
pub type Plan = plan.Plan
pub type Pallet = plan.Pallet
pub type Carton = plan.Carton
pub type Rules = plan.Rules
pub type KeepApart = plan.KeepApart
pub type NeverAbove = plan.NeverAbove
pub type Name = plan.Name
pub type Offset = plan.Offset
pub type Distance = plan.Distance
pub type Length = plan.Length
pub type Weight = plan.Weight
pub type Rating = plan.Rating
pub type Percent = plan.Percent

// What it gets back.
pub type Invalid = plan.Invalid
pub type Move = moves.Move
pub type Fault = faults.Fault
pub type Side = faults.Side
pub type Crushed = faults.Crushed
pub type Unsupported = faults.Unsupported
pub type Tipping = faults.Tipping
pub type Overhang = faults.Overhang
pub type TooTall = faults.TooTall
pub type TooClose = faults.TooClose
pub type Above = faults.Above
pub type OffCenter = faults.OffCenter

pub type Verdict = pass | restack

pub data Report {
  verdict: Verdict,
  faults: List<Fault>,
  // A single move after which the plan passes, if one was found.
  fix: Fix?,
  // Steps are looked for on request, if the plan fails and has no single move.
  looked_for_steps: Bool = false,
  restack: Restack? = none,
  pallet_load_g: Int,
  // From the bottom of the stack up.
  cartons: List<CartonLoad>,
}

// A move, with the cartons that a picker finds its two ends by. `onto` is empty for the deck.
pub data Fix {
  move: Move,
  from_under: List<Text>,
  onto: List<Text>,
  under: List<Text>,
  // The same move, with each distance that can safely be rounded on a whole centimeter.
  rounded: Move? = none,
}

// The move as the picker is told it.
pub fn Fix.told(self) -> Move { @rounded else @move }

// Steps after which the pallet passes. All the taking off comes first.
pub data Restack {
  take_off: List<Text>,
  // Nothing is above a carton as it's handled, so `from_under` and `under` are empty.
  put_back: List<Fix>,
  // Those that go back just where they were.
  returned: List<Text> = [],
  // In the order that they came off.
  left_off: List<Text>,
  // The finished pallet, from the bottom up.
  plan: Plan,
}

// `rests_on` is empty for a carton whose weight goes straight to the pallet.
pub data CartonLoad { carton: Text, load_g: Int, max_load_g: Int, rests_on: List<Share> }

pub data Share { carton: Text, grams: Int }

// The skipped fields are only there for the wording.
pub Report is Json { skip looked_for_steps }
pub Fix is Json { skip rounded }
pub Restack is Json { skip returned }

// The claims are in the order of README.md's list of what's proved, and under its headings.
pub fn check(plan: Plan, rules: Rules, with_steps: Bool = false) -> Report fails Invalid {
  spec judged = judge(plan, rules)

  // LOADS

  // The weight reaching the pallet equals the cartons' total weight, to the gram.
  claim if succeeds {
    result.pallet_load_g == plan.cartons.sum(carton => carton.weight_g)
  }

  // Weight is passed down by contact area, and a carton is judged on all that reaches it.
  claim if succeeds {
    judged.is_true_to(plan, rules) and result.faults == judged.faults
  }

  // The table shows those same loads.
  claim if succeeds {
    result.cartons.size == judged.stack.cartons.size
      and every at, line in result.cartons { line.shows(judged, at) }
  }

  // THE VERDICT

  // A plan is refused exactly if it can't be judged. Any other passes exactly if it has no faults.
  claim fails == not can_be_judged(plan, rules)
  claim if succeeds { (result.verdict is :pass) == result.faults.is_empty() }

  // No two cartons in an answer have ids that read the same.
  claim if succeeds {
    every at, carton in plan.cartons {
      every j in 0..at { reading(plan.cartons[j].id) != reading(carton.id) }
    }
  }

  // Every carton that's unsupported or tips is named. `is_true_to` says so of the crushed ones.
  claim if succeeds { judged.names_all_that_fall(plan, rules) }

  // A pallet that passes has no carton that's unsupported, out of bounds or by the wrong goods.
  claim if succeeds and result.verdict is :pass {
    every carton in plan.cartons { is_well_placed(carton, plan, rules) }
  }

  // Its center of weight is near the pallet's.
  claim if succeeds and result.verdict is :pass {
    is_balanced(plan.cartons, plan.pallet, rules.max_off_center_mm)
  }

  // Nothing in it would fall.
  claim if succeeds and result.verdict is :pass { judged.forces().hold_all_still() }

  // Every fault is true of the carton that it names, so a plan that breaks no rule passes.
  claim if succeeds { judged.has_only_real_faults(plan, rules) }

  // A SUGGESTED MOVE

  // No move is suggested unless it has been checked in full.
  claim if succeeds and result.fix is some(fix) {
    every move in fix.exact_and_told() { is_fix(move, plan, rules) }
  }

  // It's safe to make, and the pallet then passes, as `is_safe_fix` defines it.
  claim if succeeds and result.fix is some(fix) {
    every move in fix.exact_and_told() { is_safe_fix(move, plan, rules) }
  }

  // Rounding changes only its two distances.
  claim if succeeds and result.fix is some(fix) {
    told = fix.told()
    told == Move { ..fix.move, x_mm: told.x_mm, y_mm: told.y_mm }
  }

  // THE STEPS OF A RESTACK

  // Steps are looked for exactly if they're asked for, and there's no other way to a pass.
  claim if succeeds {
    result.looked_for_steps == (with_steps and result.verdict is :restack and result.fix is none)
      and (result.looked_for_steps or result.restack is none)
  }

  // No steps are given unless they've been checked in full.
  claim if succeeds and result.restack is some(restack) { is_restack(restack.steps(), plan, rules) }

  // Every step is safe, as `Steps.is_safe_step` defines it.
  claim if succeeds and result.restack is some(restack) {
    every steps in restack.exact_and_told() { steps.are_safe(plan, rules) }
  }

  // If I follow the steps, the pallet passes.
  claim if succeeds and result.restack is some(restack) {
    every steps in restack.exact_and_told() {
      finished = steps.applied_to(plan)
      can_be_judged(finished, rules) and judge(finished, rules).faults.is_empty()
    }
  }

  // The report shows the pallet that the exact steps end with.
  claim if succeeds and result.restack is some(restack) {
    restack.plan.pallet == plan.pallet
      and is_permutation(restack.plan.cartons, restack.steps().applied_to(plan).cartons)
  }

  // They lose, double or alter no carton, and one that no step names stays where it was.
  claim if succeeds and result.restack is some(restack) {
    steps = restack.steps()
    loses_none(plan, steps.applied_to(plan), restack.left_off)
      and is_stage(steps.applied_to(plan), plan, steps.take_off, steps.put_back)
  }

  if plan.problem(rules) is some(problem) { fail problem }

  judgment = judge(plan, rules)
  proof faultless_stack_stands(judgment, plan, rules)
  passes = judgment.faults.is_empty()
  move = if passes { none } else { find_fix(plan, rules, judgment) }
  looked_for_steps = with_steps and not passes and move is none
  steps = if looked_for_steps { find_restack(plan, rules) } else { none }
  Report {
    verdict: if passes { :pass } else { :restack },
    faults: judgment.faults,
    fix: move.map(found => fix_by(found, judgment, plan, rules)),
    looked_for_steps,
    restack: steps.map(found => restack_by(found, plan, rules)),
    pallet_load_g: judgment.loads.on_pallet,
    cartons: List.filled_by(judgment.stack.cartons.size, at => carton_load(judgment, at)),
  }
}

fn fix_by(move: Move, before: Judgment, plan: Plan, rules: Rules) -> Fix {
  proved require can_be_judged(plan, rules)
  proved require is_fix(move, plan, rules) and is_safe_fix(move, plan, rules)
  claim result.move == move
  claim result.told() == Move { ..move, x_mm: result.told().x_mm, y_mm: result.told().y_mm }
  claim is_fix(result.told(), plan, rules) and is_safe_fix(result.told(), plan, rules)

  after = judge(move.applied_to(plan), rules)
  Fix {
    move,
    from_under: held_up_by(move.carton, before),
    onto: floors_of(move.carton, after),
    under: held_up_by(move.carton, after),
    rounded: rounded_fix(move, plan, rules),
  }
}

spec fn Fix.exact_and_told(self) -> [Move] { [@move, @told()] }

fn Restack.steps(self) -> Steps {
  Steps { take_off: @take_off, put_back: @put_back.map(fix => fix.move) }
}

fn Restack.told_steps(self) -> Steps {
  Steps { take_off: @take_off, put_back: @put_back.map(fix => fix.told()) }
}

spec fn Restack.exact_and_told(self) -> [Steps] { [@steps(), @told_steps()] }

fn restack_by(steps: Steps, plan: Plan, rules: Rules) -> Restack {
  proved require can_be_judged(plan, rules) and is_restack(steps, plan, rules)
  claim result.steps() == steps and result.left_off == steps.left_off()
  claim result.told_steps() == rounded_steps(steps, plan, rules)
  claim result.told_steps().are_safe(plan, rules)
  claim result.plan.pallet == plan.pallet
  claim is_permutation(result.plan.cartons, steps.applied_to(plan).cartons)

  told = rounded_steps(steps, plan, rules)
  after = judge(steps.applied_to(plan), rules)
  Restack {
    take_off: steps.take_off,
    put_back: List.filled_by(steps.put_back.size, at => {
      move = steps.put_back[at]
      onto = floors_of(move.carton, after)
      Fix { move, from_under: [], onto, under: [], rounded: told.put_back[at] }
    }),
    returned: steps.returned(plan),
    left_off: steps.left_off(),
    plan: Plan { pallet: plan.pallet, cartons: after.stack.cartons },
  }
}

fn floors_of(id: Str, after: Judgment) -> List<Text> {
  at = after.stack.cartons.find_where(carton => carton.id == id)
    else panic("a move keeps its carton")
  carton_load(after, at).rests_on.map(share => share.carton)
}

fn carton_load(judgment: Judgment, at: Size) -> CartonLoad {
  claim result.shows(judgment, at)

  cartons = judgment.stack.cartons
  var rests_on = List<Share>()
  for k, contact in judgment.stack.footings[at].contacts {
    rests_on.push(Share { carton: cartons[contact.below].id, grams: judgment.loads.shares[at][k] })
  }

  CartonLoad {
    carton: cartons[at].id,
    load_g: judgment.loads.on_top[at],
    max_load_g: cartons[at].max_load_g,
    rests_on,
  }
}

// The line gives the carton's load and rating, and what it passes to each carton that it weighs on.
spec fn CartonLoad.shows(self, judgment: Judgment, at: Int) -> Bool {
  carton = judgment.stack.cartons.get(at) else return false
  contacts = judgment.stack.footings[at].contacts
  @carton == carton.id
    and @max_load_g == carton.max_load_g
    and judgment.loads.on_top.get(at) == @load_g
    and @rests_on.size == contacts.size
    and every k, share in @rests_on {
      share.carton == judgment.stack.cartons[contacts[k].below].id
        and judgment.loads.shares.get(at)?.get(k) == share.grams
    }
}
