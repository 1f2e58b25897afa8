// The library's entry: give `check` a plan and the warehouse's rules.
import json { Json }
import ./faults { Fault }
import ./judging { Judgment, judge }
import ./moves { Move, held_up_by }
import ./plan { Invalid, Plan, Rules }
import ./search { find_fix }

pub type Verdict = pass | restack

pub data Report {
  verdict: Verdict,
  faults: List<Fault>,
  // A single move after which the plan passes, if one was found.
  fix: Fix?,
  pallet_load_g: Int,
  // From the bottom of the stack up.
  cartons: List<CartonLoad>,
}

// A move, with the cartons that a picker finds its two ends by. `onto` is empty for the deck.
pub data Fix { move: Move, from_under: List<Text>, onto: List<Text>, under: List<Text> }

// `rests_on` is empty for a carton whose weight goes straight to the pallet.
pub data CartonLoad { carton: Text, load_g: Int, max_load_g: Int, rests_on: List<Share> }

pub data Share { carton: Text, grams: Int }

pub Report is Json

pub fn check(plan: Plan, rules: Rules) -> Report fails Invalid {
  if plan.problem(rules) is some(problem) { fail problem }

  judgment = judge(plan, rules)
  passes = judgment.faults.is_empty()
  move = if passes { none } else { find_fix(plan, rules, judgment) }
  Report {
    verdict: if passes { :pass } else { :restack },
    faults: judgment.faults,
    fix: move.map(found => with_landmarks(found, judgment, judge(found.applied_to(plan), rules))),
    pallet_load_g: judgment.loads.on_pallet,
    cartons: List.filled_by(judgment.stack.cartons.size, at => carton_load(judgment, at)),
  }
}

fn with_landmarks(move: Move, before: Judgment, after: Judgment) -> Fix {
  at = after.stack.cartons.find_where(carton => carton.id == move.carton)
    else panic("a move keeps its carton")
  Fix {
    move,
    from_under: held_up_by(move.carton, before),
    onto: carton_load(after, at).rests_on.map(share => share.carton),
    under: held_up_by(move.carton, after),
  }
}

fn carton_load(judgment: Judgment, at: Size) -> CartonLoad {
  cartons = judgment.stack.cartons
  var rests_on = List<Share>()
  for k, contact in judgment.stack.footings[at].contacts {
    rests_on.push(Share { carton: cartons[contact.below].id, grams: judgment.loads.shares[at][k] })
  }

  CartonLoad {
    carton: cartons[at].id,
    load_g: judgment.loads.on_top[at],
    max_load_g: cartons[at].max_load_g,
    rests_on,
  }
}
