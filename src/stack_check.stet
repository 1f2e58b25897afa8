// The library's entry: give `check` a plan and the warehouse's rules.
import json { Json }
import ./faults { Fault }
import ./judging { Judgment, judge }
import ./plan { Invalid, Plan, Rules }

pub type Verdict = pass | restack

pub data Report {
  verdict: Verdict,
  faults: List<Fault>,
  pallet_load_g: Int,
  // From the bottom of the stack up.
  cartons: List<CartonLoad>,
}

// `rests_on` is empty for a carton whose weight goes straight to the pallet.
pub data CartonLoad { carton: Text, load_g: Int, max_load_g: Int, rests_on: List<Share> }

pub data Share { carton: Text, grams: Int }

pub Report is Json

pub fn check(plan: Plan, rules: Rules) -> Report fails Invalid {
  if plan.problem(rules) is some(problem) { fail problem }

  judgment = judge(plan, rules)
  Report {
    verdict: if judgment.faults.is_empty() { :pass } else { :restack },
    faults: judgment.faults,
    pallet_load_g: judgment.loads.on_pallet,
    cartons: List.filled_by(judgment.stack.cartons.size, at => carton_load(judgment, at)),
  }
}

fn carton_load(judgment: Judgment, at: Size) -> CartonLoad {
  cartons = judgment.stack.cartons
  var rests_on = List<Share>()
  for k, contact in judgment.stack.footings[at].contacts {
    rests_on.push(Share { carton: cartons[contact.below].id, grams: judgment.loads.shares[at][k] })
  }

  CartonLoad {
    carton: cartons[at].id,
    load_g: judgment.loads.on_top[at],
    max_load_g: cartons[at].max_load_g,
    rests_on,
  }
}
