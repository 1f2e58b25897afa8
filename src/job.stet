// What every part of the search for a restack shares: the plan as given, and the work done so far.
import ./judging { Judgment, judge }
import ./plan { Carton, Plan, Rules }
import ./stack { Stack }

pub type Job {
  // From the bottom up, so that the order that the cartons were listed in leaves no trace.
  pub readonly plan: Plan,
  pub readonly rules: Rules,
  homes: Map<Text, Carton>,
  // The search stops by this and not by the clock, so that every machine gives the same answer.
  pub work: Int,
}

pub fn Job.new(plan: Plan, rules: Rules) -> Job {
  cartons = Stack(plan, rules.contact_gap_mm).cartons
  homes = Map<Text, Carton>.of(cartons, carton => (carton.id, carton))
  Job { plan: Plan { pallet: plan.pallet, cartons }, rules, homes, work: 0 }
}

// Returns the carton as it is in the plan as given.
pub fn Job.home(self, id: Str) -> read Carton {
  @homes.get(id) else panic("the search only knows the plan's cartons")
}

pub fn Job.judge(edit self, take cartons: List<Carton>) -> Judgment {
  @work += cartons.size
  judge(Plan { pallet: @plan.pallet, cartons }, @rules)
}

// Returns the cartons that have to come off before these can: those above them, and so on up.
// `cartons` are from the bottom up.
pub fn piled_on(bases: [Carton], cartons: [Carton]) -> List<Carton> {
  var blocks = bases.map(base => base.block()), pile = List<Carton>()
  for carton in cartons {
    block = carton.block()
    if not blocks.any(lower => block.is_above(lower)) { continue }
    blocks.push(block)
    pile.push(carton)
  }

  pile
}
