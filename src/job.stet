// What every part of the search for a restack shares: the plan as given, and the work done so far.
import ./judging { Judgment, judge }
import ./moves { Move }
import ./plan { Carton, Plan, Rules }
import ./stack { Stack }
import ./work { Work }

pub type Job {
  // From the bottom up, so that the order that the cartons were listed in leaves no trace.
  pub readonly plan: Plan,
  pub readonly rules: Rules,
  homes: Map<Text, Carton>,
  pub work: Work,
}

pub fn Job.new(plan: Plan, rules: Rules) -> Job {
  cartons = Stack(plan, rules.contact_gap_mm).cartons
  homes = Map<Text, Carton>.of(cartons, carton => (carton.id, carton))
  Job { plan: Plan { pallet: plan.pallet, cartons }, rules, homes, work: Work() }
}

// Returns the carton as it is in the plan as given.
pub fn Job.home(self, id: Str) -> read Carton {
  @homes.get(id) else panic("the search only knows the plan's cartons")
}

pub fn Job.is_home(self, carton: Carton) -> Bool { carton == @home(carton.id) }

// Returns the move that puts a carton here, from where it was.
pub fn Job.move_to(self, placed: Carton) -> Move {
  Move {
    carton: placed.id,
    x_mm: placed.x_mm,
    y_mm: placed.y_mm,
    z_mm: placed.z_mm,
    is_turned: placed.width_mm != @home(placed.id).width_mm,
  }
}

// Returns the plan's cartons that aren't among these.
pub fn Job.missing_from(self, cartons: [Carton]) -> List<Carton> {
  ids = Set.of(cartons.map(carton => carton.id[..]))
  @plan.cartons.filter(carton => not ids.has(carton.id))
}

// Each call counts as work, so adding or removing one can change the steps. See work.stet.
pub fn Job.judge(edit self, take cartons: List<Carton>) -> Judgment {
  @work.add_judgment(cartons.size)
  judge(Plan { pallet: @plan.pallet, cartons }, @rules)
}

// Returns the cartons that have to come off before these can: those above them, and so on up.
// `cartons` are from the bottom up.
pub fn piled_on(bases: [Carton], cartons: [Carton]) -> List<Carton> {
  var blocks = bases.map(base => base.block()), pile = List<Carton>()
  for carton in cartons {
    block = carton.block()
    if not blocks.any(lower => block.is_above(lower)) { continue }
    blocks.push(block)
    pile.push(carton)
  }

  pile
}
