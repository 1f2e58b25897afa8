// Works out the steps from the plan as given to a finished pallet, and what they cost.
import ./job { Job, piled_on }
import ./moves { Move }
import ./order { in_safe_order }
import ./plan { Carton }
import ./stack { Stack }
import ./steps { Steps, is_restack }

// Less is better, and an earlier field outranks a later one.
pub data Cost {
  left_off: Int,
  taken_off: Int,
  moved: Int,
  // These rank places as a single move does, summed over the cartons in new ones.
  unheld_mm2: Int = 0,
  floors: Int = 0,
  turns: Int = 0,
  distance_mm: Int = 0,
  z_mm: Int = 0,
  y_mm: Int = 0,
  x_mm: Int = 0,
}

pub Cost is Ordered

// A finished pallet that passes, and safe steps to it.
pub data Route { finished: Stack, steps: Steps, cost: Cost }

// Returns none if there's no safe order, even with more cartons taken off and put back.
pub fn find_route(finished: Stack, edit job: Job) -> Route? {
  var extras = Set<Text>()
  loop {
    unordered = steps_to(finished, extras, job)
    steps = in_safe_order(unordered, edit job) catch stuck {
      if stuck.blamed.all(id => unordered.take_off.has(id)) { return none }
      extras.add_all(stuck.blamed)
      continue
    }

    return route_by(steps, finished, edit job)
  }
}

// Adds a last step, which puts down a carton with nothing above it, and leaves a pallet that
// passes.
pub fn Route.extended(self, move: Move, finished: Stack, edit job: Job) -> Route {
  steps = Steps { ..@steps, put_back: @steps.put_back + [move] }
  route_by(made_safe(steps, edit job) else panic("the last step is safe"), finished, edit job)
}

// Leaves out each carton that the steps take off and put back for nothing.
fn route_by(take safe_steps: Steps, finished: Stack, edit job: Job) -> Route {
  var steps = safe_steps
  while with_one_less(steps, finished, edit job) is some(fewer) { steps = fewer }
  Route { finished, steps, cost: cost_of(finished, steps.take_off.size, job) }
}

fn with_one_less(steps: Steps, finished: Stack, edit job: Job) -> Steps? {
  needed = needed_off(finished, Set(), job)
  for id in steps.take_off {
    if needed.has(id) { continue }
    others = steps.take_off.filter(other => other != id)
    if needed_off(finished, Set.of(others), job).has(id) { continue }

    fewer = Steps { take_off: others, put_back: steps.put_back.filter(move => move.carton != id) }
    if made_safe(fewer, edit job) is some(safe) { return safe }
  }

  none
}

// The search for an order can give up, so the order that they came in is tried too.
fn made_safe(steps: Steps, edit job: Job) -> Steps? {
  in_safe_order(steps, edit job) catch _ {
    return if is_restack(steps, job.plan, job.rules) { steps } else { none }
  }
}

// They're in no particular order.
fn steps_to(finished: Stack, extras: Set<Text>, job: Job) -> Steps {
  off = needed_off(finished, extras, job)
  back = finished.cartons.filter(carton => off.has(carton.id))
  Steps { take_off: off.keys(), put_back: back.map(carton => job.move_to(carton)) }
}

// Returns the cartons that move or are left off, the extras, and all that are in the way of those.
fn needed_off(finished: Stack, extras: Set<Text>, job: Job) -> Set<Text> {
  placed = finished.cartons.filter(carton => not job.is_home(carton) or extras.has(carton.id))
  lifted = job.missing_from(finished.cartons) + placed.map(carton => copy job.home(carton.id))
  Set.of((lifted + piled_on(lifted + placed, job.plan.cartons)).map(carton => "{carton.id}"))
}

// No route to this pallet costs less, though one may cost more if it needs extras.
pub fn least_cost(finished: Stack, job: Job) -> Cost {
  cost_of(finished, needed_off(finished, Set(), job).size, job)
}

fn cost_of(finished: Stack, taken_off: Int, job: Job) -> Cost {
  var cost = Cost { left_off: job.plan.cartons.size - finished.cartons.size, taken_off, moved: 0 }
  for at, carton in finished.cartons {
    if job.is_home(carton) { continue }
    move = job.move_to(carton)
    cost.moved += 1
    cost.unheld_mm2 += carton.block().footprint().area()
      - finished.patches(at).sum(patch => patch.area())
    cost.floors += finished.footings[at].contacts.size
    cost.turns += Int(move.is_turned)
    cost.distance_mm += move.distance_mm(job.home(carton.id))
    cost.z_mm += move.z_mm
    cost.y_mm += move.y_mm
    cost.x_mm += move.x_mm
  }

  cost
}
