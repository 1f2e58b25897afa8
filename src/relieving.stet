// The two plain cures for a plan whose only fault is one crushed carton: put it on top, or swap it
// with one of the same size. The search may miss both, so these are tried one by one.
import ./job { Job, piled_on }
import ./judging { Judgment }
import ./moves { Move }
import ./placing { put }
import ./plan { Carton }
import ./route { Route, find_route }
import ./shortlist { Shortlist }
import ./work { stuck_places_budget }

// The route leaves nothing off.
pub fn relieving_route(edit job: Job) -> Route? {
  given = job.judge(job.plan.cartons)
  [:crushed(fault)] = given.faults[..] else return none
  weak = copy job.home(fault.carton)
  on_top = route_to_top(weak, edit job)
  swap = route_by_swap(weak, given, edit job) else return on_top
  if on_top is some(route) and route.cost < swap.cost { route } else { swap }
}

fn route_to_top(weak: Carton, edit job: Job) -> Route? {
  rest = job.judge(job.plan.cartons.filter(carton => carton.id != weak.id))
  var wasted_work = 0
  for spot in Shortlist.on_top(weak, rest, job.rules, edit job.work) {
    after = put(spot.move.place(weak), rest, edit job) else continue
    work_before = job.work.spent
    if route_if_passes(after, edit job) is some(route) { return route }
    wasted_work += job.work.spent - work_before
    if wasted_work > stuck_places_budget { break }
  }

  none
}

fn route_by_swap(weak: Carton, given: Judgment, edit job: Job) -> Route? {
  for other in partners_for(weak, given) {
    rest = job.plan.cartons.filter(carton => carton.id != weak.id and carton.id != other.id)
    after = job.judge(rest + [in_place_of(other, weak), in_place_of(weak, other)])
    if route_if_passes(after, edit job) is some(route) { return route }
  }

  none
}

// Those that take the fewest more cartons off come first, and then the nearest.
fn partners_for(weak: Carton, given: Judgment) -> List<Carton> {
  cartons = given.stack.cartons
  bears_weak = given.stack.bearing(weak.id)
  var ranked = List<((Int, Int), Carton)>()
  for at, other in cartons {
    placed = in_place_of(other, weak)
    if other.id == weak.id or placed.block() != other.block() { continue }

    // The swap changes the load on this place only if the weak carton is part of it.
    if not bears_weak[at] and given.loads.on_top[at] > weak.max_load_g { continue }

    in_the_way = piled_on([weak, other], cartons).count(each => each != weak and each != other)
    ranked.push(((in_the_way, move_into(other, weak).distance_mm(weak)), other))
  }

  ranked.sort_by(((key, _)) => key)
  ranked.map(((_, carton)) => carton)
}

fn in_place_of(other: Carton, carton: Carton) -> Carton { move_into(other, carton).place(carton) }

// If the two are the same size, the carton then fills just the other's space.
fn move_into(other: Carton, carton: Carton) -> Move {
  Move {
    carton: carton.id,
    x_mm: other.x_mm,
    y_mm: other.y_mm,
    z_mm: other.z_mm,
    is_turned: carton.width_mm != other.width_mm,
  }
}

fn route_if_passes(finished: Judgment, edit job: Job) -> Route? {
  if finished.faults.is_empty() { find_route(finished.stack, edit job) } else { none }
}
