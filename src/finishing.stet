// The search only tries a few places for each carton. This goes over its best route, and tries
// every place that a single move would, for each carton that's left off or is in a new place.
import ./job { Job }
import ./judging { Judgment }
import ./placing { put, put_home }
import ./plan { Carton }
import ./route { Route, find_route, least_cost }
import ./shortlist { Shortlist }
import ./spots { Spot, Touch }
import ./stack { Stack, is_set_down }
import ./work { better_places_budget }

// Each change lowers the cost, so this ends.
pub fn finished_off(take found: Route, edit job: Job) -> Route {
  var route = found
  stops_at = job.work.spent + better_places_budget
  loop {
    cost = route.cost
    for carton in job.missing_from(route.finished.cartons) {
      if with_added(carton, route, edit job) is some(fuller) { route = fuller }
    }

    for carton in route.finished.cartons.filter(each => not job.is_home(each)) {
      if job.work.spent > stops_at { break }
      if with_better_place(carton.id, route, stops_at, edit job) is some(better) { route = better }
    }

    if route.cost == cost { return route }
  }
}

fn with_added(carton: Carton, route: Route, edit job: Job) -> Route? {
  site = job.judge(route.finished.cartons)
  after = try put_last(carton, site, edit job)
  placed = after.stack.cartons.first_where(each => each.id == carton.id) else panic("it was put on")
  route.extended(job.move_to(placed), after.stack, edit job)
}

// Adds the carton in one more step, at home if it can. `site` passes, and so does the result.
fn put_last(carton: Carton, site: Judgment, edit job: Job) -> Judgment? {
  is_covered = site.stack.cartons.any(other => other.block().is_above(carton.block()))
  if not is_covered
      and put_home(carton, site, edit job) is some(after)
      and after.faults.is_empty() {
    return after
  }

  for spot in Shortlist.on_top(carton, site, job.rules, edit job.work) {
    if put(spot.move.place(carton), site, edit job) is some(after) { return after }
  }

  none
}

// Every other carton ends where it did.
fn with_better_place(id: Str, route: Route, stops_at: Int, edit job: Job) -> Route? {
  carton = copy job.home(id)
  rest = job.judge(route.finished.cartons.filter(other => other.id != id))
  if put_home(carton, rest, edit job) is some(after)
      and cheaper_route(after, route, edit job) is some(better) {
    return better
  }

  now = spot_of(id, route.finished, job)
  for spot in Shortlist.anywhere(carton, rest, job.rules, better_than: now) {
    if job.work.spent > stops_at { break }
    after = put(spot.move.place(carton), rest, edit job) else continue
    if cheaper_route(after, route, edit job) is some(better) { return better }
  }

  none
}

// It has just what it takes to rank it.
fn spot_of(id: Str, stack: Stack, job: Job) -> Spot {
  at = stack.cartons.find_where(each => each.id == id) else panic("the carton is on the pallet")
  Spot {
    move: job.move_to(stack.cartons[at]),
    held_mm2: stack.patches(at).sum(patch => patch.area()),
    floors: stack.footings[at].contacts.map(each => Touch { at: each.below, patch: each.patch }),
    roofs: [],
  }
}

fn cheaper_route(after: Judgment, than: Route, edit job: Job) -> Route? {
  if not after.faults.is_empty() or least_cost(after.stack, job) >= than.cost { return none }
  if not are_set_down(after.stack, job) { return none }
  route = try find_route(after.stack, edit job)
  if route.cost < than.cost { route } else { none }
}

// A carton that stays at home may rest across the contact gap.
fn are_set_down(stack: Stack, job: Job) -> Bool {
  stack.cartons.all(carton => job.is_home(carton) or is_set_down(carton, stack.cartons))
}
