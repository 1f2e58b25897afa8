// Rules out most places for a carton without judging the whole plan for each. Apart from rounding,
// a load is a weighted sum of the weights above it, so the effect of one more carton can be worked
// out from the few that it touches. A place that gets through is still judged in full.
import ./faults { Danger, Fault }
import ./judging { Judgment }
import ./loads { split }
import ./plan { Carton }
import ./seesaw { Seesaw }
import ./spots { Spot }
import ./stack { Stack }

// A carton that's crushed, or that the moved carton's weight could crush.
data Watched {
  at: Size,
  // For each carton, the fraction of a weight on its top that reaches the watched one.
  reach: List<F64>,
  // How much more it could take, and how far rounding could change what reaches it.
  room_g: F64,
  rounding_g: F64,
}

// What a prop has to do for a carton that's in danger.
data Need {
  // For each carton, whether a prop under it could help.
  helps: List<Bool>,
  // The area of that carton that it has to hold up.
  least_mm2: Int,
}

pub type Forecast {
  weight_g: Int,
  // For each carton, its weight with its load, and the area that it passes that down through.
  passed_g: List<Int>,
  footing_mm2: List<Int>,
  watched: List<Watched>,
  // For each carton, a bridge that takes all that's put on it, and has no room for the moved
  // carton.
  full_bridges: List<Size?>,
  props: List<Need>,
  // The cartons that tip, if they may be weighed down and so need no prop.
  pub readonly seesaws: List<Seesaw>,
}

// `rest` is the judgment of the plan without the carton.
pub fn Forecast.new(carton: Carton, rest: Judgment, may_weigh_down: Bool = false) -> Forecast {
  stack = rest.stack
  var watched = List<Watched>(), passed_g = List<Int>()
  for at, other in stack.cartons {
    passed_g.push(other.weight_g + rest.loads.on_top[at])
    room_g = other.max_load_g - rest.loads.on_top[at]
    if room_g >= carton.weight_g { continue }
    reach = reach_of(at, stack)
    watched.push(Watched {
      at,
      reach,
      room_g: F64(room_g),
      rounding_g: rounding_allowance(reach, stack),
    })
  }

  watched.sort_by(each => each.room_g)
  full_bridges = find_full_bridges(carton.weight_g, watched, rest)
  footing_mm2 = stack.footings.map(footing => {
    if footing.is_floating { 0 } else { footing.contacts.sum(contact => contact.patch.area()) }
  })

  var props = List<Need>(), seesaws = List<Seesaw>()
  for fault in rest.faults {
    danger = fault.danger() else continue
    id = fault.carton()
    at = stack.cartons.find_where(each => each.id == id) else panic("a fault names a carton")
    if may_weigh_down and danger is :tipping {
      // Faults come from the bottom up, and what a falling carton passes down is only a guess.
      seesaws.retain(lower => lower.reach[at] == 0.0)
      seesaws.push(Seesaw { at, reach: reach_of(at, stack) })
    } else {
      props.push(Need { helps: cartons_to_prop(danger, at, stack), least_mm2: lacking_mm2(fault) })
    }
  }

  Forecast {
    weight_g: carton.weight_g,
    passed_g,
    footing_mm2,
    watched,
    full_bridges,
    props,
    seesaws,
  }
}

// Whether some carton is in danger unless the moved one goes in under another, as a prop.
pub fn Forecast.needs_prop(self) -> Bool { not @props.is_empty() }

pub fn Forecast.could_work(self, spot: Spot) -> Bool {
  @props.all(need => need.is_met_by(spot))
    and not @is_above_full_bridge(spot)
    and @watched.all(watched => @could_spare(watched, spot))
}

// Whether the carton could weigh down all those that tip, from this spot.
pub fn Forecast.could_level_all(self, spot: Spot, carton: Carton, rest: Judgment) -> Bool {
  @seesaws.all(seesaw => seesaw.could_level(spot, carton, rest))
}

// Whether it could weigh down at least one, if there are any.
pub fn Forecast.could_level_one(self, spot: Spot, carton: Carton, rest: Judgment) -> Bool {
  @seesaws.is_empty() or @seesaws.any(seesaw => seesaw.could_level(spot, carton, rest))
}

fn Need.is_met_by(self, spot: Spot) -> Bool {
  spot.roofs.any(roof => @helps[roof.at] and roof.patch.area() >= @least_mm2)
}

// A place under another carton may take load off the bridge as well.
fn Forecast.is_above_full_bridge(self, spot: Spot) -> Bool {
  spot.roofs.is_empty() and shared_by(spot.floors, floor => @full_bridges[floor.at]) is not none
}

fn Forecast.could_spare(self, watched: Watched, spot: Spot) -> Bool {
  // Each contact that the move adds is rounded too.
  rounding_g = F64(spot.floors.size + spot.roofs.size)
  @added_load(watched, spot) <= watched.room_g + watched.rounding_g + rounding_g
}

fn Forecast.added_load(self, watched: Watched, spot: Spot) -> F64 {
  through =
    spot.floors.sum(floor => F64(floor.patch.area()) * watched.reach[floor.at]) / F64(spot.held_mm2)
  var added = F64(@weight_g) * through
  for roof in spot.roofs {
    if roof.at == watched.at { continue }

    // This much now goes down through the moved carton, and not the way that it went before.
    area = roof.patch.area()
    diverted = F64(@passed_g[roof.at]) * F64(area) / F64(area + @footing_mm2[roof.at])
    added += diverted * (through - watched.reach[roof.at])
  }

  added
}

// A sheet spreads a light carton so thinly that rounding decides whether it crushes another. But
// every place above a sheet, or any other bridge, puts the same load under it, so that's worked out
// once, to the gram.
fn find_full_bridges(weight_g: Int, watched: [Watched], rest: Judgment) -> List<Size?> {
  var full = List<Size?>()
  for at, footing in rest.stack.footings {
    lower = shared_by(footing.contacts, contact => full[contact.below])
    is_full = lower is none
      and footing.contacts.size > 1
      and watched.any(each => each.is_in_doubt(weight_g, at))
      and would_crush(weight_g, at, rest)
    full.push(if is_full { at } else { lower })
  }

  full
}

// Whether this weight on the carton at `top` might be too much for the watched one.
fn Watched.is_in_doubt(self, weight_g: Int, top: Size) -> Bool {
  @reach[top] > 0.0 and F64(weight_g) * @reach[top] + @rounding_g > @room_g
}

// Whether this much more weight on the carton at `top` crushes it, or one under it.
fn would_crush(weight_g: Int, top: Size, rest: Judgment) -> Bool {
  var on_top = copy rest.loads.on_top
  on_top[top] += weight_g
  for at, carton in reverse rest.stack.cartons[..top + 1] {
    if on_top[at] == rest.loads.on_top[at] { continue }
    if on_top[at] > carton.max_load_g { return true }

    contacts = rest.stack.footings[at].contacts
    for k, share in split(Size(carton.weight_g + on_top[at]), contacts) {
      on_top[contacts[k].below] += share - rest.loads.shares[at][k]
    }
  }

  false
}

// Returns the bridge that all of these lead to, if there is one.
fn shared_by<T>(floors: [T], bridge_of: fn(T) -> Size?) -> Size? {
  bridge = try bridge_of(try floors.first())
  if floors.all(floor => bridge_of(floor) == bridge) { bridge } else { none }
}

// An unsupported carton needs a prop right under it. A crushed one needs it under a carton that
// weighs on it, and either may do for one that tips.
fn cartons_to_prop(danger: Danger, at: Size, stack: Stack) -> List<Bool> {
  var helps = reach_of(at, stack).map(part => part > 0.0 and danger is not :unsupported)
  helps[at] = danger is not :crushed
  helps
}

fn lacking_mm2(fault: Fault) -> Int {
  :unsupported(f) = fault else return 0
  (f.base_mm2 * f.min_support_percent).ceil_div(100) - f.held_mm2
}

fn reach_of(target: Size, stack: Stack) -> List<F64> {
  var reach = List.filled(stack.cartons.size, 0.0)
  reach[target] = 1.0
  for at in target + 1..stack.cartons.size {
    contacts = stack.footings[at].contacts
    reached = contacts.sum(contact => F64(contact.patch.area()) * reach[contact.below])
    if reached > 0.0 {
      reach[at] = reached / F64(contacts.sum(contact => contact.patch.area()))
    }
  }

  reach
}

// Dividing a weight carries less than a gram from each contact into the next. That only matters by
// as much as the two differ in reach.
fn rounding_allowance(reach: [F64], stack: Stack) -> F64 {
  var grams = 0.0
  for footing in stack.footings {
    for k in 1..footing.contacts.size {
      grams += (reach[footing.contacts[k].below] - reach[footing.contacts[k - 1].below]).abs()
    }
  }

  grams
}
