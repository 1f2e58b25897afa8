// Puts the loose cartons back on a pallet, one at a time. No one way of doing that suits every
// pallet, so each round of the search draws a style.
import random { Rng }
import ./forecast { Forecast }
import ./geometry { Point }
import ./job { Job, piled_on }
import ./judging { Judgment }
import ./placing { put_home, put_in_first }
import ./plan { Carton, Rules, max_mm }
import ./spots { Spot, find_heights, find_open_spots, finest_grid_mm }

// Most good places line up with an edge, so most rounds only take this many steps across the deck.
const coarse_steps = 12

// Which cartons get the first choice of places.
type Priority = lowest | strongest | largest | anyone

// Which places a carton tries first.
type Aim = lowest | nearest | anywhere

pub data Style {
  priority: Priority,
  aim: Aim,
  grid_mm: Int,
  // Whether each carton goes back where it was as soon as it can, without waiting for its turn.
  is_homes_first: Bool,
  // Whether a place is a last resort if it's in the way of a carton that could still go back.
  spares_homes: Bool,
  // Goods that must be kept from others take the least room if they go first, and stay together.
  is_wary_first: Bool,
  huddle: Point?,
  // From 0 to 1, how far the cartons still to come are trusted to bring the load back to center.
  slack: F64,
}

// The odds here and in rework.stet were tuned with slow/measure.stet.
pub fn Style.draw(job: Job, edit rng: Rng) -> Style {
  pallet = job.plan.pallet
  corner = rng.choice(pallet.deck().corners())
  coarse_grid_mm =
    max(pallet.width_mm, pallet.depth_mm).ceil_div(coarse_steps).round_up(finest_grid_mm)

  // Luck only has a chance with a few cartons.
  is_aimless = rng.below(job.plan.cartons.size + 1) == 0 or rng.chance(0.05)
  Style {
    priority: if is_aimless {
      :anyone
    } else {
      [Priority.lowest, :strongest, :largest][rng.below(3)]
    },
    aim: if is_aimless { :anywhere } else if rng.chance(0.7) { :lowest } else { :nearest },
    grid_mm: if rng.chance(0.02) { finest_grid_mm } else { coarse_grid_mm },
    is_homes_first: rng.chance(0.5),
    spares_homes: rng.chance(0.5),
    is_wary_first: rng.chance(0.5),
    huddle: if rng.chance(0.5) { corner } else { none },
    slack: rng.float(),
  }
}

// The culprits don't go straight back where they were, or the round would change nothing.
pub fn refilled(
  take start: Judgment,
  culprits: Set<Text>,
  style: Style,
  edit job: Job,
  edit rng: Rng,
) -> Judgment {
  var site = start
  loose = job.missing_from(site.stack.cartons)
  var waiting = in_turn(loose, style, job.rules, edit rng)
  var homeward = loose.filter(carton => not culprits.has(carton.id))
  var to_try = if style.is_homes_first { copy homeward } else { [] }
  loop {
    for carton in to_try {
      site = put_home(carton, site, edit job) else continue
      waiting.retain(other => other.id != carton.id)
      homeward.retain(other => other.id != carton.id)
    }

    carton = waiting.pop() else return site
    may_go_home = homeward.has(carton)
    homeward.retain(other => other.id != carton.id)
    to_try = []

    at_home = if may_go_home { put_home(carton, site, edit job) } else { none }
    rules = with_leeway(job.rules, carton, waiting, site, style.slack)
    site = at_home
      else put_elsewhere(carton, site, homeward, rules, style, edit job, edit rng)
      else continue
    if style.is_homes_first {
      to_try = piled_on(site.stack.cartons.filter(each => each.id == carton.id), homeward)
    }
  }
}

// The first to go is the last in the list.
fn in_turn(loose: [Carton], style: Style, rules: Rules, edit rng: Rng) -> List<Carton> {
  noise = 0.6 * rng.float()
  var ranked = loose.map(carton => {
    claim_to_go = match style.priority {
      :lowest => -F64(carton.z_mm)
      :strongest => F64(carton.max_load_g + 1) * (1.0 - noise * rng.float())
      :largest => F64(carton.block().footprint().area()) * (1.0 - noise * rng.float())
      :anyone => rng.float()
    }

    ((style.is_wary_first and is_wary(carton, rules), claim_to_go), carton)
  })

  ranked.sort_by(((key, _)) => key)
  ranked.map(((_, carton)) => carton)
}

fn is_wary(carton: Carton, rules: Rules) -> Bool {
  rules.keep_apart.any(rule => rule.goods == carton.goods)
    or rules.never_above.any(rule => rule.goods == carton.goods)
}

// Being off center matters only at the end, so the limit is looser while there's weight to come.
fn with_leeway(
  rules: Rules,
  carton: Carton,
  waiting: [Carton],
  site: Judgment,
  slack: F64,
) -> Rules {
  pallet = site.stack.pallet
  to_come = F64(waiting.sum(each => each.weight_g)) / F64(site.loads.on_pallet + carton.weight_g)
  limit = F64(rules.max_off_center_mm)
    + slack * to_come * F64(max(pallet.width_mm, pallet.depth_mm)) / 2.0
  Rules { ..rules, max_off_center_mm: limit.to_int_clamped(0, max_mm) }
}

// This runs in every round, so a Shortlist of every place would be too slow. It lists one height at
// a time instead, on the style's grid. If some cartons tip, the place need only weigh one of them
// down, since more cartons are to come.
fn put_elsewhere(
  carton: Carton,
  site: Judgment,
  homeward: [Carton],
  rules: Rules,
  style: Style,
  edit job: Job,
  edit rng: Rng,
) -> Judgment? {
  job.work.add_height_listing(site.stack.cartons.size)
  var heights = find_heights(carton, site.stack, rules)
  if heights.is_empty() { return none }
  match style.aim {
    :lowest => heights.sort()
    :nearest => heights.sort_by(z_mm => (z_mm - carton.z_mm).abs())
    :anywhere => rng.shuffle(edit heights)
  }

  forecast = Forecast(carton, site, may_weigh_down: true)
  huddle = huddle_for(carton, site, style, rules)
  var last_resorts = List<Spot>()
  for z_mm in heights {
    var spots = find_open_spots(carton, site.stack, rules, z_mm, style.grid_mm, edit job.work)
    spots.retain(spot => forecast.could_work(spot) and forecast.could_level_one(spot, carton, site))
    spots.sort_by(spot => spot.rank(carton))
    if style.aim is :anywhere { rng.shuffle(edit spots) }

    var first_choices = List<Spot>()
    for spot in take spots {
      block = spot.move.place(carton).block()
      can_wait = huddle is not none
        or style.spares_homes and homeward.any(other => other.block().overlaps(block))
      if can_wait { last_resorts.push(spot) } else { first_choices.push(spot) }
    }

    if put_in_first(first_choices, carton, site, edit job) is some(after) { return after }
  }

  if huddle is some(point) {
    last_resorts.sort_by(spot => distance_mm(center_of(spot.move.place(carton)), point))
  }

  put_in_first(last_resorts, carton, site, edit job)
}

// Returns the point that the carton should be near, if it's to stay with others like it.
fn huddle_for(carton: Carton, site: Judgment, style: Style, rules: Rules) -> Point? {
  corner = try style.huddle
  if not is_wary(carton, rules) { return none }
  first = site.stack.cartons.first_where(other => other.goods == carton.goods) else return corner
  center_of(first)
}

fn center_of(carton: Carton) -> Point {
  Point { x: carton.x_mm + carton.width_mm / 2, y: carton.y_mm + carton.depth_mm / 2 }
}

fn distance_mm(a: Point, b: Point) -> Int { (a.x - b.x).abs() + (a.y - b.y).abs() }
