// Compares tipping with plain statics, on small random stacks that are built up until they lean.
// The model knows nothing of how the library shares a load out, and calls none of its code.
import random
import ./geometry { Rect, Span }
import ./judging { judge }
import ./plan { Carton, Plan }
import ./samples { carton, lax_rules, plan_of }

const cell = 10

fn top(c: Carton) -> Int { c.z_mm + c.height_mm }

fn base_of(c: Carton) -> Rect {
  Rect {
    x: Span { from: c.x_mm, to: c.x_mm + c.width_mm },
    y: Span { from: c.y_mm, to: c.y_mm + c.depth_mm },
  }
}

fn deck_of(plan: Plan) -> Rect {
  Rect {
    x: Span { from: 0, to: plan.pallet.width_mm },
    y: Span { from: 0, to: plan.pallet.depth_mm },
  }
}

// Returns the corners of the area that the two have in common, if there is one.
fn shared_corners(a: Rect, b: Rect) -> List<(Int, Int)> {
  (left, right) = (max(a.x.from, b.x.from), min(a.x.to, b.x.to))
  (front, back) = (max(a.y.from, b.y.from), min(a.y.to, b.y.to))
  if left >= right or front >= back { return [] }
  [(left, front), (left, back), (right, front), (right, back)]
}

fn resting_corners(upper: Carton, lower: Carton) -> List<(Int, Int)> {
  if upper.z_mm == top(lower) { shared_corners(base_of(upper), base_of(lower)) } else { [] }
}

fn deck_corners(c: Carton, plan: Plan) -> List<(Int, Int)> {
  if c.z_mm == 0 { shared_corners(base_of(c), deck_of(plan)) } else { [] }
}

// Returns a carton with all that's stacked on it, or none if any of those leans on something else.
fn tower_on(foot: Carton, plan: Plan) -> List<Carton>? {
  var tower: List<Carton> = [foot]
  for c in plan.cartons.sorted_by(each => each.z_mm) {
    bearers = plan.cartons.filter(lower => not resting_corners(c, lower).is_empty())
    if not bearers.any(lower => tower.has(lower)) { continue }
    if not bearers.all(lower => tower.has(lower)) { return none }
    tower.push(c)
  }

  tower
}

// A tower tips if some line through its center of weight has all its support on one side.
fn tower_tips(tower: [Carton], plan: Plan) -> Bool {
  foot = tower[0]
  held = deck_corners(foot, plan) + plan.cartons.flat_map(lower => resting_corners(foot, lower))
  grams = tower.sum(c => c.weight_g)
  x_moment = tower.sum(c => c.weight_g * (c.x_mm + c.width_mm / 2))
  y_moment = tower.sum(c => c.weight_g * (c.y_mm + c.depth_mm / 2))
  for a in -3..=3 {
    for b in -5..=5 {
      is_one_sided = held.all(((x, y)) => (a * x + b * y) * grams <= a * x_moment + b * y_moment)
      if (a, b) != (0, 0) and is_one_sided { return true }
    }
  }

  false
}

// A stack can stand if there are upward pushes at the corners of its contacts that cancel each
// carton's weight and its turning both ways. That's three equations a carton, each of which ends
// with what it has to add up to.
fn can_stand(plan: Plan) -> Bool {
  var pushes = List<(Size, Size?, (Int, Int))>()
  for upper, c in plan.cartons {
    for corner in deck_corners(c, plan) { pushes.push((upper, none, corner)) }
    for lower, other in plan.cartons {
      for corner in resting_corners(c, other) { pushes.push((upper, lower, corner)) }
    }
  }

  var equations = List<List<F64>>()
  for at, c in plan.cartons {
    for term in 0..3 {
      row = pushes.map(((upper, lower, (x, y))) => {
        size = F64([1, x - c.x_mm, y - c.y_mm][term])
        if upper == at { size } else if lower == at { -size } else { 0.0 }
      })

      equations.push(row + [F64(c.weight_g * [1, c.width_mm / 2, c.depth_mm / 2][term])])
    }
  }

  has_solution(equations, pushes.size)
}

// Whether the equations can be met with no unknown below 0. It's the simplex method's first phase.
fn has_solution(take rows: List<List<F64>>, unknowns: Size) -> Bool {
  tiny = 1e-7
  var shortfall = List.filled_by(unknowns + 1, j => rows.sum(row => row[j]))
  var basis = List.filled_by(rows.size, i => unknowns + i)
  while shortfall[..unknowns].find_where(gain => gain > tiny) is some(column) {
    at = List
        .filled_by(rows.size, i => i)
        .filter(i => rows[i][column] > tiny)
        .min_by(i => (rows[i][unknowns] / rows[i][column], basis[i]))
      else panic("the shortfall can't go below 0")
    pivot = rows[at].map(value => value / rows[at][column])
    for edit row in rows { clear_column(edit row, column, pivot) }
    clear_column(edit shortfall, column, pivot)
    rows[at] = pivot
    basis[at] = column
  }

  shortfall[unknowns] < 1e-4
}

fn clear_column(edit row: [F64], column: Size, pivot: [F64]) {
  factor = row[column]
  if factor == 0.0 { return }
  for j in 0..row.size { row[j] -= factor * pivot[j] }
}

fn tipping_ids(plan: Plan) -> List<Text> {
  judge(plan, lax_rules()).faults
    .filter_map(fault => if fault is :tipping(f) { f.carton } else { none })
}

// Drops a carton of up to 5 by 3 cells. Some are heavy enough to tip several others.
fn dropped_onto(edit rng: random.Rng, plan: Plan) -> Carton {
  (width, depth) = (1 + rng.below(5), 1 + rng.below(3))
  var next = carton(
    "c{plan.cartons.size}",
    cell * (rng.below(5) - width / 2),
    cell * (rng.below(3) - depth / 2),
    0,
    width: cell * width,
    depth: cell * depth,
    height: cell,
    weight: 1 + rng.below([100, 100, 1000, 20_000][rng.below(4)]),
  )

  under = plan.cartons.filter(other => not shared_corners(base_of(next), base_of(other)).is_empty())
  next.z_mm = under.map(other => top(other)).max() else 0
  next
}

// Of a few cartons, this adds the one that bridges the most, since chance alone makes few bridges.
fn with_one_more(edit rng: random.Rng, plan: Plan) -> Plan {
  next = List
      .filled_by(1 + rng.below(8), _ => dropped_onto(edit rng, plan))
      .max_by(c => plan.cartons.count(lower => not resting_corners(c, lower).is_empty()))
    else panic("at least one was dropped")
  Plan { ..plan, cartons: plan.cartons + [next] }
}

// Returns each stack that was tried. A carton stays only if the library sees nothing tip, so the
// stacks grow toward whatever it overlooks.
pub fn leaning_stacks(seed: u64) -> List<Plan> {
  var rng = random.new(seed), standing = plan_of([], 5 * cell, 3 * cell), tried = List<Plan>()
  for _ in 0..40 {
    plan = with_one_more(edit rng, standing)
    tried.push(plan)
    if tipping_ids(plan).is_empty() { standing = plan }
    if standing.cartons.size == 12 { break }
  }

  tried
}

test "a carton tips exactly when the tower on it has its center off the support" (seed: u64) {
  for plan in leaning_stacks(seed) {
    named = tipping_ids(plan)
    for foot in plan.cartons {
      tower = tower_on(foot, plan) else continue

      // What a carton passes down while it falls is only a guess.
      if tower[1..].any(c => named.has(c.id)) { continue }
      expect named.has(foot.id) == tower_tips(tower, plan)
    }
  }
}

test "no stack passes that would fall" (seed: u64) {
  set_time_limit(120s)
  for plan in leaning_stacks(seed) {
    if judge(plan, lax_rules()).faults.is_empty() { expect can_stand(plan) }
  }
}

test "the stacks include many that would fall, and many loaded bridges that pass" {
  plans = List.filled_by(100, seed => leaning_stacks(u64(seed))).flat_map(stacks => stacks)
  expect plans.count(plan => not can_stand(plan)) >= 1000
  expect plans.count(plan => has_loaded_bridge(plan) and tipping_ids(plan).is_empty()) >= 300
}

fn has_loaded_bridge(plan: Plan) -> Bool {
  plan.cartons.any(c => {
    plan.cartons.count(lower => not resting_corners(c, lower).is_empty()) > 1
      and plan.cartons.any(upper => not resting_corners(upper, c).is_empty())
  })
}
