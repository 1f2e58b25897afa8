// Compares tipping with plain statics, on small random stacks that are built up until they lean.
// The model knows nothing of how the library shares a load out, and calls none of its code.
import random
import ./geometry { Rect, Span }
import ./judging { judge }
import ./plan { Carton, Plan }
import ./samples { carton, lax_rules, plan_of }

const cell = 10

fn top(c: Carton) -> Int { c.z_mm + c.height_mm }

fn base_of(c: Carton) -> Rect {
  Rect {
    x: Span { from: c.x_mm, to: c.x_mm + c.width_mm },
    y: Span { from: c.y_mm, to: c.y_mm + c.depth_mm },
  }
}

fn deck_of(plan: Plan) -> Rect {
  Rect {
    x: Span { from: 0, to: plan.pallet.width_mm },
    y: Span { from: 0, to: plan.pallet.depth_mm },
  }
}

// Returns the corners of the area that the two have in common, if there is one.
fn shared_corners(a: Rect, b: Rect) -> List<(Int, Int)> {
  (left, right) = (max(a.x.from, b.x.from), min(a.x.to, b.x.to))
  (front, back) = (max(a.y.from, b.y.from), min(a.y.to, b.y.to))
  if left >= right or front >= back { return [] }
  [(left, front), (left, back), (right, front), (right, back)]
}

fn resting_corners(upper: Carton, lower: Carton) -> List<(Int, Int)> {
  if upper.z_mm == top(lower) { shared_corners(base_of(upper), base_of(lower)) } else { [] }
}

fn deck_corners(c: Carton, plan: Plan) -> List<(Int, Int)> {
  if c.z_mm == 0 { shared_corners(base_of(c), deck_of(plan)) } else { [] }
}

// Returns a carton with all that's stacked on it, or none if any of those leans on something else.
fn tower_on(foot: Carton, plan: Plan) -> List<Carton>? {
  var tower: List<Carton> = [foot]
  for c in plan.cartons.sorted_by(each => each.z_mm) {
    bearers = plan.cartons.filter(lower => not resting_corners(c, lower).is_empty())
    if not bearers.any(lower => tower.has(lower)) { continue }
    if not bearers.all(lower => tower.has(lower)) { return none }
    tower.push(c)
  }

  tower
}

// A tower tips if some line through its center of weight has all its support on one side.
fn tower_tips(tower: [Carton], plan: Plan) -> Bool {
  foot = tower[0]
  held = deck_corners(foot, plan) + plan.cartons.flat_map(lower => resting_corners(foot, lower))
  grams = tower.sum(c => c.weight_g)
  x_moment = tower.sum(c => c.weight_g * (c.x_mm + c.width_mm / 2))
  y_moment = tower.sum(c => c.weight_g * (c.y_mm + c.depth_mm / 2))
  for a in -3..=3 {
    for b in -3..=3 {
      is_one_sided = held.all(((x, y)) => (a * x + b * y) * grams <= a * x_moment + b * y_moment)
      if (a, b) != (0, 0) and is_one_sided { return true }
    }
  }

  false
}

fn tipping_ids(plan: Plan) -> List<Text> {
  judge(plan, lax_rules()).faults
    .filter_map(fault => if fault is :tipping(f) { f.carton } else { none })
}

// Drops a carton of up to 3 by 3 cells onto the stack. Some are heavy enough to tip several others.
fn with_one_more(edit rng: random.Rng, plan: Plan) -> Plan {
  (width, depth) = (1 + rng.below(3), 1 + rng.below(3))
  var next = carton(
    "c{plan.cartons.size}",
    cell * (rng.below(6) - width + 1 - rng.below(2)).clamp(1 - width, 4),
    cell * (rng.below(4) - depth + 1).clamp(1 - depth, 2),
    0,
    width: cell * width,
    depth: cell * depth,
    height: cell,
    weight: 1 + rng.below([100, 100, 1000, 20_000][rng.below(4)]),
  )

  under = plan.cartons.filter(other => not shared_corners(base_of(next), base_of(other)).is_empty())
  next.z_mm = under.map(other => top(other)).max() else 0
  Plan { ..plan, cartons: plan.cartons + [next] }
}

// Returns each stack that was tried. A carton stays only if the library sees nothing tip, so the
// stacks grow toward whatever it overlooks.
fn leaning_stacks(seed: u64) -> List<Plan> {
  var rng = random.new(seed), standing = plan_of([], 5 * cell, 3 * cell), tried = List<Plan>()
  for _ in 0..30 {
    plan = with_one_more(edit rng, standing)
    tried.push(plan)
    if tipping_ids(plan).is_empty() { standing = plan }
    if standing.cartons.size == 10 { break }
  }

  tried
}

test "a carton tips exactly when the column on it has its center off the support" (seed: u64) {
  for plan in leaning_stacks(seed) {
    named = tipping_ids(plan)
    for foot in plan.cartons {
      tower = tower_on(foot, plan) else continue

      // What a carton passes down while it falls is only a guess.
      if tower[1..].any(c => named.has(c.id)) { continue }
      if tower[1..].any(c => tower.count(lower => not resting_corners(c, lower).is_empty()) > 1) {
        continue
      }

      expect named.has(foot.id) == tower_tips(tower, plan)
    }
  }
}
