// Compares the library with a slow, plain model, on small random pallets. The model is written from
// the spec, cuts everything into 10 mm cells, and calls none of the library's code.
import random
import ./faults { Side }
import ./judging { judge }
import ./moves { Move, is_fix, without }
import ./plan { Carton, KeepApart, NeverAbove, Pallet, Plan, Rules }
import ./samples { carton, lax_rules, plan_of }
import ../stack_check { Report, check }

const cell = 10

fn pick(edit rng: random.Rng, choices: [Int]) -> Int { choices[rng.below(choices.size)] }

fn random_rules(edit rng: random.Rng) -> Rules {
  Rules {
    ..lax_rules(),
    min_support_percent: pick(edit rng, [0, 50, 60, 100]),
    max_overhang_mm: pick(edit rng, [0, 10]),
    max_off_center_mm: pick(edit rng, [5, 15, 100]),
    max_height_mm: pick(edit rng, [40, 100]),
    contact_gap_mm: pick(edit rng, [0, 0, 10]),
    keep_apart: [
      KeepApart { goods: "cleaning", from: "food", min_gap_mm: pick(edit rng, [1, 15, 20]) },
    ],
    never_above: [NeverAbove { goods: "cleaning", over: "food" }],
  }
}

// Drops cartons onto a pallet of 5 by 4 cells. A few stick out, or stop short in mid-air.
fn random_plan(edit rng: random.Rng, rules: Rules) -> Plan {
  var cartons = List<Carton>()
  for number in 0..2 + rng.below(6) {
    width = 1 + rng.below(3)
    depth = 1 + rng.below(3)
    var next = carton(
      "c{number}",
      cell * (rng.below(6 - width) - pick(edit rng, [0, 0, 0, 0, 0, 0, 0, 1])),
      cell * rng.below(5 - depth),
      0,
      width: cell * width,
      depth: cell * depth,
      height: rules.contact_gap_mm + cell * pick(edit rng, [1, 1, 1, 2]),
      weight: 1 + rng.below(1000),
      max_load: pick(edit rng, [0, 300, 1000, 5000, 5000]),
      goods: ["food", "food", "paper", "paper", "paper", "cleaning"][rng.below(6)],
    )

    next.z_mm = (cartons
          .filter(other => shared_cells(next, other) > 0)
          .map(other => top(other))
          .max()
        else 0)
      + if rng.below(20) == 0 { cell } else { 0 }
    cartons.push(next)
  }

  rng.shuffle(edit cartons)
  plan_of(cartons, 5 * cell, 4 * cell)
}

pub fn top(c: Carton) -> Int { c.z_mm + c.height_mm }

fn cells(c: Carton) -> List<(Int, Int)> {
  var found = List<(Int, Int)>()
  for x in c.x_mm..c.x_mm + c.width_mm by cell {
    for y in c.y_mm..c.y_mm + c.depth_mm by cell { found.push((x, y)) }
  }

  found
}

fn covers(c: Carton, x: Int, y: Int) -> Bool {
  c.x_mm <= x < c.x_mm + c.width_mm and c.y_mm <= y < c.y_mm + c.depth_mm
}

fn shared_cells(a: Carton, b: Carton) -> Int { cells(a).count(((x, y)) => covers(b, x, y)) }

fn held_cells(c: Carton, plan: Plan, rules: Rules) -> List<(Int, Int)> {
  cells(c).filter(((x, y)) => {
    is_on_deck = c.z_mm <= rules.contact_gap_mm
      and 0 <= x < plan.pallet.width_mm
      and 0 <= y < plan.pallet.depth_mm
    is_on_deck
      or plan.cartons.any(
        other => covers(other, x, y) and 0 <= c.z_mm - top(other) <= rules.contact_gap_mm
      )
  })
}

fn is_supported(c: Carton, plan: Plan, rules: Rules) -> Bool {
  held = held_cells(c, plan, rules).size
  held > 0 and held * 100 >= cells(c).size * rules.min_support_percent
}

// The cartons that take this one's weight, once it has fallen as far as it will.
fn bearers(c: Carton, plan: Plan, rules: Rules) -> List<Carton> {
  below = plan.cartons.filter(other => top(other) <= c.z_mm and shared_cells(c, other) > 0)
  highest = below.map(other => top(other)).max() else return []
  base = if c.z_mm - highest > rules.contact_gap_mm { highest } else { c.z_mm }
  below.filter(other => base - top(other) <= rules.contact_gap_mm)
}

fn exact_load(c: Carton, plan: Plan, rules: Rules) -> F64 {
  var load = 0.0
  for upper in plan.cartons {
    under = bearers(upper, plan, rules)
    if not under.has(c) { continue }
    part = F64(shared_cells(upper, c)) / F64(under.sum(other => shared_cells(upper, other)))
    load += part * (F64(upper.weight_g) + exact_load(upper, plan, rules))
  }

  load
}

// With nothing on it, a carton tips if some line through its center has all its support on one
// side.
fn tips_unloaded(c: Carton, plan: Plan, rules: Rules) -> Bool {
  held = held_cells(c, plan, rules)
  for a in -6..=6 {
    for b in -6..=6 {
      center = a * (c.x_mm + c.width_mm / 2) + b * (c.y_mm + c.depth_mm / 2)
      is_one_sided = held.all(((x, y)) => a * x + b * y + cell * (max(a, 0) + max(b, 0)) <= center)
      if (a, b) != (0, 0) and is_one_sided { return held.size > 0 }
    }
  }

  false
}

fn rests_on(upper: Carton, lower: Carton, rules: Rules) -> Bool {
  0 <= upper.z_mm - top(lower) <= rules.contact_gap_mm and shared_cells(upper, lower) > 0
}

fn squared_gap(a: Carton, b: Carton, rules: Rules) -> Int {
  if rests_on(a, b, rules) or rests_on(b, a, rules) { return 0 }

  dz = max(0, max(a.z_mm - top(b), b.z_mm - top(a)))
  flat = cells(a).flat_map(((x, y)) => cells(b).map(((u, v)) => {
    max((x - u).abs() - cell, 0).pow(2) + max((y - v).abs() - cell, 0).pow(2)
  }))

  (flat.min() else panic("a carton has cells")) + dz * dz
}

// The faults that depend only on where the cartons are, as "kind id" or "off_center".
fn placing_faults(plan: Plan, rules: Rules) -> Set<Text> {
  var found = Set<Text>()
  out = rules.max_overhang_mm
  for c in plan.cartons {
    if not is_supported(c, plan, rules) { found.add("unsupported {c.id}") }
    is_inside = cells(c).all(
      ((x, y)) => -out <= x < plan.pallet.width_mm + out and -out <= y < plan.pallet.depth_mm + out
    )
    if not is_inside { found.add("overhang {c.id}") }
    if rules.max_height_mm is some(limit) and top(c) > limit { found.add("too_tall {c.id}") }
    for other in plan.cartons {
      if c.goods != "cleaning" or other.goods != "food" { continue }
      if squared_gap(c, other, rules) < rules.keep_apart[0].min_gap_mm.pow(2) {
        found.add("too_close {c.id} {other.id}")
      }

      if c.z_mm > other.z_mm and shared_cells(c, other) > 0 { found.add("above {c.id} {other.id}") }
    }
  }

  x = plan.cartons.sum(c => c.weight_g * (c.x_mm + c.width_mm / 2 - plan.pallet.width_mm / 2))
  y = plan.cartons.sum(c => c.weight_g * (c.y_mm + c.depth_mm / 2 - plan.pallet.depth_mm / 2))
  if max(x.abs(), y.abs()) > rules.max_off_center_mm * plan.cartons.sum(c => c.weight_g) {
    found.add("off_center")
  }

  found
}

fn reported_placing_faults(report: Report) -> Set<Text> {
  var found = Set<Text>()
  for fault in report.faults {
    match fault {
      :crushed(_) | :tipping(_) => {}
      :unsupported(f) => found.add("unsupported {f.carton}")
      :overhang(f) => found.add("overhang {f.carton}")
      :too_tall(f) => found.add("too_tall {f.carton}")
      :too_close(f) => for other in f.others { found.add("too_close {f.carton} {other}") }
      :above(f) => for other in f.others { found.add("above {f.carton} {other}") }
      :off_center(_) => found.add("off_center")
    }
  }

  found
}

pub fn random_case(seed: u64) -> (Plan, Rules) {
  var rng = random.new(seed)
  rules = random_rules(edit rng)
  (random_plan(edit rng, rules), rules)
}

test "loads and faults match the model" (seed: u64) {
  (plan, rules) = random_case(seed)
  report = check(plan, rules)
  expect report.pallet_load_g == plan.cartons.sum(c => c.weight_g)
  expect reported_placing_faults(report) == placing_faults(plan, rules)
  expect (report.verdict is :pass) == report.faults.is_empty()

  // Each share is rounded to a whole gram.
  rounding =
    F64(report.cartons.sum(line => if line.rests_on.size > 1 { line.rests_on.size } else { 0 }))
  for c in plan.cartons {
    line = report.cartons.first_where(each => each.carton == c.id) else panic("a carton is missing")
    expect (F64(line.load_g) - exact_load(c, plan, rules)).abs() <= rounding + 0.001
    expect report.faults.any(fault => fault is :crushed(f) and f.carton == c.id)
      == (line.load_g > c.max_load_g)
    if line.load_g == 0 {
      expect report.faults.any(fault => fault is :tipping(f) and f.carton == c.id)
        == tips_unloaded(c, plan, rules)
    }
  }
}

test "the order of the cartons doesn't matter" (seed: u64) {
  (plan, rules) = random_case(seed)
  expect check(Plan { ..plan, cartons: plan.cartons.reversed() }, rules) == check(plan, rules)

  var shuffled = copy plan, rng = random.new(~seed)
  rng.shuffle(edit shuffled.cartons)
  expect check(shuffled, rules) == check(plan, rules)
}

pub fn named(id: Str, plan: Plan) -> Carton {
  plan.cartons.first_where(c => c.id == id) else panic("no such carton")
}

fn sorted_ids(cartons: [Carton]) -> List<Text> { cartons.map(c => "{c.id}").sorted() }

fn resting_on(lower: Carton, plan: Plan, rules: Rules) -> List<Carton> {
  plan.cartons.filter(c => rests_on(c, lower, rules))
}

// How far out toward this side the carton's edge is, and its center, both from the pallet's own.
fn offsets(c: Carton, side: Side, pallet: Pallet) -> (Int, Int) {
  (from, size, whole) = match side {
    :left | :right => (c.x_mm, c.width_mm, pallet.width_mm)
    :front | :back => (c.y_mm, c.depth_mm, pallet.depth_mm)
  }

  center = from + size / 2 - whole / 2
  if side is :left | :front { (-from, -center) } else { (from + size - whole, center) }
}

test "the figures and names in each fault match the model" (seed: u64) {
  (plan, rules) = random_case(seed)
  for fault in judge(plan, rules).faults {
    c = named(fault.carton(), plan)
    expect fault.cartons().first() == c.id
    match fault {
      :crushed(f) => expect f.under.sorted()
        == sorted_ids(plan.cartons.filter(upper => bearers(upper, plan, rules).has(c)))
      :unsupported(f) => expect (f.held_mm2, f.base_mm2)
        == (held_cells(c, plan, rules).size * cell * cell, cells(c).size * cell * cell)
      :overhang(f) => {
        expect f.overhang_mm == offsets(c, f.side, plan.pallet).0
        expect Side.all.all(side => offsets(c, side, plan.pallet).0 <= f.overhang_mm)
      }
      :too_tall(f) => expect f.top_mm == top(c)
      :off_center(f) => {
        pulls = plan.cartons.map(each => each.weight_g * offsets(each, f.side, plan.pallet).1)
        expect f.off_center_mm == pulls.sum().ceil_div(plan.cartons.sum(each => each.weight_g))
        expect pulls.max() == c.weight_g * offsets(c, f.side, plan.pallet).1
      }
      :tipping(_) | :too_close(_) | :above(_) => {}
    }
  }
}

test "a fix names the cartons that the picker finds its two ends by" (seed: u64) {
  (plan, rules) = random_case(seed)
  fix = check(plan, rules).fix else return
  expect fix.from_under.sorted()
    == sorted_ids(resting_on(named(fix.move.carton, plan), plan, rules))

  // The model only knows whole cells.
  if fix.move.x_mm % cell != 0 or fix.move.y_mm % cell != 0 { return }
  after = fix.move.applied_to(plan)
  moved = named(fix.move.carton, after)
  expect fix.onto.sorted() == sorted_ids(bearers(moved, after, rules))
  expect fix.under.sorted() == sorted_ids(resting_on(moved, after, rules))
}

test "a suggested move drops nothing on the way, and then the pallet passes" (seed: u64) {
  (plan, rules) = random_case(seed)
  fix = check(plan, rules).fix else return
  after = fix.move.applied_to(plan)
  expect check(after, rules).verdict == :pass

  rest = Plan { ..plan, cartons: plan.cartons.filter(c => c.id != fix.move.carton) }
  for c in rest.cartons {
    expect is_supported(c, rest, rules) or held_cells(c, rest, rules) == held_cells(c, plan, rules)
  }

  // The model only knows whole cells, and a carton may be centered between two.
  if fix.move.x_mm % cell == 0 and fix.move.y_mm % cell == 0 {
    expect placing_faults(after, rules).is_empty()
  }
}

// Returns each move that sets this carton down on the grid, whether or not there's room for it.
pub fn grid_moves(c: Carton, plan: Plan) -> List<Move> {
  others = plan.cartons.filter(other => other != c)
  var moves = List<Move>()
  for z_mm in Set.of([0] + others.map(other => top(other))) {
    for x_mm in -cell..=5 * cell by cell {
      for y_mm in -cell..=4 * cell by cell {
        for is_turned in [false, true] {
          move = Move { carton: c.id, x_mm, y_mm, z_mm, is_turned }
          placed = move.place(c)
          is_set_down =
            z_mm == 0 or others.any(other => top(other) == z_mm and shared_cells(placed, other) > 0)
          if is_set_down { moves.push(move) }
        }
      }
    }
  }

  moves
}

// Tries every cell for every carton, with none of the search's shortcuts.
fn any_fix(plan: Plan, rules: Rules) -> Move? {
  plan.cartons.flat_map(c => grid_moves(c, plan)).first_where(move => is_fix(move, plan, rules))
}

fn collides(c: Carton, others: [Carton]) -> Bool {
  others.any(other => c.z_mm < top(other) and other.z_mm < top(c) and shared_cells(c, other) > 0)
}

// Slides the carton up or to one side, a cell at a time, until it's clear of the stack.
fn slides_out(c: Carton, others: [Carton]) -> Bool {
  [(0, 0, 1), (1, 0, 0), (-1, 0, 0), (0, 1, 0), (0, -1, 0)].any(((x, y, z)) => {
    for mm in 0..=30 * cell by cell {
      slid = Carton { ..c, x_mm: c.x_mm + x * mm, y_mm: c.y_mm + y * mm, z_mm: c.z_mm + z * mm }
      if collides(slid, others) { return false }
    }

    true
  })
}

// Returns each carton that's crushed, unsupported or tipping, with which of those it is.
pub fn dangers(plan: Plan, rules: Rules) -> List<(Text, Text)> {
  judge(plan, rules).faults.filter_map(fault => match fault {
    :crushed(f) => (f.carton, "crushed")
    :unsupported(f) => (f.carton, "unsupported")
    :tipping(f) => (f.carton, "tipping")
    else => none
  })
}

// The proofs only say that a move that's accepted is safe, so they'd allow refusing them all.
test "a move is accepted exactly if it can be made safely and the pallet then passes" (seed: u64) {
  set_time_limit(120s)
  (plan, rules) = random_case(seed)
  for c in plan.cartons {
    others = plan.cartons.filter(other => other != c)
    can_take_out = slides_out(c, others)
      and dangers(Plan { ..plan, cartons: others }, rules).all(((id, kind)) => {
        dangers(plan, rules).has((id, kind))
          and (kind == "crushed" or not rests_on(named(id, plan), c, rules))
      })

    for move in grid_moves(c, plan) {
      is_safe_fix = can_take_out
        and slides_out(move.place(c), others)
        and judge(move.applied_to(plan), rules).faults.is_empty()
      expect is_fix(move, plan, rules) == is_safe_fix
    }
  }
}

test "the search misses no fix on the grid" (seed: u64) {
  set_time_limit(120s)
  (plan, rules) = random_case(seed)
  report = check(plan, rules)
  if report.verdict is :restack and report.fix is none { expect any_fix(plan, rules) is none }
}

test "the random pallets include passes, fixes of each kind and restacks with no fix" {
  reports = List.filled_by(2000, seed => {
    (plan, rules) = random_case(u64(seed))
    check(plan, rules) catch e { panic("{e}") }
  })

  expect reports.count(report => report.verdict is :pass) >= 100
  expect reports.count(report => report.fix is not none) >= 400
  expect reports.count(report => report.verdict is :restack and report.fix is none) >= 400
  expect reports.any(report => report.fix is some(fix) and fix.under.size > 0)
  expect reports.any(report => report.fix is some(fix) and fix.from_under.size > 0)
}
