// Follows the steps of a restack as a picker would, on small random pallets. It's written from the
// ticket, and calls the library only to judge a pallet and to list a single move's places.
import random
import ./judging { judge }
import ./model { dangers, grid_moves, named, random_case, top }
import ./moves { Move, is_fix }
import ./plan { Carton, Pallet, Plan, Rules }
import ./samples { carton, plan_of, snug_rules }
import ./spots { find_spots }
import ./stack { Stack }
import ../slow/pallets { full_pallet }
import ../stack_check { Fix, Report, Restack, check }
import ../wording { instructions }

// A carton as it is in the plan as given, or as it's put down.
type Step = take_off(Carton) | put_down(Carton)

// Whether any of `upper` is in the way of lifting `lower` straight up, or of putting it down.
fn is_over(upper: Carton, lower: Carton) -> Bool {
  top(upper) > lower.z_mm
    and upper.id != lower.id
    and upper.x_mm < lower.x_mm + lower.width_mm
    and lower.x_mm < upper.x_mm + upper.width_mm
    and upper.y_mm < lower.y_mm + lower.depth_mm
    and lower.y_mm < upper.y_mm + upper.depth_mm
}

fn is_covered(c: Carton, plan: Plan) -> Bool { plan.cartons.any(other => is_over(other, c)) }

// Returns none if the step can't be taken safely.
fn after_step(step: Step, plan: Plan, rules: Rules) -> Plan? {
  after = match step {
    :take_off(c) if plan.cartons.has(c) and not is_covered(c, plan) => Plan {
      ..plan,
      cartons: plan.cartons.filter(other => other != c),
    }
    :put_down(c)
      if plan.cartons.all(other => other.id != c.id) and not is_covered(c, plan) => Plan {
        ..plan,
        cartons: plan.cartons + [c],
      }
    else => return none
  }

  before = dangers(plan, rules)
  loaded = if step is :put_down(c) { all_that_bear(c, after, rules) } else { Set() }
  is_safe = dangers(after, rules).all(((id, kind)) => before.has((id, kind)) and not loaded.has(id))
  if is_safe { after } else { none }
}

fn floors_of(c: Carton, plan: Plan, rules: Rules) -> List<Carton> {
  plan.cartons.filter(other => {
    0 <= c.z_mm - top(other) <= rules.contact_gap_mm and is_over(c, other)
  })
}

// The ids of the cartons that take this one's weight, directly or through others.
fn all_that_bear(c: Carton, plan: Plan, rules: Rules) -> Set<Text> {
  var found = Set<Text>(), uppers: List<Carton> = [c]
  while uppers.pop() is some(upper) {
    for lower in floors_of(upper, plan, rules) {
      if found.add(lower.id) { uppers.push(lower) }
    }
  }

  found
}

fn steps_of(restack: Restack, plan: Plan) -> List<Step> {
  restack.take_off.map(id => Step.take_off(named(id, plan)))
    + restack.put_back.map(fix => Step.put_down(fix.move.place(named(fix.move.carton, plan))))
}

fn usual_rank(step: Step) -> (Bool, Int, Int, Int) {
  match step {
    :take_off(c) => (false, -c.z_mm, c.x_mm, c.y_mm)
    :put_down(c) => (true, c.z_mm, c.x_mm, c.y_mm)
  }
}

// Tries every order with all the taking off first, from the usual one on.
fn first_safe_order(steps: [Step], plan: Plan, rules: Rules) -> List<Step>? {
  if steps.is_empty() { return [] }
  for step in steps.sorted_by(each => usual_rank(each)) {
    if step is :put_down(_) and steps.any(other => other is :take_off(_)) { break }

    // This spares trying every order of the rest, only to find that one is out of reach.
    if step is :put_down(c)
        and steps.any(
          other => other is :put_down(lower) and lower.z_mm < c.z_mm and is_over(c, lower)
        ) {
      continue
    }

    after = after_step(step, plan, rules) else continue
    if first_safe_order(steps.filter(other => other != step), after, rules) is some(rest) {
      return [step][..] + rest
    }
  }

  none
}

fn passes(plan: Plan, rules: Rules) -> Bool { judge(plan, rules).faults.is_empty() }

// Holds a restack to every rule in the ticket, except that it's the best.
fn expect_sound(restack: Restack, plan: Plan, rules: Rules) {
  steps = steps_of(restack, plan)
  var pallet = copy plan
  for step in steps {
    pallet = after_step(step, pallet, rules) else panic("an unsafe step")
  }

  expect check(restack.plan, rules).verdict == :pass
  expect restack.plan
    == Plan { ..pallet, cartons: pallet.cartons.sorted_by(c => (c.z_mm, c.y_mm, c.x_mm)) }
  expect restack.left_off == restack.take_off.filter(id => pallet.cartons.all(c => c.id != id))
  expect first_safe_order(steps, plan, rules) == steps

  for c in plan.cartons {
    is_returned = restack.take_off.has(c.id) and pallet.cartons.has(c)
    expect restack.returned.has(c.id) == is_returned
    if is_returned {
      others = steps.filter(step => step != :take_off(c) and step != :put_down(c))
      is_in_the_way =
        others.any(step => step is :take_off(lower) | :put_down(lower) and is_over(c, lower))
      expect is_in_the_way or first_safe_order(others, plan, rules) is none
    }

    if not restack.left_off.has(c.id) { continue }
    spots = find_spots(c, Stack(pallet, rules.contact_gap_mm), rules, false)
    for placed in spots.map(spot => spot.move.place(c)) + [c] {
      expect not (after_step(:put_down(placed), pallet, rules) is some(fuller)
        and passes(fuller, rules))
    }
  }

  for fix in restack.put_back {
    c = named(fix.move.carton, pallet)
    floors = floors_of(c, pallet, rules)
    expect fix.onto.sorted() == floors.map(floor => "{floor.id}").sorted()
    expect plan.cartons.has(c) or c.z_mm == 0 or floors.any(floor => top(floor) == c.z_mm)
  }
}

test "a picker can follow the steps, and they keep to every rule" (seed: u64) {
  set_time_limit(120s)
  (plan, rules) = random_case(seed)
  report = check(plan, rules, with_steps: true)
  plain = check(plan, rules)
  expect report.looked_for_steps == (plain.verdict is :restack and plain.fix is none)
  expect Report { ..report, looked_for_steps: false, restack: none } == plain

  if report.restack is some(restack) {
    expect_sound(restack, plan, rules)
  } else if report.looked_for_steps {
    // Taking everything off would have done.
    expect first_safe_order(plan.cartons.map(c => Step.take_off(c)), plan, rules) is none
  }
}

test "the steps for a full mixed pallet keep to every rule, and leave nothing off" {
  set_time_limit(120s)
  (plan, rules) = full_pallet(25, each(:modular, :odd), 75, 0)
  restack = check(plan, rules, with_steps: true).restack else panic("no steps")
  expect_sound(restack, plan, rules)
  expect restack.left_off == []
}

test "the order of the cartons doesn't change the steps" (seed: u64) {
  set_time_limit(120s)
  (plan, rules) = random_case(seed)
  var shuffled = copy plan, rng = random.new(~seed)
  rng.shuffle(edit shuffled.cartons)
  expect check(shuffled, rules, with_steps: true) == check(plan, rules, with_steps: true)
}

// Whether these cartons can go back with a pass, with only so many left off, and so many moved.
fn can_rebuild(
  loose: [Carton],
  pallet: Plan,
  rules: Rules,
  may_leave: Int,
  may_move: Int,
  last_z_mm: Int,
) -> Bool {
  if loose.size <= may_leave and passes(pallet, rules) { return true }
  for c in loose {
    elsewhere = if may_move > 0 { grid_moves(c, pallet).map(move => move.place(c)) } else { [] }
    for placed in elsewhere.filter(each => each != c) + [c] {
      if placed.z_mm < last_z_mm { continue }
      after = after_step(:put_down(placed), pallet, rules) else continue
      if judge(after, rules).faults.any(fault => fault is not :off_center(_) | :tipping(_)) {
        continue
      }

      rest = loose.filter(other => other != c)
      if can_rebuild(rest, after, rules, may_leave, may_move - Int(placed != c), placed.z_mm) {
        return true
      }
    }
  }

  false
}

// Tries every set of cartons to take off, and every cell for each, from the bottom up.
fn can_beat(restack: Restack, plan: Plan, rules: Rules) -> Bool {
  left = restack.left_off.size
  moved = restack.put_back.size - restack.returned.size
  for set in 1..1 << plan.cartons.size {
    var off = List<Carton>()
    for at, c in plan.cartons {
      if ((set >> at) & 1) == 1 { off.push(c) }
    }

    if first_safe_order(off.map(c => Step.take_off(c)), plan, rules) is none { continue }
    rest = Plan { ..plan, cartons: plan.cartons.filter(c => not off.has(c)) }
    if left > 0 and can_rebuild(off, rest, rules, left - 1, off.size, 0) { return true }
    if off.size > restack.take_off.size or off.size == restack.take_off.size and moved == 0 {
      continue
    }

    may_move = if off.size < restack.take_off.size { off.size } else { moved - 1 }
    if can_rebuild(off, rest, rules, left, may_move, 0) { return true }
  }

  false
}

// The search may miss the best, so these are fixed pallets, on which it doesn't.
test "on the smallest pallets, no restack has better counts" {
  set_time_limit(120s)
  var tried = 0, missed = List<Int>()
  for seed in 0..700 {
    (plan, rules) = random_case(u64(seed))
    if plan.cartons.size > 3 { continue }
    restack = check(plan, rules, with_steps: true).restack else continue
    tried += 1
    if can_beat(restack, plan, rules) { missed.push(seed) }
  }

  expect missed == []
  expect tried >= 40
}

// The same pallets with cells of 37 mm, so that few places are on a whole centimeter.
fn uneven_case(seed: u64) -> (Plan, Rules) {
  (plan, rules) = random_case(seed)
  cartons = plan.cartons.map(c => Carton {
    ..c,
    x_mm: stretched(c.x_mm),
    y_mm: stretched(c.y_mm),
    width_mm: stretched(c.width_mm),
    depth_mm: stretched(c.depth_mm),
  })

  pallet = Pallet {
    width_mm: stretched(plan.pallet.width_mm),
    depth_mm: stretched(plan.pallet.depth_mm),
  }

  (
    Plan { pallet, cartons },
    Rules { ..rules, max_off_center_mm: stretched(rules.max_off_center_mm) },
  )
}

fn stretched(mm: Int) -> Int { mm * 37 / 10 }

fn to_whole_cm(mm: Int) -> Int {
  ((F64(mm) / 10.0).round().to_int() else panic("too far")) * 10
}

// Reads a distance off a line, in millimeters.
fn measured(line: Str, side: Str) -> Int {
  words = line.cut_text(" the {side} edge").0.words().list()
  match words.reversed()[..] {
    ["with", "flush", ..] => 0
    ["from", "in", unit, number, ..] => in_mm(number, unit)
    ["past", unit, number, ..] => -in_mm(number, unit)
    else => panic("no distance")
  }
}

fn in_mm(number: Str, unit: Str) -> Int {
  count = number.to_int() else panic("not a whole number")
  expect count > 0 and (unit == "cm" or unit == "mm" and count % 10 != 0)
  if unit == "cm" { count * 10 } else { count }
}

// Returns the move that a picker makes on reading the line.
fn as_read(line: Str, fix: Fix) -> Move {
  exact = fix.move
  if line.ends_with(" back where it was.") { return exact }
  move = Move { ..exact, x_mm: measured(line, "left"), y_mm: measured(line, "front") }
  expect move.x_mm == exact.x_mm or move.x_mm == to_whole_cm(exact.x_mm)
  expect move.y_mm == exact.y_mm or move.y_mm == to_whole_cm(exact.y_mm)
  move
}

// Whether a picker can follow the report safely to a pass, with these places for its own.
fn works(moves: [Move], report: Report, plan: Plan, rules: Rules) -> Bool {
  var pallet = copy plan, returned = List<Text>()
  if report.restack is some(restack) {
    returned = restack.returned
    steps = restack.take_off.map(id => Step.take_off(named(id, plan)))
      + moves.map(move => Step.put_down(move.place(named(move.carton, plan))))
    for step in steps { pallet = after_step(step, pallet, rules) else return false }
  } else {
    if not is_fix(moves[0], plan, rules) { return false }
    pallet = moves[0].applied_to(plan)
  }

  passes(pallet, rules) and moves.all(move => {
    moved = named(move.carton, pallet)
    returned.has(move.carton)
      or move.z_mm == 0
      or pallet.cartons.any(floor => top(floor) == move.z_mm and is_over(moved, floor))
  })
}

// Returns the moves that the report's lines give, having checked that they work, and that no more
// of their distances could be in centimeters. Those that go back where they were are left out.
fn expect_well_worded(plan: Plan, rules: Rules) -> List<Move> {
  report = check(plan, rules, with_steps: true)
  fixes: List<Fix> = if report.fix is some(fix) {
    [fix]
  } else {
    report.restack?.put_back else return []
  }

  lines = instructions(report).filter(line => line.starts_with("Fix: ") or line.contains(". Put "))
  expect lines.size == fixes.size
  moves = List.filled_by(lines.size, at => as_read(lines[at], fixes[at]))
  expect works(moves, report, plan, rules)

  var all_rounded = copy moves, placed = List<Move>()
  for at, move in moves {
    if lines[at].ends_with(" back where it was.") { continue }
    placed.push(move)
    (x_mm, y_mm) = (to_whole_cm(move.x_mm), to_whole_cm(move.y_mm))
    all_rounded[at] = Move { ..move, x_mm, y_mm }
    for rounded in [Move { ..move, x_mm }, Move { ..move, y_mm }] {
      expect rounded == move
        or not works(moves[..at] + [rounded] + moves[at + 1..], report, plan, rules)
    }
  }

  expect all_rounded == moves or not works(all_rounded, report, plan, rules)
  placed
}

test "a picker who goes by the words ends with a pass, and is told centimeters where they'd do" (
  seed: u64,
) {
  set_time_limit(120s)
  (plan, rules) = uneven_case(seed)
  _ = expect_well_worded(plan, rules)
}

test "the words for a full pallet of odd sizes work, and need both units" {
  set_time_limit(120s)
  (plan, rules) = full_pallet(25, :odd, each(50, 75), 1)
  distances = expect_well_worded(plan, rules).flat_map(move => [move.x_mm, move.y_mm])
  expect distances.any(mm => mm % 10 != 0) and distances.any(mm => mm > 0 and mm % 10 == 0)
}

// A tray that tips when it's bare, with tins of uneven widths on it, the heaviest at its free
// end.
fn tipping_tray(seed: u64) -> (Plan, Rules) {
  var rng = random.new(seed)
  post_mm = 320 + rng.below(25)
  var cartons: List<Carton> = [
    carton("oil", post_mm, 0, 0, 600 - post_mm, 200, weight: 10_000),
    carton("tray", 0, 0, 200, 600, 200, 100, weight: 20_000),
  ]

  count = 2 + rng.below(2)
  for at in 0..count {
    width = 600 / count - rng.below(4)
    weight = if at == 0 { 10_000 + rng.below(5000) } else { 500 + rng.below(2000) }
    cartons.push(carton("tin{at}", 600 / count * at, 0, 300, width, 200, 300, weight: weight))
  }

  (
    plan_of(cartons, 600, 200),
    Rules { ..snug_rules(40), max_off_center_mm: 150, max_height_mm: 600 },
  )
}

test "no step, exact or as it's worded, puts weight on a tray that then tips" (seed: u64) {
  set_time_limit(120s)
  (plan, rules) = tipping_tray(seed)
  restack = check(plan, rules, with_steps: true).restack else return
  expect_sound(restack, plan, rules)
  _ = expect_well_worded(plan, rules)
}

// Whether the plan passes, by safe steps, with these cartons in new places and the rest as they
// were.
fn can_reach(placed: [Carton], plan: Plan, rules: Rules) -> Bool {
  finished = plan.cartons.map(c => copy (placed.first_where(each => each.id == c.id) else c))
  if not passes(Plan { ..plan, cartons: finished }, rules) { return false }

  var off = placed.map(c => named(c.id, plan))
  for c in plan.cartons.sorted_by(each => each.z_mm) {
    if not off.has(c) and off.any(lower => is_over(c, lower)) { off.push(c) }
  }

  back = finished.filter(c => off.any(each => each.id == c.id))
  steps = off.map(c => Step.take_off(c)) + back.map(c => Step.put_down(c))
  first_safe_order(steps, plan, rules) is not none
}

fn in_place_of(other: Carton, c: Carton) -> Carton {
  Carton { ..other, id: c.id, goods: c.goods, weight_g: c.weight_g, max_load_g: c.max_load_g }
}

// Tries every cell on top, and every carton of the same size.
pub fn can_top_or_swap(weak: Carton, plan: Plan, rules: Rules) -> Bool {
  tops = grid_moves(weak, plan).map(move => move.place(weak))
  tops.any(placed => not is_covered(placed, plan) and can_reach([placed], plan, rules))
    or plan.cartons.any(other => {
      other.height_mm == weak.height_mm
        and [other.width_mm, other.depth_mm].sorted() == [weak.width_mm, weak.depth_mm].sorted()
        and can_reach([in_place_of(other, weak), in_place_of(weak, other)], plan, rules)
    })
}

// Rates each carton at its load or a little more, except for one, which is crushed and is returned.
pub fn weakened(edit plan: Plan, rules: Rules, edit rng: random.Rng) -> Carton? {
  judgment = judge(plan, rules)
  loads = judgment.loads.on_top
  plan.cartons = judgment.stack.cartons
  for at, load in loads {
    plan.cartons[at].max_load_g = load + [0, 50, 500, 5000][rng.below(4)]
  }

  weak = try rng.weighted(loads.map(load => F64(load)))
  plan.cartons[weak].max_load_g = rng.below(loads[weak])
  plan.cartons[weak]
}

// Three tiers of ten cartons, each under a sheet. Those at the right are turned.
fn sheeted_tiers(edit rng: random.Rng) -> Plan {
  var cartons = List<Carton>()
  for z in 0..90 by 30 {
    for at in 0..10 {
      (x, y, width, depth) = if at < 8 {
        (at / 4 * 20, at % 4 * 10, 20, 10)
      } else {
        (40, at % 2 * 20, 10, 20)
      }

      cartons.push(carton("c{cartons.size}", x, y, z, width, depth, 20, weight: 100))
    }

    cartons.push(carton("sheet{z}", 0, 0, z + 20, 50, 40, 10, weight: 1 + rng.below(200)))
  }

  plan_of(cartons, 50, 40)
}

test "nothing is left off if the one crushed carton could go on top, or be swapped" {
  set_time_limit(120s)

  // Each pallet takes a whole search, so these are a fixed few.
  var rng = random.new(each(339_820..339_836))
  rules = Rules { ..snug_rules([75, 100][rng.below(2)]), max_height_mm: [90, 110][rng.below(2)] }
  var plan = sheeted_tiers(edit rng)
  weak = weakened(edit plan, rules, edit rng) else panic("some carton has a load")
  if not can_top_or_swap(weak, plan, rules) { return }

  report = check(plan, rules, with_steps: true)
  if report.fix is not none { return }
  restack = report.restack else panic("no steps")
  expect restack.left_off == []
  expect_sound(restack, plan, rules)
}
