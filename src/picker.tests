// Follows the steps of a restack as a picker would, on small random pallets. It's written from the
// rules in NOTES.md, and calls the library only to judge a pallet and to list a single move's
// places.
import random
import ./judging { judge }
import ./model { dangers, named, random_case, top }
import ./plan { Carton, Plan, Rules }
import ./spots { find_spots }
import ./stack { Stack }
import ../slow/pallets { full_pallet }
import ../stack_check { Report, Restack, check }

// A carton as it is in the plan as given, or as it's put down.
pub type Step = take_off(Carton) | put_down(Carton)

// Whether any of `upper` is in the way of lifting `lower` straight up, or of putting it down.
pub fn is_over(upper: Carton, lower: Carton) -> Bool {
  top(upper) > lower.z_mm
    and upper.id != lower.id
    and upper.x_mm < lower.x_mm + lower.width_mm
    and lower.x_mm < upper.x_mm + upper.width_mm
    and upper.y_mm < lower.y_mm + lower.depth_mm
    and lower.y_mm < upper.y_mm + upper.depth_mm
}

pub fn is_covered(c: Carton, plan: Plan) -> Bool { plan.cartons.any(other => is_over(other, c)) }

// Returns none if the step can't be taken safely.
pub fn after_step(step: Step, plan: Plan, rules: Rules) -> Plan? {
  after = match step {
    :take_off(c) if plan.cartons.has(c) and not is_covered(c, plan) => Plan {
      ..plan,
      cartons: plan.cartons.filter(other => other != c),
    }
    :put_down(c)
      if plan.cartons.all(other => other.id != c.id) and not is_covered(c, plan) => Plan {
        ..plan,
        cartons: plan.cartons + [c],
      }
    else => return none
  }

  before = dangers(plan, rules)
  loaded = if step is :put_down(c) { all_that_bear(c, after, rules) } else { Set() }
  is_safe = dangers(after, rules).all(((id, kind)) => before.has((id, kind)) and not loaded.has(id))
  if is_safe { after } else { none }
}

fn floors_of(c: Carton, plan: Plan, rules: Rules) -> List<Carton> {
  plan.cartons.filter(other => {
    0 <= c.z_mm - top(other) <= rules.contact_gap_mm and is_over(c, other)
  })
}

// The ids of the cartons that take this one's weight, directly or through others.
fn all_that_bear(c: Carton, plan: Plan, rules: Rules) -> Set<Text> {
  var found = Set<Text>(), uppers: List<Carton> = [c]
  while uppers.pop() is some(upper) {
    for lower in floors_of(upper, plan, rules) {
      if found.add(lower.id) { uppers.push(lower) }
    }
  }

  found
}

fn steps_of(restack: Restack, plan: Plan) -> List<Step> {
  restack.take_off.map(id => Step.take_off(named(id, plan)))
    + restack.put_back.map(fix => Step.put_down(fix.move.place(named(fix.move.carton, plan))))
}

fn usual_rank(step: Step) -> (Bool, Int, Int, Int) {
  match step {
    :take_off(c) => (false, -c.z_mm, c.x_mm, c.y_mm)
    :put_down(c) => (true, c.z_mm, c.x_mm, c.y_mm)
  }
}

// Tries every order with all the taking off first, from the usual one on.
pub fn first_safe_order(steps: [Step], plan: Plan, rules: Rules) -> List<Step>? {
  if steps.is_empty() { return [] }
  for step in steps.sorted_by(each => usual_rank(each)) {
    if step is :put_down(_) and steps.any(other => other is :take_off(_)) { break }

    // This spares trying every order of the rest, only to find that one is out of reach.
    if step is :put_down(c)
        and steps.any(
          other => other is :put_down(lower) and lower.z_mm < c.z_mm and is_over(c, lower)
        ) {
      continue
    }

    after = after_step(step, plan, rules) else continue
    if first_safe_order(steps.filter(other => other != step), after, rules) is some(rest) {
      return [step][..] + rest
    }
  }

  none
}

pub fn passes(plan: Plan, rules: Rules) -> Bool { judge(plan, rules).faults.is_empty() }

// Holds a restack to every rule for steps, except that it's the best.
pub fn expect_sound(restack: Restack, plan: Plan, rules: Rules) {
  steps = steps_of(restack, plan)
  var pallet = copy plan
  for step in steps {
    pallet = after_step(step, pallet, rules) else panic("an unsafe step")
  }

  expect check(restack.plan, rules).verdict == :pass
  expect restack.plan
    == Plan { ..pallet, cartons: pallet.cartons.sorted_by(c => (c.z_mm, c.y_mm, c.x_mm)) }
  expect restack.left_off == restack.take_off.filter(id => pallet.cartons.all(c => c.id != id))
  expect first_safe_order(steps, plan, rules) == steps

  for c in plan.cartons {
    is_returned = restack.take_off.has(c.id) and pallet.cartons.has(c)
    expect restack.returned.has(c.id) == is_returned
    if is_returned {
      others = steps.filter(step => step != :take_off(c) and step != :put_down(c))
      is_in_the_way =
        others.any(step => step is :take_off(lower) | :put_down(lower) and is_over(c, lower))
      expect is_in_the_way or first_safe_order(others, plan, rules) is none
    }

    if not restack.left_off.has(c.id) { continue }
    spots = find_spots(c, Stack(pallet, rules.contact_gap_mm), rules, false)
    for placed in spots.map(spot => spot.move.place(c)) + [c] {
      expect not (after_step(:put_down(placed), pallet, rules) is some(fuller)
        and passes(fuller, rules))
    }
  }

  for fix in restack.put_back {
    c = named(fix.move.carton, pallet)
    floors = floors_of(c, pallet, rules)
    expect fix.onto.sorted() == floors.map(floor => "{floor.id}").sorted()
    expect plan.cartons.has(c) or c.z_mm == 0 or floors.any(floor => top(floor) == c.z_mm)
  }
}

test "a picker can follow the steps, and they keep to every rule" (seed: u64) {
  set_time_limit(120s)
  (plan, rules) = random_case(seed)
  report = check(plan, rules, with_steps: true)
  plain = check(plan, rules)
  expect report.looked_for_steps == (plain.verdict is :restack and plain.fix is none)
  expect Report { ..report, looked_for_steps: false, restack: none } == plain

  if report.restack is some(restack) {
    expect_sound(restack, plan, rules)
  } else if report.looked_for_steps {
    // Taking everything off would have done.
    expect first_safe_order(plan.cartons.map(c => Step.take_off(c)), plan, rules) is none
  }
}

test "the steps for a full mixed pallet keep to every rule, and leave nothing off" {
  set_time_limit(120s)
  (plan, rules) = full_pallet(25, each(:modular, :odd), 75, 0)
  restack = check(plan, rules, with_steps: true).restack else panic("no steps")
  expect_sound(restack, plan, rules)
  expect restack.left_off == []
}

test "the order of the cartons doesn't change the steps" (seed: u64) {
  set_time_limit(120s)
  (plan, rules) = random_case(seed)
  var shuffled = copy plan, rng = random.new(~seed)
  rng.shuffle(edit shuffled.cartons)
  expect check(shuffled, rules, with_steps: true) == check(plan, rules, with_steps: true)
}
