import random
import ./drawn { weakened }
import ./judging { judge }
import ./model { random_case }
import ./plan { Plan, Rules }
import ./samples { carton, move_to, plan_of, snug_rules }
import ./steps { Steps, is_restack }
import ./weak_carton { can_top_or_swap }

fn relief(plan: Plan, rules: Rules) -> Steps? {
  var job = Job(plan, rules)
  steps = (try relieving_route(edit job)).steps
  expect is_restack(steps, plan, rules) and steps.left_off() == []
  steps
}

test "the weak carton goes on top if it can, since that moves fewer than a swap" {
  plan = plan_of(
    [
      carton("a", 0, 0, 0),
      carton("weak", 400, 0, 0, max_load: 0),
      carton("b", 800, 0, 0),
      carton("sheet", 0, 0, 200, width: 1200, height: 5),
      carton("c", 0, 0, 205),
    ],
    1200,
    400,
  )

  sheet = move_to("sheet", 0, 0, 200)
  expect relief(plan, snug_rules(60))?.put_back
    == [sheet, move_to("c", 0, 0, 205), move_to("weak", 400, 0, 205)]
  expect relief(plan, snug_rules(75))?.put_back
    == [move_to("c", 400, 0, 0), sheet, move_to("weak", 0, 0, 205)]
}

test "a swap may be into a place that rests across the contact gap" {
  plan = plan_of([carton("weak", 0, 0, 0, max_load: 0), carton("cans", 0, 0, 203)], 400, 400)
  expect relief(plan, Rules { ..snug_rules(), contact_gap_mm: 5 })?.put_back
    == [move_to("cans", 0, 0, 0), move_to("weak", 0, 0, 203)]
}

test "the weak carton goes where it steadies a plank, if the others can't go back without that" {
  plan = plan_of([
    carton("weak", 0, 0, 0, width: 200, weight: 30_000, max_load: 0),
    carton("post", 300, 0, 0, width: 210),
    carton("plank", 0, 0, 200, width: 800, height: 50),
    carton("left", 0, 0, 250, width: 190, weight: 5000),
    carton("right", 610, 0, 250, width: 190, weight: 5000),
  ])

  expect relief(plan, snug_rules(25))?.put_back is some([_, second, _, _])
    and (second.carton, second.z_mm) == ("weak", 250)
}

// Returns whether the pallet has one crushed carton that could go on top or be swapped.
fn compare_with_every_cure(seed: u64) -> Bool {
  // With every rule in force, few pallets would have just the one fault.
  (given, strict) = random_case(seed)
  rules = if seed % 4 == 0 {
    strict
  } else {
    Rules { ..strict, min_support_percent: 0, max_off_center_mm: 15, keep_apart: [] }
  }

  var plan = given, rng = random.new(seed)
  weak = weakened(edit plan, rules, edit rng) else return false
  if judge(plan, rules).faults.size > 1 { return false }

  can_cure = can_top_or_swap(weak, plan, rules)
  expect relief(plan, rules) is not none or not can_cure
  can_cure
}

test "no place on top and no swap is missed" (seed: u64) { _ = compare_with_every_cure(seed) }

test "the random pallets include many with such a cure" {
  expect List.filled_by(5000, seed => compare_with_every_cure(u64(seed))).count(has => has) >= 30
}
