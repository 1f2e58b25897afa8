import ./plan { KeepApart, NeverAbove }
import ./samples { carton, move_to, plan_of, snug_rules }

fn separating_rules() -> Rules {
  Rules {
    ..snug_rules(),
    keep_apart: [KeepApart { goods: "cleaning", from: "food", min_gap_mm: 100 }],
    never_above: [NeverAbove { goods: "cleaning", over: "food" }],
  }
}

fn fix_for(plan: Plan, rules: Rules = separating_rules()) -> Move? {
  find_fix(plan, rules, judge(plan, rules))
}

test "the cans come off the cereal" {
  plan = plan_of([carton("cereal", 0, 0, 0, max_load: 999), carton("cans", 0, 0, 200)])
  expect fix_for(plan) == move_to("cans", 400, 0, 0)
}

test "a carton that sticks out is pushed back in" {
  expect fix_for(plan_of([carton("a", 813, 7, 0)])) == move_to("a", 800, 7, 0)
}

test "the lighter of two forbidden neighbors moves away" {
  plan = plan_of([
    carton("cereal", 400, 0, 0),
    carton("bleach", 0, 0, 0, weight: 9000, goods: "cleaning"),
  ])
  expect fix_for(plan) == move_to("cereal", 500, 0, 0)
}

test "a lopsided load is brought back to the middle" {
  plan = plan_of([carton("cans", 0, 200, 0)])
  expect fix_for(plan, Rules { ..separating_rules(), max_off_center_mm: 100 })
    == move_to("cans", 300, 200, 0)
}

test "a weight is shared between two cartons that couldn't take it alone" {
  plan = plan_of(
    [
      carton("a", 0, 0, 0, max_load: 300),
      carton("b", 400, 0, 0, max_load: 700),
      carton("cans", 0, 0, 200),
    ],
    800,
    400,
  )

  expect fix_for(plan) == move_to("cans", 280, 0, 200)
}

test "a carton that isn't at fault is used as a prop" {
  plan = plan_of(
    [
      carton("post", 0, 0, 0),
      carton("shelf", 0, 0, 200, width: 700),
      carton("load", 0, 0, 400),
      carton("spare", 800, 0, 0),
    ],
    1200,
    400,
  )

  expect fix_for(plan) == move_to("spare", 570, 0, 0)
}

// Each tin's share on the cereal is rounded down from 50.5 g, so together they just fit its rating.
test "a prop is found under many cartons, though it only works to the gram" {
  tins = List.filled_by(20, at => {
    carton("tin{at}", 60 * at, 300, 200, width: 60, depth: 200, height: 100, weight: 101)
  })

  cereal = carton("cereal", 0, 0, 0, width: 1200, max_load: 1000)
  spare = carton("spare", 0, 600, 0, width: 1200, depth: 200)
  expect fix_for(plan_of(tins + [cereal, spare])) == move_to("spare", 0, 400, 0)
}

// Either tin tips the shelf by itself, and neither is the right height to prop it up.
fn loaded_shelf() -> List<Carton> {
  [
    carton("base", 0, 0, 0),
    carton("shelf", 150, 0, 200, height: 100),
    carton("a", 450, 0, 300, width: 100, depth: 200, height: 100, weight: 9000),
    carton("b", 450, 200, 300, width: 100, depth: 200, height: 100, weight: 9000),
  ]
}

test "a load is moved from the free end of a shelf to where it holds the shelf down" {
  rules = Rules { ..separating_rules(), min_support_percent: 60 }
  expect fix_for(plan_of(loaded_shelf()), rules) == move_to("a", 250, 0, 300)
}

test "a prop is preferred to a counterweight, though it's heavier" {
  rules = Rules { ..separating_rules(), min_support_percent: 60 }
  spare = carton("spare", 800, 400, 0, weight: 20_000)
  expect fix_for(plan_of(loaded_shelf() + [spare]), rules) is some(move)
    and (move.carton, move.z_mm) == ("spare", 0)
}

test "no move is suggested that would drop another carton" {
  expect fix_for(plan_of([carton("low", -10, 0, 0), carton("high", 0, 0, 200)])) is none
}

test "no move is suggested if it takes two" {
  expect fix_for(plan_of([carton("a", -10, 0, 0), carton("b", 810, 0, 0)])) is none
}
