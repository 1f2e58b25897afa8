import ./src/plan { Carton, KeepApart, NeverAbove, Plan, Rules }
import ./src/samples { carton, lax_rules, plan_of, snug_rules }
import ./stack_check { check }

expect kg(0) == "0 kg" and kg(10_000) == "10 kg" and kg(1500) == "1.5 kg" and kg(7) == "0.007 kg"
expect listed(["a"]) == "a" and listed(["a", "b", "c"]) == "a, b and c"

fn fault_lines(cartons: [Carton], rules: Rules) -> List<Text> {
  check(plan_of(cartons), rules).faults.map(fault => describe_fault(fault))
}

test "each kind of fault is one line that names its cartons" {
  rules = Rules {
    ..lax_rules(),
    min_support_percent: 75,
    max_overhang_mm: 10,
    max_off_center_mm: 100,
    max_height_mm: 1000,
    keep_apart: [KeepApart { goods: "cleaning", from: "food", min_gap_mm: 50 }],
    never_above: [NeverAbove { goods: "cleaning", over: "food" }],
  }

  cartons = [
    carton("cereal", 0, 200, 0, max_load: 999),
    carton("bleach", -201, 200, 200, goods: "cleaning"),
    carton("towels", 800, 200, 900, goods: "paper"),
  ]

  expect fault_lines(cartons, rules) == [
    "cereal is crushed under bleach: it carries 1 kg, limit 0.999 kg.",
    "bleach would tip: its weight and load aren't over what it stands on.",
    "bleach has 49% of its base supported, and needs 75%.",
    "bleach overhangs the left edge by 201 mm, limit 10 mm.",
    "bleach (cleaning) must be at least 50 mm from cereal (food).",
    "bleach (cleaning) must not be above cereal (food).",
    "towels isn't resting on anything.",
    "towels reaches 1100 mm high, limit 1000 mm.",
    "bleach pulls the load to the left: it's 201 mm off center, limit 100 mm.",
  ]
}

fn last_line(plan: Plan) -> Text {
  lines =
    instructions(check(plan, Rules { ..lax_rules(), min_support_percent: 75, max_overhang_mm: 10 }))
  lines[lines.size - 1]
}

test "a fix says which carton goes where" {
  expect last_line(plan_of([carton("a", -20, 0, 0, depth: 200)], 200, 400))
    == "Fix: move a onto the deck, turned a quarter turn, flush with the left edge and flush with the front edge of the pallet."

  // At 1 cm from the front it would overhang the back by 5 mm, which is allowed.
  expect last_line(plan_of([carton("a", -20, 5, 0, width: 420, depth: 300)], 400, 305))
    == "Fix: move a onto the deck, 1 cm past the left edge and 1 cm in from the front edge of the pallet."
}

test "a fix says which cartons the moved one is under" {
  cartons = [
    carton("left", 0, 0, 0),
    carton("cereal", 400, 0, 0, width: 200, max_load: 0),
    carton("right", 600, 0, 0),
    carton("bridge", 0, 0, 200, width: 1000, max_load: 0),
  ]

  expect last_line(plan_of(cartons, 1200, 400))
    == "Fix: move cereal from under bridge onto the deck, 100 cm in from the left edge and flush with the front edge of the pallet."

  shelf = [
    carton("post", 0, 0, 0),
    carton("shelf", 0, 0, 200, width: 700),
    carton("load", 0, 0, 400),
    carton("spare", 800, 0, 0),
  ]
  expect last_line(plan_of(shelf, 1200, 400))
    .starts_with("Fix: move spare onto the deck, under shelf, 57 cm")
}

test "a restack with no fix says so" {
  expect last_line(plan_of([carton("a", -20, 0, 0), carton("b", 820, 0, 0)]))
    == "No single move was found that fixes this. Rebuild around the cartons named above."
}

test "a distance that can't safely be rounded is given in millimeters" {
  // At 21 cm from the left it would still overhang.
  plan = plan_of([carton("a", 300, 33, 0, width: 395, depth: 395)], 600, 600)
  expect instructions(check(plan, snug_rules())).last()
    == "Fix: move a onto the deck, 205 mm in from the left edge and 3 cm in from the front edge of the pallet."
}
