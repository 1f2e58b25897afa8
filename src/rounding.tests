import ./plan { Carton, KeepApart }
import ./samples { carton, move_to, plan_of, snug_rules }
import ./steps { is_restack }

expect [0, 4, 5, 343, 345, 347, 99_995].map(mm => nearest_cm(mm))
  == [0, 0, 10, 340, 350, 350, 100_000]

expect [-4, -5, -14, -15, -99_995].map(mm => nearest_cm(mm)) == [0, -10, -10, -20, -100_000]

test "a distance stays exact if rounding it would overhang, and the other is still rounded" {
  plan = plan_of([carton("a", 300, 300, 0, width: 395, depth: 395)], 600, 600)
  expect rounded_fix(move_to("a", 204, 204, 0), plan, snug_rules()) == move_to("a", 200, 200, 0)
  expect rounded_fix(move_to("a", 205, 204, 0), plan, snug_rules()) == move_to("a", 205, 200, 0)
  expect rounded_fix(move_to("a", 204, 205, 0), plan, snug_rules()) == move_to("a", 200, 205, 0)
  expect rounded_fix(move_to("a", 205, 205, 0), plan, snug_rules()) == move_to("a", 205, 205, 0)
}

test "a carton isn't sent into its neighbor's space" {
  plan = plan_of([carton("a", 0, 0, 0, width: 343), carton("b", 900, 0, 0)])
  expect rounded_fix(move_to("b", 343, 0, 0), plan, snug_rules()) == move_to("b", 343, 0, 0)
}

test "a carton isn't sent too close to goods that it's kept from" {
  plan = plan_of([carton("a", 0, 0, 0, width: 343), carton("b", 343, 0, 0, goods: "cleaning")])
  rules = Rules {
    ..snug_rules(),
    keep_apart: [KeepApart { goods: "cleaning", from: "food", min_gap_mm: 50 }],
  }

  expect rounded_fix(move_to("b", 393, 0, 0), plan, rules) == move_to("b", 393, 0, 0)
}

test "a prop isn't rounded out from under the carton that needs it" {
  plan = plan_of([carton("shelf", 347, 0, 200), carton("prop", 800, 0, 0)])
  exact = move_to("prop", 347, 0, 0)
  expect rounded_fix(exact, plan, snug_rules(100)) == exact
  expect rounded_fix(exact, plan, snug_rules(99)) == move_to("prop", 350, 0, 0)
}

test "a carton isn't rounded off the surface that sets its height" {
  plan = plan_of([
    carton("high", 0, 0, 0, width: 348, height: 203),
    carton("low", 348, 0, 0),
    carton("a", 900, 0, 0),
  ])

  rules = Rules { ..snug_rules(), contact_gap_mm: 5 }
  expect rounded_fix(move_to("a", 347, 0, 203), plan, rules) == move_to("a", 347, 0, 203)
  expect rounded_fix(move_to("a", 344, 0, 203), plan, rules) == move_to("a", 340, 0, 203)
}

// Takes every carton off, from the last to the first, and returns how they're told to go back.
fn told_back(put_back: [Move], plan: Plan, rules: Rules) -> List<Move> {
  steps = Steps { take_off: plan.cartons.reversed().map(each => each.id), put_back }
  expect is_restack(steps, plan, rules)
  rounded_steps(steps, plan, rules).put_back
}

test "two steps that could each be rounded alone aren't rounded into each other" {
  plan = plan_of([carton("a", 0, 0, 0, width: 403), carton("b", 0, 400, 0)])
  expect told_back([move_to("a", 7, 0, 0), move_to("b", 414, 0, 0)], plan, snug_rules())
    == [move_to("a", 10, 0, 0), move_to("b", 414, 0, 0)]
}

// The carton "c" fills the pallet's last 395 mm, so not everything can be rounded.
fn with_snug_carton(cartons: [Carton]) -> Plan {
  plan_of(cartons + [carton("c", 0, 400, 0, width: 395)])
}

test "a carton is rounded once its neighbor has made room" {
  plan = with_snug_carton([carton("a", 0, 0, 0, width: 299), carton("b", 400, 0, 0)])
  exact = [move_to("a", 7, 0, 0), move_to("b", 306, 0, 0), move_to("c", 805, 0, 0)]
  expect told_back(exact, plan, snug_rules())
    == [move_to("a", 10, 0, 0), move_to("b", 310, 0, 0), move_to("c", 805, 0, 0)]
}

test "a column that can only shift as one is rounded as one" {
  plan = with_snug_carton([carton("a", 0, 0, 0), carton("b", 400, 0, 0)])
  exact = [move_to("a", 347, 0, 0), move_to("c", 805, 3, 0), move_to("b", 347, 0, 200)]
  expect told_back(exact, plan, snug_rules(100))
    == [move_to("a", 350, 0, 0), move_to("c", 805, 0, 0), move_to("b", 350, 0, 200)]
}

test "a floor isn't rounded out from under a carton that goes back where it was" {
  plan = plan_of([carton("a", 300, 3, 0), carton("b", 347, 3, 200)])
  exact = [move_to("a", 347, 3, 0), move_to("b", 347, 3, 200)]
  expect told_back(exact, plan, snug_rules(100)) == exact
}

test "a step isn't rounded if its carton would tip before a later one weighs it down" {
  plan = plan_of([
    carton("post", 0, 0, 0, width: 408),
    carton("tray", 0, 400, 0),
    carton("cans", 400, 400, 0, width: 100),
  ])
  exact = [move_to("post", 0, 0, 0), move_to("tray", 206, 2, 200), move_to("cans", 213, 2, 400)]
  expect told_back(exact, plan, snug_rules(25))
    == [move_to("post", 0, 0, 0), move_to("tray", 206, 0, 200), move_to("cans", 210, 0, 400)]
}

test "a step isn't rounded if it would then leave the carton under it tipping" {
  plan = plan_of([
    carton("oil", 320, 0, 0),
    carton("tray", 0, 0, 200, width: 600, weight: 6600),
    carton("cans", 800, 0, 0, width: 100),
    carton("rice", 900, 0, 0, width: 50),
  ])

  expect rounded_steps(
    Steps {
      take_off: ["cans", "rice"],
      put_back: [move_to("cans", 404, 2, 400), move_to("rice", 543, 0, 400)],
    },
    plan,
    snug_rules(40),
  ).put_back == [move_to("cans", 404, 0, 400), move_to("rice", 540, 0, 400)]
}
