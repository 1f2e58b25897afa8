import ./plan { KeepApart }
import ./samples { carton, loaded_tray, move_to, plan_of, snug_rules }
import ../slow/pallets { full_pallet }

test "a buried carton is dug out and pushed in, and the rest go back where they were" {
  expect find_restack(loaded_tray(), snug_rules(60)) == Steps {
    take_off: ["peas", "beans", "tray", "soup"],
    put_back: [
      move_to("soup", 0, 0, 0),
      move_to("tray", 0, 0, 200),
      move_to("beans", 0, 0, 250),
      move_to("peas", 400, 0, 250),
    ],
  }
}

test "it's better to take more off than to leave more off" {
  rules = Rules {
    ..snug_rules(),
    keep_apart: [KeepApart { goods: "cleaning", from: "food", min_gap_mm: 500 }],
  }

  cartons = [
    carton("bleach", 0, 0, 0, goods: "cleaning"),
    carton("beans", 0, 0, 200),
    carton("rice", 0, 0, 400),
  ]

  expect find_restack(plan_of(cartons, 400, 400), rules)?.left_off() == ["bleach"]
}

test "a carton that fits nowhere is left off, even if it's the only one" {
  expect find_restack(plan_of([carton("a", 0, 0, 0)], 399, 400), snug_rules())
    == Steps { take_off: ["a"], put_back: [] }
}

test "cartons that hold each other in place are left alone, and the rest are restacked" {
  rules = Rules {
    ..snug_rules(25),
    keep_apart: [KeepApart { goods: "cleaning", from: "food", min_gap_mm: 1000 }],
  }

  // It would be less to leave off if the bleach could be taken out.
  cartons = [
    carton("bleach", 300, 0, 0, width: 200, goods: "cleaning"),
    carton("tray", 0, 0, 200, width: 800, height: 50, goods: "paper"),
    carton("towels", 0, 0, 250, width: 200, weight: 9000, goods: "paper"),
    carton("napkins", 600, 0, 250, width: 200, weight: 9000, goods: "paper"),
    carton("beans", 800, 0, 0),
    carton("rice", 800, 400, 0),
  ]

  expect find_restack(plan_of(cartons), rules)
    == Steps { take_off: ["beans", "rice"], put_back: [] }
}

fn work_for(plan: Plan, rules: Rules) -> Int {
  var job = Job(plan, rules)
  _ = best_route(edit job)
  job.work.spent
}

// If a change alters these counts, it may alter the steps for other pallets too. See work.stet.
test "the search counts its work exactly as recorded here" {
  set_time_limit(120s)
  (plan, rules) = full_pallet(25, :odd, 75, 0)
  expect work_for(plan, rules) == 9_006_916
  expect work_for(loaded_tray(), snug_rules(60)) == 170_691
}
