import ./samples { carton, loaded_tray, move_to, plan_of, snug_rules }

// The beans stick out, and the rice is on them.
fn column() -> Plan {
  plan_of([carton("beans", -30, 0, 0), carton("rice", 0, 0, 200)])
}

fn works(take_off: [Text], put_back: [Move], plan: Plan = column()) -> Bool {
  is_restack(Steps { take_off, put_back }, plan, snug_rules(60))
}

test "each stage has the cartons that are on the pallet by then" {
  steps = Steps { take_off: ["rice", "beans"], put_back: [move_to("beans", 0, 0, 0)] }
  expect steps.stage(column(), 0) == column()
  expect steps.stage(column(), 1).cartons == [carton("beans", -30, 0, 0)]
  expect steps.stage(column(), 2).cartons == []
  expect steps.applied_to(column()).cartons == [carton("beans", 0, 0, 0)]
  expect steps.left_off() == ["rice"]
}

test "the pallet has to pass in the end" {
  expect works(["rice", "beans"], [move_to("beans", 0, 0, 0), move_to("rice", 0, 0, 200)])
  expect works(["rice", "beans"], [])
  expect not works([], [])
  expect not works(["rice", "beans"], [move_to("beans", -1, 0, 0)])
  expect not works(["rice", "beans"], [move_to("beans", 0, 0, 0), move_to("rice", 399, 0, 0)])
}

test "a carton comes off once, and goes back once, and only if it came off" {
  beans = move_to("beans", 0, 0, 0)
  expect not works(["rice", "rice", "beans"], [beans])
  expect not works(["rice", "beans", "nothing"], [beans])
  expect not works(["rice", "beans"], [beans, move_to("beans", 400, 0, 0)])
  expect not works(["rice", "beans"], [move_to("nothing", 0, 0, 0)])
  expect not works(["rice"], [beans])
}

test "no step reaches under a carton, even one that's well clear" {
  // The shelf stands without the tin, which is short enough to slide out.
  plan = plan_of([
    carton("post", 0, 0, 0),
    carton("shelf", 0, 0, 200, width: 500),
    carton("tin", 400, -10, 0, height: 50),
    carton("stray", 900, 400, 0),
  ])

  expect works(["stray", "shelf", "tin"], [], plan)
  expect not works(["stray", "tin", "shelf"], [], plan)

  (shelf, tin) = (move_to("shelf", 0, 0, 200), move_to("tin", 400, 0, 0))
  expect works(["stray", "shelf", "tin"], [tin, shelf], plan)
  expect not works(["stray", "shelf", "tin"], [shelf, tin], plan)
}

test "no step may tip a carton, even for a moment" {
  base = [move_to("soup", 0, 0, 0), move_to("tray", 0, 0, 200)]
  (beans, peas) = (move_to("beans", 0, 0, 250), move_to("peas", 400, 0, 250))
  expect works(["peas", "beans", "tray", "soup"], base + [beans, peas], loaded_tray())
  expect not works(["beans", "peas", "tray", "soup"], base + [beans, peas], loaded_tray())
  expect not works(["peas", "beans", "tray", "soup"], base + [peas, beans], loaded_tray())
}

test "a carton may stay in the danger that it was in, but not get into another" {
  var plan = loaded_tray()
  plan.cartons[1].max_load_g = 0
  expect works(["peas", "beans", "tray", "soup"], [], plan)
  expect not works(["beans", "peas", "tray", "soup"], [], plan)
}

test "a step may steady a carton that tips, but not load it otherwise, even through another" {
  plan = plan_of([
    carton("oil", 220, 0, 0),
    carton("tray", 0, 0, 200, width: 600, height: 50),
    carton("flour", 0, 0, 250, width: 100, weight: 5000),
    carton("mat", 300, 0, 250, width: 100, height: 50, weight: 10),
    carton("rice", 800, 0, 0, width: 100, weight: 10),
    carton("cans", 900, 0, 0, width: 100, weight: 9000),
  ])

  (rice, cans) = (move_to("rice", 300, 0, 300), move_to("cans", 500, 0, 250))
  expect works(["rice", "cans"], [cans, rice], plan)
  expect not works(["rice", "cans"], [rice, cans], plan)
  expect works(["rice", "cans"], [move_to("rice", 700, 0, 0), cans], plan)
}

test "being off center matters only at the end" {
  rules = Rules { ..snug_rules(), max_off_center_mm: 0 }
  steps = Steps {
    take_off: ["rice", "beans"],
    put_back: [move_to("beans", 0, 0, 0), move_to("rice", 800, 400, 0)],
  }

  expect is_restack(steps, column(), rules)
  expect not is_restack(Steps { ..steps, put_back: steps.put_back[..1] }, column(), rules)
}
