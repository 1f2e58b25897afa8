import ./samples { carton, lax_rules, move_to, plan_of, snug_rules }

test "a move changes one carton's place, and a turn swaps its sides" {
  before = plan_of([carton("a", 0, 0, 0), carton("b", 400, 0, 0, width: 100)])
  expect Move { ..move_to("b", 1, 2, 200), is_turned: true }.applied_to(before)
    == plan_of([carton("a", 0, 0, 0), carton("b", 1, 2, 200, depth: 100)])
}

test "a fix leaves no fault, and puts the carton in free space" {
  crushed = plan_of([carton("cereal", 0, 0, 0, max_load: 0), carton("cans", 0, 0, 200)])
  expect is_fix(move_to("cans", 400, 0, 0), crushed, snug_rules(60))
  expect not is_fix(
    each(
      move_to("cans", 399, 0, 0),
      move_to("cans", 801, 0, 0),
      move_to("cans", 400, 0, 1),
      move_to("cereal", 400, 0, 0),
      move_to("nobody", 400, 0, 0),
    ),
    crushed,
    snug_rules(60),
  )
}

test "a carton that holds another up isn't taken out, even to be put back under it" {
  column = plan_of([carton("low", each(-10, -300), 0, 0), carton("high", 0, 0, 200)])
  expect judge(move_to("low", 0, 0, 0).applied_to(column), snug_rules(60)).faults == []
  expect not is_fix(move_to("low", 0, 0, 0), column, snug_rules(60))
}

fn bridge(post_max_load: Int) -> Plan {
  plan_of([
    carton("left", 0, 0, 0, max_load: post_max_load),
    carton("cereal", 400, 0, 0, width: 200, max_load: 0),
    carton("right", 600, 0, 0),
    carton("bridge", 0, 0, 200, width: 1000),
  ])
}

test "a carton comes out from under a bridge that stands without it" {
  expect is_fix(move_to("cereal", 0, 400, 0), bridge(500), snug_rules(60))
  expect not is_fix(move_to("cereal", 0, 400, 0), bridge(499), snug_rules(60))
  expect not is_fix(move_to("cereal", 0, 400, 0), bridge(500), snug_rules(81))
}

test "a carton that's already crushed may carry more while another is out" {
  lid = plan_of([
    carton("cereal", 0, 0, 0, width: 200, max_load: 6000),
    carton("soup", 200, 350, 0, width: 800),
    carton("post", 1000, 0, 0, width: 200),
    carton("lid", 0, 0, 200, width: 1200, weight: 18_000),
  ])

  expect judge(lid, lax_rules()).faults is [:crushed(before)] and before.load_g == 7200
  expect judge(without(lid, "soup"), lax_rules()).faults is [:crushed(out)] and out.load_g == 9000
  expect is_fix(move_to("soup", 200, 0, 0), lid, lax_rules())
}

test "a counterweight isn't lifted off a carton that would then tip" {
  seesaw = plan_of([
    carton("base", 0, 0, 0),
    carton("shelf", 250, 0, 200),
    carton("weight", 250, 0, 400, width: 100, height: 500, weight: 9000),
  ])

  expect not is_safe_to_lift(
    "weight",
    judge(seesaw, lax_rules()),
    judge(without(seesaw, "weight"), lax_rules()),
  )
}

test "a place is out of reach only if it's closed in on all five sides" {
  middle = carton("middle", 400, 400, 0)
  var walls = [(0, 400, 0), (800, 400, 0), (400, 0, 0), (400, 800, 0), (400, 400, 900)].map(
    ((x, y, z)) => carton("wall", x, y, z)
  )
  expect not is_reachable(middle, walls)
  _ = walls.remove(each(0..5))
  expect is_reachable(middle, walls)
}
