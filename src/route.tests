import ./moves { Move, without }
import ./plan { Plan }
import ./samples { carton, move_to, plan_of, snug_rules }

fn route_to(finished: Plan, plan: Plan) -> Route? {
  var job = Job(plan, snug_rules(0))
  route = try find_route(Stack(finished, 0), edit job)
  expect is_restack(route.steps, plan, snug_rules(0))
  route
}

test "what's over a carton's old place or its new one comes off, and nothing else" {
  plan = plan_of([
    carton("beans", -30, 0, 0),
    carton("rice", 0, 0, 200),
    carton("post", 400, 400, 0),
    carton("shelf", 400, 400, 200, width: 500),
    carton("soup", 800, 0, 0),
  ])

  route = route_to(move_to("beans", 800, 400, 0).applied_to(without(plan, "rice")), plan)
  expect route?.steps == Steps {
    take_off: ["rice", "shelf", "beans"],
    put_back: [move_to("beans", 800, 400, 0), move_to("shelf", 400, 400, 200)],
  }

  expect route?.cost
    == Cost { left_off: 1, taken_off: 3, moved: 1, distance_mm: 1230, y_mm: 400, x_mm: 800 }
}

// The plank is held up from 300 mm to 500, and tips if the right tin has none on the left to
// balance it.
fn seesaw() -> Plan {
  plan_of([
    carton("post", 300, 0, 0, width: 200),
    carton("plank", 0, 0, 200, width: 800, height: 50),
    carton("left", 0, 0, 250, width: 200, depth: 200, weight: 500),
    carton("stray", 0, 200, 250, width: 200, depth: 200, weight: 500),
    carton("label", 390, 0, 250, width: 20, weight: 1),
    carton("right", 600, 0, 250, width: 200, depth: 200, weight: 600),
  ])
}

test "a carton comes off and goes back if the others can't be moved safely without that" {
  plan = seesaw()
  ends = plan.cartons.filter(each => each.id != "left" and each.id != "stray")
  counterweight = carton("stray", 100, 200, 250, width: 200, depth: 200, weight: 500)
  route = route_to(plan_of(ends + [counterweight]), plan) else panic("no route")
  expect route.steps.take_off == ["left", "right", "stray"]
  expect route.steps.put_back.map(move => move.carton) == ["stray", "right"]
  expect route.cost.taken_off == 3
    and least_cost(route.finished, Job(plan, snug_rules(0))).taken_off == 2
}

test "there's no route if the first step would tip the stack, whichever it is" {
  plan = plan_of([
    carton("post", 300, 0, 0, width: 200),
    carton("plank", 0, 0, 200, width: 800, height: 50),
    carton("left", 0, 0, 250, width: 200, weight: 9000),
    carton("right", 600, 0, 250, width: 200, weight: 9000),
  ])

  expect route_to(plan_of([]), plan) is none
}
