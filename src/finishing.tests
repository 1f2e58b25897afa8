import ./plan { Plan, Rules }
import ./samples { carton, move_to, plan_of, snug_rules }
import ./steps { Steps }

// Finishes off a route that only got as far as these cartons.
fn finish(rough: [Carton], plan: Plan, rules: Rules = snug_rules()) -> Steps {
  var job = Job(plan, rules)
  stack = job.judge(rough).stack
  route = find_route(stack, edit job) else panic("no route")
  finished_off(route, edit job).steps
}

test "a carton that was left off is added, even where only the fine grid has a place" {
  posts = [carton("a", 0, 0, 0, max_load: 300), carton("b", 400, 0, 0, max_load: 700)]
  plan = plan_of(posts[..] + [carton("cans", 0, 0, 200)], 800, 400)
  expect finish(posts, plan)
    == Steps { take_off: ["cans"], put_back: [move_to("cans", 280, 0, 200)] }
}

test "a carton that's added can make a place for another" {
  // The tray comes first, but needs both posts.
  cartons = [
    carton("tray", 0, 0, 0, width: 800, max_load: 0),
    carton("a", 0, 0, 200),
    carton("b", 400, 0, 200),
  ]
  steps = finish([carton("a", 0, 0, 0)], plan_of(cartons, 800, 400))
  expect steps.put_back
    == [move_to("a", 0, 0, 0), move_to("b", 400, 0, 0), move_to("tray", 0, 0, 200)]
}

test "a carton that can stay where it is isn't handled at all" {
  plan = plan_of([carton("stray", -30, 0, 0), carton("a", 400, 0, 0), carton("b", 800, 0, 0)])
  expect finish([carton("stray", 0, 0, 0), carton("a", 400, 400, 0)], plan)
    == Steps { take_off: ["stray"], put_back: [move_to("stray", 0, 0, 0)] }
}

test "a carton goes to the place that a single move would choose, even under another" {
  rice = carton("rice", 20, 0, 200, width: 300)
  plan = plan_of([carton("beans", -30, 0, 0), rice])
  expect finish([carton("beans", 50, 30, 0), rice], plan).put_back
    == [move_to("beans", 0, 0, 0), move_to("rice", 20, 0, 200)]
}

test "a carton in a new place isn't left hanging in the contact gap" {
  rules = Rules { ..snug_rules(50), contact_gap_mm: 5 }
  low = carton("low", 400, 0, 0, height: 197)
  lid = carton("lid", 390, 0, 200, width: 300)
  plan = plan_of(
    [Carton { ..lid, x_mm: 400, y_mm: -9, z_mm: 197 }, low, carton("post", -30, 0, 0, width: 300)],
    800,
    400,
  )
  var job = Job(plan, rules)
  expect are_set_down(job.judge([low, lid, carton("post", 100, 0, 0, width: 300)]).stack, job)
  expect not are_set_down(job.judge([low, lid, carton("post", 0, 0, 0, width: 300)]).stack, job)
}
