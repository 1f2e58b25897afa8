import ./plan { NeverAbove, Rules }
import ./samples { carton, plan_of, snug_rules }
import ./spots { find_spots }

fn job_for(cartons: [Carton]) -> Job {
  rules = Rules { ..snug_rules(50), never_above: [NeverAbove { goods: "cleaning", over: "food" }] }
  Job(plan_of(cartons, 800, 400), rules)
}

fn can_go_home(loose: Carton, others: [Carton]) -> Bool {
  var job = job_for(others + [loose])
  site = job.judge(others)
  put_home(loose, site, edit job) is not none
}

test "a carton goes home only if its place is free, and it breaks no rule there" {
  base = [carton("base", 0, 0, 0, max_load: 1000)]
  expect can_go_home(carton("top", 100, 0, 200), base)
  expect not can_go_home(
    each(
      carton("top", 100, 0, 0),
      carton("top", 100, 0, 201),
      carton("top", 200, 0, 200),
      carton("top", -10, 0, 200),
      carton("top", 100, 0, 200, weight: 1001),
      carton("top", 100, 0, 200, goods: "cleaning"),
    ),
    base,
  )
}

test "a carton is put in the first spot that harms nothing" {
  cereal = carton("cereal", 0, 0, 0, max_load: 250)
  cans = carton("cans", 0, 0, 200)
  others = [cereal, carton("soup", 400, 0, 0)]
  var job = job_for(others + [cans])
  site = job.judge(others)
  spots = find_spots(cans, site.stack, job.rules, false)
  after = put_in_first(spots, cans, site, edit job)
  expect after?.stack.cartons == others[..] + [carton("cans", 300, 0, 200)]
}
