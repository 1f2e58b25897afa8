import ./plan { Plan, Rules }
import ./samples { carton, plan_of, snug_rules }

// Returns each set of cartons that's left on the pallet in some round.
fn outcomes(plan: Plan, rules: Rules = snug_rules()) -> Set<Text> {
  var job = Job(plan, rules), rng = random.new(1), found = Set<Text>(), culprits = Set<Text>()
  for _ in 0..200 {
    site = cleared(job.judge(plan.cartons), edit culprits, edit job, edit rng, _ => false)
    expect site.faults == []
    found.add(site.stack.cartons.map(each => "{each.id}").join(" "))
  }

  found
}

test "a misplaced carton comes off with all that's piled on it" {
  plan = plan_of([
    carton("beans", -30, 0, 0),
    carton("soup", 370, 0, 0),
    carton("rice", 200, 0, 200),
    carton("tea", 400, 0, 400, width: 100),
  ])

  expect outcomes(plan) == Set.of(["soup"])
}

test "a crush is cleared by taking off the carton, or any of its load" {
  plan = plan_of([
    carton("cereal", 0, 0, 0, max_load: 1000),
    carton("a", 0, 0, 200, width: 200),
    carton("b", 200, 0, 200, width: 200),
  ])

  expect outcomes(plan) == Set.of(["", "cereal a", "cereal b"])
}

test "a lopsided load loses a carton from its heavy side" {
  plan = plan_of([carton("a", 0, 0, 0), carton("b", 0, 400, 0), carton("c", 800, 200, 0)])
  expect outcomes(plan, Rules { ..snug_rules(), max_off_center_mm: 100 }) == Set.of(["a c", "c b"])
}
