import ./plan { KeepApart, Plan }
import ./samples { carton, plan_of, snug_rules }

fn plain() -> Style {
  Style {
    priority: :lowest,
    aim: :lowest,
    grid_mm: 100,
    is_homes_first: false,
    spares_homes: false,
    is_wary_first: false,
    huddle: none,
    slack: 0.0,
  }
}

// Refills a pallet that has just the first few of the plan's cartons, and says where each ends up.
fn places(plan: Plan, staying: Size, style: Style, rules: Rules = snug_rules()) -> List<Text> {
  var job = Job(plan, rules), rng = random.new(0)
  site = refilled(job.judge(plan.cartons[..staying]), Set(), style, edit job, edit rng)
  site.stack.cartons.map(each => "{each.id} {each.x_mm} {each.z_mm}")
}

test "a carton can keep out of the way of those that could still go back" {
  plan = plan_of([carton("stray", -300, 0, 0), carton("post", 300, 0, 0, width: 100)], 800, 400)
  expect places(plan, 0, Style { ..plain(), spares_homes: true }) == ["post 300 0", "stray 400 0"]
  expect places(plan, 0, Style { ..plain(), is_homes_first: true }) == ["post 300 0", "stray 400 0"]
}

test "the load may be off center while there's weight to come" {
  plan = plan_of([carton("a", -10, 0, 0, height: 300), carton("b", 810, 0, 0)], 1200, 400)
  rules = Rules { ..snug_rules(), max_off_center_mm: 0, max_height_mm: 300 }
  expect places(plan, 0, plain(), rules).size == 1
  expect places(plan, 0, Style { ..plain(), slack: 1.0 }, rules) == ["a 0 0", "b 800 0"]
}

test "goods that must be kept apart can be piled in a corner" {
  rules = Rules {
    ..snug_rules(),
    keep_apart: [KeepApart { goods: "cleaning", from: "food", min_gap_mm: 50 }],
  }

  soaps = [carton("a", -10, 0, 0, goods: "cleaning"), carton("b", -10, 0, 200, goods: "cleaning")]
  expect places(
    plan_of(soaps, 1200, 400),
    0,
    Style { ..plain(), huddle: Point { x: 1200, y: 0 } },
    rules,
  ) == ["a 800 0", "b 800 200"]
}

test "a carton goes where it weighs down one that tips" {
  cartons = [
    carton("base", 0, 0, 0),
    carton("shelf", 150, 0, 200, height: 100),
    carton("tin", 450, 0, 300, width: 100, weight: 9000),
    carton("stray", 1190, 0, 0, width: 100, weight: 9000),
  ]

  expect places(plan_of(cartons, 1200, 400), 3, plain(), snug_rules(60)).has("stray 200 300")
}
