import ./src/samples { carton, lax_rules, plan_of }

test "a sound plan passes, with what each carton carries and rests on" {
  bridge = plan_of([carton("top", 100, 0, 200), carton("a", 0, 0, 0), carton("b", 400, 0, 0)])
  expect check(bridge, lax_rules()) == Report {
    verdict: :pass,
    faults: [],
    fix: none,
    pallet_load_g: 3000,
    cartons: [
      CartonLoad { carton: "a", load_g: 750, max_load_g: 1_000_000, rests_on: [] },
      CartonLoad { carton: "b", load_g: 250, max_load_g: 1_000_000, rests_on: [] },
      CartonLoad {
        carton: "top",
        load_g: 0,
        max_load_g: 1_000_000,
        rests_on: [Share { carton: "a", grams: 750 }, Share { carton: "b", grams: 250 }],
      },
    ],
  }
}

test "one fault is enough for a restack" {
  report = check(plan_of([carton("a", 0, 0, 0, max_load: 0), carton("b", 0, 0, 200)]), lax_rules())
  expect report.verdict == :restack and report.faults.size == 1
}

test "an impossible plan gets no verdict" {
  expect check(
    plan_of([carton("a", 0, 0, 0), carton("b", 1, 1, 1)]),
    lax_rules(),
  ) fails :same_space("a", "b")
}

test "any sizes and weights within the limits get a verdict" (
  pallet: Pallet,
  cartons: List<Carton>,
  rules: Rules,
  is_piled: Bool,
) {
  // Generated cartons mostly overlap or have unlisted goods, and would only be refused.
  var plan = Plan { pallet, cartons: [] }, top = 0
  lax = Rules { ..rules, goods: ["food"], keep_apart: [], never_above: [] }
  for at, given in cartons.first_items(4) {
    z_mm = if is_piled { Distance.of(top) else break } else { given.z_mm }
    plan.cartons.push(Carton { ..given, id: "c{at}", goods: "food", z_mm })
    if plan.problem(lax) is none { top += given.height_mm } else { _ = plan.cartons.pop() }
  }

  expect check(plan, lax).pallet_load_g == plan.cartons.sum(each => each.weight_g)
}

test "the largest cartons, at the ends of every range, are judged and fixed" {
  huge = carton(
    "low",
    0,
    0,
    0,
    width: 100_000,
    depth: 100_000,
    height: 100_000,
    weight: 1_000_000_000,
    max_load: 1_000_000_000,
  )
  far = each(-100_000, -99_999, 100_000)
  plan = plan_of(
    [huge, Carton { ..huge, id: "high", x_mm: far, y_mm: far, z_mm: 100_000 }],
    100_000,
    100_000,
  )
  fix = check(plan, lax_rules()).fix else panic("no fix")
  expect fix.move == Move { carton: "high", x_mm: 0, y_mm: 0, z_mm: 100_000 }
}

test "the largest cartons, at the ends of every range, are restacked" {
  set_time_limit(120s)
  huge = carton(
    "low",
    -100_000,
    100_000,
    0,
    100_000,
    100_000,
    100_000,
    weight: 1_000_000_000,
    max_load: 1_000_000_000,
  )
  plan = plan_of([huge, Carton { ..huge, id: "high", z_mm: 100_000 }], 100_000, 100_000)
  rules = Rules { ..lax_rules(), min_support_percent: 100, max_overhang_mm: 0 }
  restack = check(plan, rules, with_steps: true).restack else panic("no steps")
  expect restack.take_off == ["high", "low"] and restack.left_off == []
}
