import ./samples { carton, lax_rules, plan_of }

test "a sound plan passes, with what each carton carries and rests on" {
  bridge = plan_of([carton("top", 100, 0, 200), carton("a", 0, 0, 0), carton("b", 400, 0, 0)])
  expect check(bridge, lax_rules()) == Report {
    verdict: :pass,
    faults: [],
    fix: none,
    pallet_load_g: 3000,
    cartons: [
      CartonLoad { carton: "a", load_g: 750, max_load_g: 1_000_000, rests_on: [] },
      CartonLoad { carton: "b", load_g: 250, max_load_g: 1_000_000, rests_on: [] },
      CartonLoad {
        carton: "top",
        load_g: 0,
        max_load_g: 1_000_000,
        rests_on: [Share { carton: "a", grams: 750 }, Share { carton: "b", grams: 250 }],
      },
    ],
  }
}

test "one fault is enough for a restack" {
  report = check(plan_of([carton("a", 0, 0, 0, max_load: 0), carton("b", 0, 0, 200)]), lax_rules())
  expect report.verdict == :restack and report.faults.size == 1
}

test "an impossible plan gets no verdict" {
  expect check(
    plan_of([carton("a", 0, 0, 0), carton("b", 1, 1, 1)]),
    lax_rules(),
  ) fails :same_space("a", "b")
}
