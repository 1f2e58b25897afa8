import ./samples { carton, lax_rules, plan_of }

test "cartons may touch, but not share a millimeter" {
  a = carton("a", 0, 0, 0)
  (x, y, z) = each((400, 0, 0), (0, 400, 0), (0, 0, 200))
  expect plan_of([a, carton("b", x, y, z)]).problem(lax_rules()) is none
  expect plan_of([a, carton("b", 399, 399, 199)]).problem(lax_rules()) == :same_space("a", "b")
}

test "an id names one carton" {
  twins = plan_of([carton("a", 0, 0, 0), carton("a", 400, 0, 0)])
  expect twins.problem(lax_rules()) == :repeated_id("a")
}

test "misspelled goods are refused, in a carton or in a rule" {
  soap = plan_of([carton("a", 0, 0, 0, goods: "Cleaning")])
  expect soap.problem(lax_rules()) == :unknown_goods("a", "Cleaning")

  (first, second) = each(("fod", "paper"), ("paper", "fod"))
  apart = Rules {
    ..lax_rules(),
    keep_apart: [KeepApart { goods: first, from: second, min_gap_mm: 1 }],
  }

  above = Rules { ..lax_rules(), never_above: [NeverAbove { goods: first, over: second }] }
  expect plan_of([]).problem(apart) == :unknown_goods_in_rule("fod")
  expect plan_of([]).problem(above) == :unknown_goods_in_rule("fod")
}

test "a carton is taller than the contact gap" {
  rules = Rules { ..lax_rules(), contact_gap_mm: 5 }
  expect plan_of([carton("a", 0, 0, 0, height: 5)]).problem(rules) == :too_thin("a")
  expect plan_of([carton("a", 0, 0, 0, height: 6)]).problem(rules) is none
}

test "a name is one printable line" {
  expect is_name("Müsli 12")
  expect not is_name(each("", " ", "a\nPASS", "a\u{1b}[2J"))
}

test "a name has something to see" {
  expect not is_name(each("\u{ad}", "\u{3164}", "\u{fe0f}", " \u{ad} "))
  expect is_name("Früh\u{ad}stück")
}
