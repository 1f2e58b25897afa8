import ./samples { carton, lax_rules, plan_of }

fn faults_of(cartons: [Carton], rules: Rules) -> List<Fault> {
  judge(plan_of(cartons), rules).faults
}

test "an empty pallet has no faults" { expect faults_of([], lax_rules()) == [] }

fn column(max_load: Int) -> List<Carton> {
  [
    carton("cereal", 0, 0, 0, max_load: max_load),
    carton("towels", 0, 0, 200, weight: 500),
    carton("cans", 0, 0, 400, weight: 9000),
  ]
}

test "a carton is crushed by one gram too many, from any layer above" {
  expect faults_of(column(9500), lax_rules()) == []
  expect faults_of(column(9499), lax_rules())
    == [:crushed(Crushed { carton: "cereal", load_g: 9500, max_load_g: 9499, under: ["towels"] })]
}

test "support is the share of the base that's held up" {
  rules = Rules { ..lax_rules(), min_support_percent: 75 }
  expect faults_of([carton("a", 0, 0, 0), carton("b", 100, 0, 200)], rules) == []
  expect faults_of([carton("a", 0, 0, 0), carton("b", 101, 0, 200)], rules) == [
    :unsupported(Unsupported {
      carton: "b",
      held_mm2: 119_600,
      base_mm2: 160_000,
      min_support_percent: 75,
    }),
  ]
}

test "a carton with nothing under it is unsupported whatever the rules" {
  (x, z) = each((0, 1), (1200, 0))
  expect faults_of([carton("a", x, 0, z)], lax_rules()) == [
    :unsupported(Unsupported {
      carton: "a",
      held_mm2: 0,
      base_mm2: 160_000,
      min_support_percent: 0,
    }),
  ]
}

test "a carton that tips is at fault" {
  expect faults_of([carton("a", 0, 0, 0), carton("b", 200, 0, 200)], lax_rules())
    == [:tipping(Tipping { carton: "b" })]
}

test "overhang is limited on all four sides" {
  rules = Rules { ..lax_rules(), max_overhang_mm: 10 }
  expect faults_of([carton("a", -10, -10, 0), carton("b", 810, 410, 0)], rules) == []

  (x, y, side) =
    each((-11, 0, Side.left), (811, -5, Side.right), (0, -11, Side.front), (0, 411, Side.back))
  expect faults_of([carton("a", x, y, 0)], rules)
    == [:overhang(Overhang { carton: "a", side, overhang_mm: 11, max_overhang_mm: 10 })]
}

test "an upper layer can overhang too" {
  rules = Rules { ..lax_rules(), max_overhang_mm: 0 }
  expect faults_of([carton("a", 0, 0, 0), carton("b", -1, 0, 200)], rules)
    == [:overhang(Overhang { carton: "b", side: :left, overhang_mm: 1, max_overhang_mm: 0 })]
}

test "height is limited if the rules say so" {
  expect faults_of(column(9500), Rules { ..lax_rules(), max_height_mm: 600 }) == []
  expect faults_of(column(9500), Rules { ..lax_rules(), max_height_mm: 599 })
    == [:too_tall(TooTall { carton: "cans", top_mm: 600, max_height_mm: 599 })]
}
