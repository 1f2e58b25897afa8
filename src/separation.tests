import ./samples { carton, lax_rules }

fn apart(min_gap_mm: Int, from: Str = "food") -> Rules {
  Rules { ..lax_rules(), keep_apart: [KeepApart { goods: "cleaning", from, min_gap_mm }] }
}

fn bleach(x: Int, y: Int, z: Int) -> Carton { carton("bleach", x, y, z, goods: "cleaning") }

test "the gap is a straight line, in any direction" {
  food = [carton("cereal", 0, 0, 0)]
  (x, y, z) = each((450, 0, 0), (0, -450, 0), (0, 0, 250), (430, 440, 0), (-430, 0, 240))
  expect separation_faults(bleach(x, y, z), food, apart(50)) == []
  expect separation_faults(bleach(x, y, z), food, apart(51)) == [
    :too_close(TooClose {
      carton: "bleach",
      goods: "cleaning",
      others: ["cereal"],
      other_goods: "food",
      min_gap_mm: 51,
    }),
  ]
}

test "resting across the contact gap is touching" {
  rules = Rules { ..apart(1), contact_gap_mm: 5 }
  expect separation_faults(bleach(0, 0, 205), [carton("cereal", 0, 0, 0)], rules).size == 1
  expect separation_faults(bleach(0, 0, 206), [carton("cereal", 0, 0, 0)], rules) == []
}

test "the contact gap doesn't shorten the way to a carton that's off to the side" {
  food = [carton("cereal", 0, 0, 0)]
  (x, min_gap_mm) = each((449, 50), (400, 10))
  rules = Rules { ..apart(min_gap_mm), contact_gap_mm: 10 }
  expect separation_faults(bleach(x, 0, 210), food, rules) == []
  expect separation_faults(bleach(x, 0, 209), food, rules).size == 1
}

test "other goods may touch, and a carton isn't its own neighbor" {
  cartons = [bleach(0, 0, 0), carton("towels", 400, 0, 0, goods: "paper")]
  expect separation_faults(cartons[0], cartons, apart(100, each("food", "cleaning"))) == []
}

test "goods that may leak aren't above food, however many layers up" {
  rules = Rules { ..lax_rules(), never_above: [NeverAbove { goods: "cleaning", over: "food" }] }
  cartons = [carton("cereal", 0, 0, 200), carton("towels", 0, 0, 400, goods: "paper")]
  expect separation_faults(bleach(399, 0, 600), cartons, rules) == [
    :above(Above { carton: "bleach", goods: "cleaning", others: ["cereal"], other_goods: "food" }),
  ]
  expect separation_faults(bleach(400, 0, 600), cartons, rules) == []
  expect separation_faults(bleach(0, 0, 0), cartons, rules) == []
}
