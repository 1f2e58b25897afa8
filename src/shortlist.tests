import ./judging { judge }
import ./samples { carton, plan_of, snug_rules }

fn places(take shortlist: Shortlist) -> List<(Int, Int)> {
  (take shortlist).map(spot => (spot.move.x_mm, spot.move.z_mm))
}

test "the nearest places come first, and none that would crush a carton" {
  rest = judge(plan_of([carton("cereal", 0, 0, 0, max_load: 0)], 820, 400), snug_rules())
  cans = carton("cans", 0, 0, 200)
  expect places(Shortlist.anywhere(cans, rest, snug_rules())) == [(400, 0), (410, 0), (420, 0)]

  second = Shortlist.anywhere(cans, rest, snug_rules()).get(1)
  expect places(Shortlist.anywhere(cans, rest, snug_rules(), better_than: second)) == [(400, 0)]
}

test "a place under another carton isn't on top" {
  rules = snug_rules(60)
  cartons = [carton("post", 0, 0, 0), carton("shelf", 0, 0, 200, width: 600, max_load: 0)]
  rest = judge(plan_of(cartons, 600, 400), rules)
  tin = carton("tin", 0, 0, 900, width: 200)
  var work = Work()
  expect places(Shortlist.anywhere(tin, rest, rules)) == [(400, 0)]
  expect places(Shortlist.on_top(tin, rest, rules, edit work)) == []
}
