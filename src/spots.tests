import ./plan { Plan }
import ./samples { carton, plan_of, snug_rules }

fn places(
  moved: Carton,
  rest: Plan,
  rules: Rules,
  must_bear: Bool = false,
) -> List<(Int, Int, Int)> {
  find_spots(moved, Stack(rest, 0), rules, must_bear)
    .map(spot => (spot.move.x_mm, spot.move.y_mm, spot.move.z_mm))
}

test "places are on the grid, and flush with the pallet's edges" {
  expect places(carton("a", 900, 0, 0), plan_of([], 425, 400), snug_rules(100))
    == [(0, 0, 0), (10, 0, 0), (12, 0, 0), (20, 0, 0), (25, 0, 0)]
}

test "a slot that's off the grid is found, and so is the top of a carton" {
  rest = plan_of([carton("a", 0, 0, 0, width: 333), carton("b", 733, 0, 0)], 1133, 400)
  expect places(carton("c", 0, 0, 900), rest, snug_rules(100)) == [(333, 0, 0), (733, 0, 200)]
  expect places(carton("c", 0, 0, 900), rest, Rules { ..snug_rules(100), max_height_mm: 399 })
    == [(333, 0, 0)]
}

test "a carton is turned if that's how it fits" {
  spots = find_spots(
    carton("a", 0, 0, 0, depth: 200),
    Stack(plan_of([], 200, 400), 0),
    snug_rules(100),
    false,
  )
  expect spots == [
    Spot {
      move: Move { carton: "a", x_mm: 0, y_mm: 0, z_mm: 0, is_turned: true },
      held_mm2: 80_000,
      floors: [],
      roofs: [],
    },
  ]
}

test "only places that keep the pallet in balance are listed" {
  expect places(carton("a", 0, 0, 0), plan_of([]), Rules {
    ..snug_rules(100),
    max_off_center_mm: 0,
  }) == [(400, 200, 0)]
}

test "a prop has to be under a carton" {
  rest = plan_of([carton("air", 790, 0, 200, width: 10)], 800, 400)
  expect places(carton("a", 0, 0, 0), rest, snug_rules(100), must_bear: true) == [(400, 0, 0)]
}

test "an open place has nothing above it, however high" {
  rest = Stack(plan_of([carton("air", 0, 0, 900, width: 25)], 600, 400), 0)
  var work = Work()
  lefts = find_open_spots(carton("a", 0, 0, 0), rest, snug_rules(100), 0, 70, edit work)
    .map(spot => spot.move.x_mm)
  expect lefts == [70, 100, 140, 200]
}

test "a height is skipped if it's too high, or too little of it is bare" {
  rest = plan_of([
    carton("a", 0, 0, 0),
    carton("b", 0, 0, 200, width: 100),
    carton("c", 400, 0, 0, height: 300),
  ])
  expect find_heights(carton("d", 0, 0, 0), Stack(rest, 0), snug_rules(100)) == [0, 300]
  expect find_heights(carton("d", 0, 0, 0, width: 300), Stack(rest, 0), snug_rules(100))
    == [0, 200, 300]
  expect find_heights(carton("d", 0, 0, 0), Stack(rest, 0), Rules {
    ..snug_rules(100),
    max_height_mm: 499,
  }) == [0]
}
