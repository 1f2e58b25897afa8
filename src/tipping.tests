import ./samples { carton, plan_of }

fn tipping_ids(cartons: [Carton]) -> List<Text> {
  stack = Stack(plan_of(cartons), 0)
  var ids = List<Text>()
  for at, tips in find_tipping(stack).tips {
    if tips { ids.push(stack.cartons[at].id) }
  }

  ids
}

test "a carton tips once its center reaches the edge of what it's on" {
  (x, y) = each((1, 0), (-1, 0), (0, 1), (0, -1))
  base = carton("base", 400, 200, 0)
  expect tipping_ids([base, carton("a", 400 + 199 * x, 200 + 199 * y, 200)]) == []
  expect tipping_ids([base, carton("a", 400 + 200 * x, 200 + 200 * y, 200)]) == ["a"]
}

test "a carton tips off the pallet's edge" {
  expect tipping_ids([carton("a", -199, 0, 0)]) == []
  expect tipping_ids([carton("a", -200, 0, 0)]) == ["a"]
}

test "a bridge stands with nothing under its center" {
  expect tipping_ids([carton("a", 0, 0, 0), carton("b", 600, 0, 0), carton("c", 300, 0, 200)]) == []
}

test "the outline of the contacts counts, and not the rectangle around them" {
  left = carton("left", 0, 200, 0, width: 50, depth: 200)
  back = carton("back", 50, 350, 0, width: 200, depth: 50)
  front = carton("front", 350, 0, 0, width: 50, depth: 50)
  top = carton("top", 0, 0, 200)
  expect tipping_ids([left, back, top]) == ["top"]
  expect tipping_ids([left, back, front, top]) == []
}

test "a heavy carton on the free end tips the one under it" {
  shelf = [carton("base", 0, 0, 0), carton("shelf", 100, 0, 200)]
  expect tipping_ids(shelf + [carton("cans", 400, 0, 400, width: 100, weight: 1999)]) == []
  expect tipping_ids(shelf + [carton("cans", 400, 0, 400, width: 100, weight: 2000)]) == ["shelf"]
}

test "a leaning column tips, though each carton is mostly on the one below" {
  stairs = List.filled_by(5, step => carton("s{step}", step * 80, 0, step * 200))
  expect tipping_ids(stairs[..4]) == []
  expect tipping_ids(stairs) == ["s1"]
}

test "a lopsided load on a bridge doesn't tip posts that stand on the deck" {
  expect tipping_ids([
    carton("left", 0, 0, 0, width: 50, weight: 1),
    carton("right", 950, 0, 0, width: 50, weight: 1),
    carton("bridge", 0, 0, 200, width: 1000),
    carton("cans", 0, 0, 400, width: 100, weight: 1_000_000_000),
  ]) == []
}

test "a column tips with its center exactly on the edge, though its parts' centers aren't whole" {
  column = [
    carton("post", 20, 10, 0, width: 10, depth: 10),
    carton("beam", 20, 0, 200, width: 10, depth: 30, weight: 81),
    carton("a", 10, 10, 400, width: 30, depth: 20, weight: 417),
    carton("b", 0, 20, 600, width: 30, depth: 10, weight: 29),
  ]

  expect tipping_ids(column + [carton("c", 10, 10, 800, width: 20, depth: 30, weight: 51)]) == []
  expect tipping_ids(column + [carton("c", 10, 10, 800, width: 20, depth: 30, weight: 52)])
    == ["beam"]
}

// The base ends at 480 mm. With 10 kg of cans, the center of all that it carries is there too.
test "a lopsided load on a bridge tips the shelf that carries both of its posts" {
  shelf = [
    carton("base", 0, 0, 0, width: 480),
    carton("shelf", 0, 0, 200, width: 600),
    carton("left", 0, 0, 400, width: 300, weight: 500),
    carton("right", 300, 0, 400, width: 300, weight: 500),
    carton("lid", 0, 0, 600, width: 600, weight: 500),
  ]

  expect tipping_ids(shelf + [carton("cans", 450, 0, 800, width: 150, weight: 9999)]) == []
  expect tipping_ids(
    shelf + [carton("cans", 450, 0, 800, width: 150, weight: each(10_000, 20_000))]
  ) == ["shelf"]
}
