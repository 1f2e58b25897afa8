import ./plan { Carton }
import ./samples { carton, plan_of }

fn loads_of(cartons: [Carton]) -> Loads { pass_down(Stack(plan_of(cartons), 0)) }

test "a column's bottom carton carries all the others" {
  loads = loads_of([
    carton("a", 0, 0, 0, weight: 1),
    carton("b", 0, 0, 200, weight: 20),
    carton("c", 0, 0, 400, weight: 300),
  ])

  expect loads.on_top == [320, 300, 0] and loads.on_pallet == 321
}

test "a bridge passes its own weight and its load down by contact area" {
  loads = loads_of([
    carton("a", 0, 0, 0),
    carton("b", 400, 0, 0),
    carton("bridge", 100, 0, 200, weight: 1000),
    carton("top", 100, 0, 400, weight: 3000),
  ])

  expect loads.on_top == [3000, 1000, 3000, 0] and loads.on_pallet == 6000
}

test "no gram is lost when the shares aren't whole" {
  loads = loads_of([
    carton("a", 0, 0, 0),
    carton("b", 400, 0, 0),
    carton("c", 800, 0, 0),
    carton("sheet", 0, 0, 200, width: 1200, weight: 101),
  ])

  expect loads.on_top == [33, 34, 34, 0] and loads.on_pallet == 3101
}

test "weight in mid-air or beside the pallet is counted" {
  loads = loads_of([carton("a", 0, 0, 0), carton("off", 2000, 0, 0), carton("air", 0, 0, 900)])
  expect loads.on_top == [1000, 0, 0] and loads.on_pallet == 3000
}

test "the largest cartons don't overflow" {
  loads = loads_of(List.filled_by(3, at => {
    carton("c{at}", 0, 0, at * 200, width: 100_000, depth: 100_000, weight: 1_000_000_000)
  }))

  expect loads.on_top == [2_000_000_000, 1_000_000_000, 0]
}
