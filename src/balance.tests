import ./samples { carton, plan_of }

fn faults_of(cartons: [Carton], limit: Int) -> List<Fault> {
  balance_faults(cartons, plan_of([]).pallet, limit)
}

test "the load may be off center by the limit, toward any side" {
  (x, y, side) =
    each((-1, 0, Side.left), (1, 0, Side.right), (0, -1, Side.front), (0, 1, Side.back))
  expect faults_of([carton("a", 400 + 50 * x, 200 + 50 * y, 0)], 50) == []
  expect faults_of([carton("a", 400 + 51 * x, 200 + 51 * y, 0)], 50)
    == [:off_center(OffCenter { carton: "a", side, off_center_mm: 51, max_off_center_mm: 50 })]
}

test "weights offset each other, and the carton that pulls hardest is named" {
  light = [carton("far", 0, 200, 0, width: 100, weight: 10), carton("right", 800, 200, 0)]
  expect faults_of(light + [carton("cans", 100, 200, 0, weight: 1315)], 0) == []
  expect faults_of(light + [carton("cans", 100, 200, 0, weight: 9000)], 100) == [
    :off_center(OffCenter {
      carton: "cans",
      side: :left,
      off_center_mm: 231,
      max_off_center_mm: 100,
    }),
  ]
}

test "half a millimeter counts" {
  expect faults_of([carton("a", 400, 200, 0, width: 401)], 0) == [
    :off_center(OffCenter { carton: "a", side: :right, off_center_mm: 1, max_off_center_mm: 0 }),
  ]
}

test "an empty pallet is balanced" { expect faults_of([], 0) == [] }
