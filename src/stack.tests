import ./samples { carton, plan_of }

// Returns the id and the contact area of each carton that takes the weight of the highest one.
fn under_top(stack: Stack) -> List<(Text, Int)> {
  stack.footings[stack.cartons.size - 1].contacts.map(contact => {
    (stack.cartons[contact.below].id, contact.patch.area())
  })
}

test "a carton rests on each one that it touches from above" {
  stack =
    Stack(plan_of([carton("top", 100, 0, 200), carton("b", 400, 0, 0), carton("a", 0, 0, 0)]), 0)

  expect under_top(stack) == [("a", 120_000), ("b", 40_000)]
  expect stack.resting_on(0) == [2] and stack.resting_on(2) == []
}

test "a shared edge carries nothing, and nor does a carton further down" {
  cartons = [
    carton("low", 0, 0, 0),
    carton("beside", 400, 0, 0, height: 400),
    carton("middle", 0, 0, 200),
    carton("top", 0, 0, 400),
  ]

  expect under_top(Stack(plan_of(cartons), 0)) == [("middle", 160_000)]
}

test "a slightly shorter carton counts only within the contact gap" {
  uneven =
    plan_of([carton("a", 0, 0, 0), carton("b", 400, 0, 0, height: 197), carton("top", 100, 0, 200)])
  expect under_top(Stack(uneven, 2)) == [("a", 120_000)]
  expect under_top(Stack(uneven, 3)) == [("a", 120_000), ("b", 40_000)]
}

test "a carton in mid-air has no support, and weighs on what it would land on" {
  stack = Stack(plan_of([carton("a", 0, 0, 0), carton("top", 0, 0, 204)]), 3)
  expect stack.footings[1].is_floating and stack.patches(1) == []
  expect under_top(stack) == [("a", 160_000)]
}

test "the deck holds up only what's over it" {
  stack = Stack(plan_of([carton("over", -100, 0, 0), carton("off", 1200, 0, 0)]), 0)
  expect stack.patches(0).map(patch => patch.area()) == [120_000]
  expect stack.patches(1) == []
}
