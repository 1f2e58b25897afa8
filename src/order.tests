import random
import ./judging { judge }
import ./plan { Plan }
import ./samples { carton, loaded_tray, move_to, plan_of, snug_rules }

// Takes every carton off, and puts each back where it was.
fn order_for(plan: Plan) -> (List<Text>, List<Text>) {
  steps = Steps {
    take_off: plan.cartons.map(each => "{each.id}"),
    put_back: plan.cartons.map(each => move_to(each.id, each.x_mm, each.y_mm, each.z_mm)),
  }

  var job = Job(plan, snug_rules(0))
  ordered = in_safe_order(steps, edit job)
  (ordered.take_off, ordered.put_back.map(move => move.carton))
}

test "cartons go by their bottoms, then left to right, then front to back" {
  (off, back) = order_for(plan_of([
    carton("tall", 400, 0, 0, height: 900),
    carton("back", 0, 400, 0),
    carton("top", 0, 400, 200),
    carton("front", 0, 0, 0),
  ]))

  expect off == ["top", "front", "back", "tall"]
  expect back == ["front", "back", "tall", "top"]
}

test "a carton waits while its step would tip another" {
  expect order_for(loaded_tray())
    == (["peas", "beans", "tray", "soup"], ["soup", "tray", "beans", "peas"])
}

// A plank that's held up from 300 mm to 500, with tins of these weights at these places.
fn seesaw(tins: [(Str, Int, Int, Int)]) -> List<Carton> {
  [carton("post", 300, 0, 0, width: 200), carton("plank", 0, 0, 200, width: 800, height: 50)]
    + tins.map(((id, x, y, weight)) => carton(id, x, y, 250, width: 200, weight: weight))
}

test "a safe step waits too, if there'd be no safe way to finish after it" {
  // Without the middle one to steady the plank, neither of the others could come off.
  tins = [("left", 0, 0, 5000), ("middle", 300, 0, 20_000), ("right", 600, 0, 5000)]
  var cartons = seesaw(tins)
  cartons[3] = Carton { ..cartons[3], z_mm: 300 }
  cartons.push(carton("pad", 300, 0, 250, width: 200, height: 50, weight: 1))
  (off, back) = order_for(plan_of(cartons))
  expect off == ["left", "right", "middle", "pad", "plank", "post"]
  expect back == ["post", "plank", "pad", "middle", "left", "right"]
}

test "where there's no safe order, the cartons that balance each other are blamed" {
  // These have no part in it, so their many orders mustn't use up the search.
  others = List.filled_by(30, at => carton("other{at}", 40 * at, 600, 0, width: 40, depth: 100))
  plan = plan_of(seesaw([("left", 0, 0, 5000), ("right", 600, 0, 5000)]) + others)
  expect order_for(plan) fails Stuck { blamed: Set.of(["left", "right"]) }
}

test "stripping a pallet leaves just the cartons that hold each other in place" {
  locked = seesaw([("left", 0, 0, 5000), ("right", 600, 0, 5000)])
  others = [carton("label", 390, 0, 250, width: 20, weight: 1), carton("stray", 800, 400, 0)]
  var job = Job(plan_of(locked + others), snug_rules(0))
  given = job.judge(job.plan.cartons)
  expect stripped(given, edit job).stack.cartons == locked
}

// Tries every order of the tins, with no shortcuts, and returns the first that tips nothing.
fn first_order(tins: [Carton], bare: [Carton]) -> List<Text>? {
  if tins.is_empty() { return [] }
  for tin in tins {
    rest = tins.filter(other => other != tin)
    is_safe = judge(plan_of(bare + rest), snug_rules(0)).faults.is_empty()
      or not judge(plan_of(bare + tins), snug_rules(0)).faults.is_empty()
    if is_safe and first_order(rest, bare) is some(ids) { return ["{tin.id}"] + ids }
  }

  none
}

test "the order is the first safe one of all" (seed: u64) {
  var rng = random.new(seed)
  bare = seesaw([])
  tins = List.filled_by(6, at => {
    carton("tin{at}", 140 * at, 0, 250, width: 100, weight: 1 + rng.below(5000))
  })

  var job = Job(plan_of(bare + tins), snug_rules(0))
  steps = Steps { take_off: tins.reversed().map(tin => "{tin.id}"), put_back: [] }
  if first_order(tins, bare) is some(ids) {
    expect in_safe_order(steps, edit job).take_off == ids
  } else {
    expect in_safe_order(steps, edit job) fails Stuck { .. }
  }
}

test "an order is found among many cartons, though the first several are dead ends" {
  // The four in the middle come first in the usual order, but all are needed until the ends are
  // off.
  middle =
    List.filled_by(4, at => carton("middle{at}", 300 + 50 * at, 0, 300, width: 50, weight: 2350))
  pad = carton("pad", 300, 0, 250, width: 200, height: 50, weight: 1)
  others = List.filled_by(90, at => {
    carton("other{at}", 40 * (at % 30), 600, 130 * (at / 30), width: 40, depth: 100, height: 130)
  })

  plan = plan_of(seesaw([("left", 0, 0, 5000), ("right", 600, 0, 5000)]) + [pad] + middle + others)
  expect order_for(plan).0.filter(id => not id.starts_with("other")).first_items(3)
    == ["left", "right", "middle0"]
}
