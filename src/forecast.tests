import random
import ./judging { judge }
import ./model { random_case }
import ./moves { Move, without }
import ./plan { Plan, Rules }
import ./samples { carton, lax_rules, plan_of }
import ./spots { find_spots }

const side_mm = 60

// Each layer is cut into strips that lie across those below, so a carton may have 60 contacts.
fn crisscross(edit rng: random.Rng) -> Plan {
  var cartons = List<Carton>()
  for layer in 0..[2, 2, 3, 4][rng.below(4)] {
    strip = [1, 1, 12, 30, 30, 60][rng.below(6)]
    for at in 0..side_mm by strip {
      (x, y, width, depth) = if layer % 2 == 0 {
        (at, 0, strip, side_mm)
      } else {
        (0, at, side_mm, strip)
      }

      weight = 1 + rng.below(1000)
      cartons.push(
        carton("c{cartons.size}", x, y, layer * 200, width: width, depth: depth, weight: weight)
      )
    }
  }

  plan_of(cartons, side_mm, side_mm)
}

fn rated_to_the_gram(plan: Plan, rules: Rules) -> Plan {
  judgment = judge(plan, rules)
  cartons = List.filled_by(plan.cartons.size, at => {
    Carton { ..judgment.stack.cartons[at], max_load_g: judgment.loads.on_top[at] }
  })

  Plan { ..plan, cartons }
}

test "no place is ruled out where a carton would pass, even with no gram to spare" (seed: u64) {
  set_time_limit(120s)
  var rng = random.new(seed)
  rules = Rules { ..lax_rules(), max_overhang_mm: 0 }
  plan = rated_to_the_gram(crisscross(edit rng), rules)
  expect judge(plan, rules).faults == []

  for c in plan.cartons[..2] + [plan.cartons[rng.below(plan.cartons.size)]] {
    rest = judge(without(plan, c.id), rules)
    back = Move { carton: c.id, x_mm: c.x_mm, y_mm: c.y_mm, z_mm: c.z_mm }
    spot = find_spots(c, rest.stack, rules, false).first_where(each => each.move == back)
      else panic("its own place is free")

    // Rounding can put a gram more on one carton when another comes off the top. Adding weight is
    // never offered as the cure for that.
    is_only_rounding = spot.roofs.is_empty() and rest.faults.any(fault => fault is :crushed(_))
    expect Forecast(c, rest).could_work(spot) == not is_only_rounding
  }
}

// Two tiers of strips, each under a sheet, and a third that's been started. Those under a sheet
// have a few grams to spare at most.
fn tiers(edit rng: random.Rng, rules: Rules) -> Plan {
  var cartons = List<Carton>()
  for tier in 0..3 {
    strip = [2, 3, 10][rng.below(3)]
    for x in 0..(if tier < 2 { side_mm } else { side_mm / 2 }) by strip {
      cartons.push(
        carton("c{cartons.size}", x, 0, tier * 400, strip, side_mm, weight: 1 + rng.below(100))
      )
    }

    if tier < 2 {
      cartons.push(carton("sheet{tier}", 0, 0, tier * 400 + 200, side_mm, side_mm))
    }
  }

  var plan = rated_to_the_gram(plan_of(cartons, side_mm, side_mm), rules)
  spare_g = rng.below(6)
  for edit c in plan.cartons {
    c.max_load_g += if c.width_mm < side_mm and c.z_mm < 800 { spare_g } else { 1000 }
  }

  plan
}

test "a place above a sheet is ruled out exactly where a carton would be crushed" (seed: u64) {
  var rng = random.new(seed)
  rules = Rules { ..lax_rules(), max_overhang_mm: 0 }
  plan = tiers(edit rng, rules)
  rest = judge(plan, rules)
  light = carton("light", 0, 0, 0, 20, 20, weight: 1 + rng.below(40))
  forecast = Forecast(light, rest)
  for spot in find_spots(light, rest.stack, rules, false) {
    faults = judge(Plan { ..plan, cartons: plan.cartons + [spot.move.place(light)] }, rules).faults
    expect forecast.could_work(spot) == not faults.any(fault => fault is :crushed(_))
  }
}

// Tries each carton in every place under another, on a pallet where nothing can be crushed. Where
// a prop is needed, returns whether each place gives enough support.
fn compare_props_with_judge(seed: u64) -> List<Bool> {
  (given, rules) = random_case(seed)
  plan = Plan { ..given, cartons: given.cartons.map(c => Carton { ..c, max_load_g: 1_000_000 }) }
  var cures = List<Bool>()
  for c in plan.cartons {
    rest = judge(without(plan, c.id), rules)
    forecast = Forecast(c, rest, may_weigh_down: true)
    for spot in find_spots(c, rest.stack, rules, true) {
      faults = judge(spot.move.applied_to(plan), rules).faults
      are_all_held = not faults.any(fault => fault is :unsupported(_))
      expect forecast.could_work(spot) == are_all_held
      if forecast.needs_prop() { cures.push(are_all_held) }
    }
  }

  cures
}

// Ruling out too many would lose a move, and too few would have the whole plan judged for each.
test "a prop is ruled out exactly where a carton would still be short of support" (seed: u64) {
  _ = compare_props_with_judge(seed)
}

test "the pallets include many props that give enough support, and many that don't" {
  cures = List.filled_by(500, seed => compare_props_with_judge(u64(seed))).flat_map(each => each)
  expect cures.count(is_cure => is_cure) >= 100 and cures.count(is_cure => not is_cure) >= 100
}
