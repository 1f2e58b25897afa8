// Draws random pallets of the kinds that `random_case` seldom or never gives.
import random
import ./judging { judge }
import ./model { random_case }
import ./plan { Carton, Pallet, Plan, Rules }
import ./samples { carton, plan_of, snug_rules }

// A `random_case` with cells of 37 mm, so that few places are on a whole centimeter.
pub fn uneven_case(seed: u64) -> (Plan, Rules) {
  (plan, rules) = random_case(seed)
  cartons = plan.cartons.map(c => Carton {
    ..c,
    x_mm: stretched(c.x_mm),
    y_mm: stretched(c.y_mm),
    width_mm: stretched(c.width_mm),
    depth_mm: stretched(c.depth_mm),
  })

  pallet = Pallet {
    width_mm: stretched(plan.pallet.width_mm),
    depth_mm: stretched(plan.pallet.depth_mm),
  }

  (
    Plan { pallet, cartons },
    Rules { ..rules, max_off_center_mm: stretched(rules.max_off_center_mm) },
  )
}

fn stretched(mm: Int) -> Int { mm * 37 / 10 }

// A tray that tips when it's bare, with tins of uneven widths on it, the heaviest at its free
// end.
pub fn tipping_tray(seed: u64) -> (Plan, Rules) {
  var rng = random.new(seed)
  post_mm = 320 + rng.below(25)
  var cartons: List<Carton> = [
    carton("oil", post_mm, 0, 0, 600 - post_mm, 200, weight: 10_000),
    carton("tray", 0, 0, 200, 600, 200, 100, weight: 20_000),
  ]

  count = 2 + rng.below(2)
  for at in 0..count {
    width = 600 / count - rng.below(4)
    weight = if at == 0 { 10_000 + rng.below(5000) } else { 500 + rng.below(2000) }
    cartons.push(carton("tin{at}", 600 / count * at, 0, 300, width, 200, 300, weight: weight))
  }

  (
    plan_of(cartons, 600, 200),
    Rules { ..snug_rules(40), max_off_center_mm: 150, max_height_mm: 600 },
  )
}

// Rates each carton at its load or a little more, except for one, which is crushed and is returned.
pub fn weakened(edit plan: Plan, rules: Rules, edit rng: random.Rng) -> Carton? {
  judgment = judge(plan, rules)
  loads = judgment.loads.on_top
  plan.cartons = judgment.stack.cartons
  for at, load in loads {
    plan.cartons[at].max_load_g = load + [0, 50, 500, 5000][rng.below(4)]
  }

  weak = try rng.weighted(loads.map(load => F64(load)))
  plan.cartons[weak].max_load_g = rng.below(loads[weak])
  plan.cartons[weak]
}

// Three tiers of ten cartons, each under a sheet. Those at the right are turned.
pub fn sheeted_tiers(edit rng: random.Rng) -> Plan {
  var cartons = List<Carton>()
  for z in 0..90 by 30 {
    for at in 0..10 {
      (x, y, width, depth) = if at < 8 {
        (at / 4 * 20, at % 4 * 10, 20, 10)
      } else {
        (40, at % 2 * 20, 10, 20)
      }

      cartons.push(carton("c{cartons.size}", x, y, z, width, depth, 20, weight: 100))
    }

    cartons.push(carton("sheet{z}", 0, 0, z + 20, 50, 40, 10, weight: 1 + rng.below(200)))
  }

  plan_of(cartons, 50, 40)
}
