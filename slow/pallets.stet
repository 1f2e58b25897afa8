// Builds full mixed pallets as a careless picker might: every carton is supported, and under the
// height limit, but little thought is given to what's on top of what.
import random { Rng }
import ../src/plan { Carton, KeepApart, NeverAbove, Pallet, Plan, Rules }
import ../src/spots { find_heights, find_open_spots }
import ../src/stack { Stack }
import ../src/tipping { tips_unloaded }
import ../src/work { Work }

table Product | goods: Str | width_mm: Int | depth_mm: Int | height_mm: Int | weight_g: Int
    | max_load_g: Int {
  water    | "food"     | 400 | 300 | 300 | 13_000 | 90_000
  beans    | "food"     | 400 | 300 | 150 | 12_000 | 120_000
  tomatoes | "food"     | 300 | 200 | 150 | 6000   | 80_000
  rice     | "food"     | 300 | 300 | 200 | 8000   | 60_000
  pasta    | "food"     | 400 | 300 | 200 | 6000   | 45_000
  jam      | "food"     | 300 | 200 | 100 | 4500   | 50_000
  cereal   | "food"     | 400 | 300 | 300 | 2500   | 12_000
  chips    | "food"     | 400 | 200 | 250 | 1200   | 6000
  towels   | "paper"    | 400 | 400 | 300 | 2000   | 15_000
  napkins  | "paper"    | 300 | 200 | 200 | 1500   | 25_000
  soap     | "cleaning" | 300 | 200 | 200 | 6000   | 60_000
}

// Cartons of the `same` size leave no spare room. With `odd` ones, no two products are quite the
// same size, so few surfaces line up.
pub type Sizes = same | modular | odd

// Returns a plan with this many cartons. Its height limit is the next 100 mm above its top.
pub fn full_pallet(
  count: Size,
  sizes: Sizes,
  min_support_percent: Int,
  seed: Int,
) -> (Plan, Rules) {
  var rng = random.new(seed)
  rules = Rules {
    goods: ["food", "cleaning", "paper"],
    min_support_percent,
    max_overhang_mm: 10,
    max_off_center_mm: 100,
    contact_gap_mm: if sizes is :odd { 5 } else { 0 },
    keep_apart: [KeepApart { goods: "cleaning", from: "food", min_gap_mm: 50 }],
    never_above: [NeverAbove { goods: "cleaning", over: "food" }],
  }

  // These keep most pallets between one and two meters tall.
  pallet = Pallet { width_mm: 1200, depth_mm: if count < 40 { 600 } else { 1000 } }
  is_small = count > 60 and sizes is not :same
  samples = Product.all
    .map(product => sample(product, sizes, edit rng))
    .map(each => if is_small { shrunk(each) } else { each })
  var plan = Plan { pallet, cartons: [] }
  while plan.cartons.size < count {
    // Two are drawn, and the stronger is likelier while the pallet is low.
    pair = rng.sample(samples, 2).sorted_by(each => each.max_load_g)
    next = pair[Int(rng.below(count) >= plan.cartons.size)]
    if lowest_place(Carton { ..next, id: "{next.id}{plan.cartons.size}" }, plan, rules)
        is some(placed) {
      plan.cartons.push(placed)
    }
  }

  top_mm = plan.cartons.map(each => each.z_mm + each.height_mm).max() else panic("no cartons")
  (plan, Rules { ..rules, max_height_mm: top_mm.round_up(100) })
}

fn sample(product: Product, sizes: Sizes, edit rng: Rng) -> Carton {
  (width_mm, depth_mm, height_mm) = match sizes {
    :same => (300, 200, 300)
    :modular => (product.width_mm, product.depth_mm, product.height_mm)
    :odd => (
      product.width_mm - rng.below(41),
      product.depth_mm - rng.below(41),
      product.height_mm - rng.below(41),
    )
  }

  Carton {
    // allow(slow-guard): the names are short.
    id: product.name,
    // allow(slow-guard): the names are short.
    goods: product.goods,
    x_mm: 0,
    y_mm: 0,
    z_mm: 0,
    width_mm,
    depth_mm,
    height_mm,
    weight_g: product.weight_g,
    max_load_g: product.max_load_g,
  }
}

fn shrunk(carton: Carton) -> Carton {
  Carton {
    ..carton,
    width_mm: carton.width_mm * 3 / 4,
    depth_mm: carton.depth_mm * 3 / 4,
    weight_g: carton.weight_g / 2,
    max_load_g: carton.max_load_g / 2,
  }
}

fn lowest_place(carton: Carton, plan: Plan, rules: Rules) -> Carton? {
  stack = Stack(plan, rules.contact_gap_mm)
  var work = Work()
  inside = Rules { ..rules, max_overhang_mm: 0, max_off_center_mm: 1000 }
  for z_mm in find_heights(carton, stack, rules).sorted() {
    places = find_open_spots(carton, stack, inside, z_mm, 100, edit work)
      .sorted_by(spot => (-spot.held_mm2, spot.move.y_mm, spot.move.x_mm))
      .map(spot => spot.move.place(carton))
    if places.first_where(placed => not tips_unloaded(placed, stack)) is some(placed) {
      return placed
    }
  }

  none
}
