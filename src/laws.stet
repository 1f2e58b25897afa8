// The terms that the claims are stated in. They're written from the spec, on a plan's own numbers,
// and share nothing with the code that they judge, except for how a name reads.
import ./faults { Side }
import ./geometry { Rect, Span }
import ./names { reading }
import ./plan { Carton, KeepApart, NeverAbove, Pallet, Plan, Rules }

pub spec fn shared_mm(from: Int, size: Int, other_from: Int, other_size: Int) -> Int {
  max(0, min(from + size, other_from + other_size) - max(from, other_from))
}

// The area that two cartons have in common, seen from above.
pub spec fn shared_mm2(a: Carton, b: Carton) -> Int {
  claim result >= 0

  shared_mm(a.x_mm, a.width_mm, b.x_mm, b.width_mm)
    * shared_mm(a.y_mm, a.depth_mm, b.y_mm, b.depth_mm)
}

// Where that area is.
pub spec fn overlap(a: Carton, b: Carton) -> Rect {
  Rect {
    x: Span { from: max(a.x_mm, b.x_mm), to: min(a.x_mm + a.width_mm, b.x_mm + b.width_mm) },
    y: Span { from: max(a.y_mm, b.y_mm), to: min(a.y_mm + a.depth_mm, b.y_mm + b.depth_mm) },
  }
}

pub spec fn over_deck(a: Carton, pallet: Pallet) -> Rect {
  Rect {
    x: Span { from: max(a.x_mm, 0), to: min(a.x_mm + a.width_mm, pallet.width_mm) },
    y: Span { from: max(a.y_mm, 0), to: min(a.y_mm + a.depth_mm, pallet.depth_mm) },
  }
}

pub spec fn top_mm(carton: Carton) -> Int { carton.z_mm + carton.height_mm }

// The area over which one carton rests on another.
pub spec fn resting_mm2(upper: Carton, lower: Carton, gap_mm: Int) -> Int {
  claim result >= 0

  if 0 <= upper.z_mm - top_mm(lower) <= gap_mm { shared_mm2(upper, lower) } else { 0 }
}

pub spec fn is_under(lower: Carton, upper: Carton) -> Bool {
  top_mm(lower) <= upper.z_mm and shared_mm2(upper, lower) > 0
}

pub spec fn is_in_mid_air(carton: Carton, cartons: [Carton], gap_mm: Int) -> Bool {
  carton.z_mm > gap_mm and every other in cartons { resting_mm2(carton, other, gap_mm) == 0 }
}

// Whether the lower carton is the highest one under the upper, or within the gap of that.
pub spec fn would_catch(lower: Carton, upper: Carton, cartons: [Carton], gap_mm: Int) -> Bool {
  is_under(lower, upper) and every other in cartons {
    if is_under(other, upper) { top_mm(other) - top_mm(lower) <= gap_mm }
  }
}

// A carton's weight goes onto those that it rests on, or from mid-air, those that it would land on.
pub spec fn weighs_on(upper: Carton, lower: Carton, cartons: [Carton], gap_mm: Int) -> Bool {
  if is_in_mid_air(upper, cartons, gap_mm) {
    would_catch(lower, upper, cartons, gap_mm)
  } else {
    resting_mm2(upper, lower, gap_mm) > 0
  }
}

pub spec fn on_cartons_mm2(carton: Carton, others: [Carton], gap_mm: Int) -> Int {
  others.sum(other => resting_mm2(carton, other, gap_mm))
}

pub spec fn on_deck_mm2(carton: Carton, pallet: Pallet, gap_mm: Int) -> Int {
  claim result >= 0

  if carton.z_mm > gap_mm { return 0 }
  shared_mm(carton.x_mm, carton.width_mm, 0, pallet.width_mm)
    * shared_mm(carton.y_mm, carton.depth_mm, 0, pallet.depth_mm)
}

pub spec fn is_supported(carton: Carton, plan: Plan, rules: Rules) -> Bool {
  gap = rules.contact_gap_mm
  held = on_cartons_mm2(carton, plan.cartons, gap) + on_deck_mm2(carton, plan.pallet, gap)
  held > 0 and held * 100 >= carton.width_mm * carton.depth_mm * rules.min_support_percent
}

pub spec fn is_within_edges(carton: Carton, pallet: Pallet, rules: Rules) -> Bool {
  out = rules.max_overhang_mm
  -out <= carton.x_mm
    and carton.x_mm + carton.width_mm <= pallet.width_mm + out
    and -out <= carton.y_mm
    and carton.y_mm + carton.depth_mm <= pallet.depth_mm + out
}

pub spec fn is_low_enough(carton: Carton, rules: Rules) -> Bool {
  if rules.max_height_mm is some(limit) { top_mm(carton) <= limit } else { true }
}

spec fn clear_mm(from: Int, size: Int, other_from: Int, other_size: Int) -> Int {
  max(0, max(from, other_from) - min(from + size, other_from + other_size))
}

// One rests on the other, or the shortest straight line between them is too short.
pub spec fn breaks_keep_apart(a: Carton, b: Carton, rule: KeepApart, gap_mm: Int) -> Bool {
  x = clear_mm(a.x_mm, a.width_mm, b.x_mm, b.width_mm)
  y = clear_mm(a.y_mm, a.depth_mm, b.y_mm, b.depth_mm)
  z = clear_mm(a.z_mm, a.height_mm, b.z_mm, b.height_mm)
  a.id != b.id
    and a.goods == rule.goods
    and b.goods == rule.from
    and (resting_mm2(a, b, gap_mm) > 0
      or resting_mm2(b, a, gap_mm) > 0
      or x * x + y * y + z * z < rule.min_gap_mm * rule.min_gap_mm)
}

pub spec fn breaks_never_above(a: Carton, b: Carton, rule: NeverAbove) -> Bool {
  a.goods == rule.goods and b.goods == rule.over and top_mm(b) <= a.z_mm and shared_mm2(a, b) > 0
}

pub spec fn keeps_apart(
  carton: Carton,
  cartons: [Carton],
  rules: [KeepApart],
  gap_mm: Int,
) -> Bool {
  every rule in rules {
    every other in cartons { not breaks_keep_apart(carton, other, rule, gap_mm) }
  }
}

pub spec fn is_never_above(carton: Carton, cartons: [Carton], rules: [NeverAbove]) -> Bool {
  every rule in rules {
    every other in cartons { not breaks_never_above(carton, other, rule) }
  }
}

pub spec fn is_separated(carton: Carton, cartons: [Carton], rules: Rules) -> Bool {
  keeps_apart(carton, cartons, rules.keep_apart, rules.contact_gap_mm)
    and is_never_above(carton, cartons, rules.never_above)
}

pub spec fn is_well_placed(carton: Carton, plan: Plan, rules: Rules) -> Bool {
  is_supported(carton, plan, rules)
    and is_within_edges(carton, plan.pallet, rules)
    and is_low_enough(carton, rules)
    and is_separated(carton, plan.cartons, rules)
}

// How far a carton's center is from the pallet's toward one side, in half millimeters.
pub spec fn offset_half_mm(carton: Carton, pallet: Pallet, side: Side) -> Int {
  match side {
    :left => pallet.width_mm - (2 * carton.x_mm + carton.width_mm)
    :right => 2 * carton.x_mm + carton.width_mm - pallet.width_mm
    :front => pallet.depth_mm - (2 * carton.y_mm + carton.depth_mm)
    :back => 2 * carton.y_mm + carton.depth_mm - pallet.depth_mm
  }
}

// Whether the cartons' center of weight is more than this far toward one side.
pub spec fn leans_past(cartons: [Carton], pallet: Pallet, side: Side, mm: Int) -> Bool {
  cartons.sum(carton => carton.weight_g * offset_half_mm(carton, pallet, side))
    > 2 * mm * cartons.sum(carton => carton.weight_g)
}

pub spec fn is_balanced(cartons: [Carton], pallet: Pallet, max_mm: Int) -> Bool {
  not leans_past(cartons, pallet, :left, max_mm)
    and not leans_past(cartons, pallet, :right, max_mm)
    and not leans_past(cartons, pallet, :front, max_mm)
    and not leans_past(cartons, pallet, :back, max_mm)
}

pub spec fn is_in_same_space(a: Carton, b: Carton) -> Bool {
  shared_mm2(a, b) > 0 and shared_mm(a.z_mm, a.height_mm, b.z_mm, b.height_mm) > 0
}

pub spec fn lists_all_goods(rules: Rules) -> Bool {
  (every rule in rules.keep_apart { rules.goods.has(rule.goods) and rules.goods.has(rule.from) })
    and every rule in rules.never_above {
      rules.goods.has(rule.goods) and rules.goods.has(rule.over)
    }
}

pub spec fn spells_goods_one_way(rules: Rules) -> Bool {
  every a in rules.goods {
    every b in rules.goods { a == b or reading(a) != reading(b) }
  }
}

// Otherwise a carton could rest on the deck and on another carton at once.
pub spec fn are_thicker_than(cartons: [Carton], gap_mm: Int) -> Bool {
  every carton in cartons { carton.height_mm > gap_mm }
}

pub spec fn can_exist(cartons: [Carton], rules: Rules) -> Bool {
  every at, carton in cartons {
    rules.goods.has(carton.goods) and carton.height_mm > rules.contact_gap_mm and every j in 0..at {
      reading(cartons[j].id) != reading(carton.id) and not is_in_same_space(cartons[j], carton)
    }
  }
}

pub spec fn can_be_judged(plan: Plan, rules: Rules) -> Bool {
  lists_all_goods(rules) and spells_goods_one_way(rules) and can_exist(plan.cartons, rules)
}
