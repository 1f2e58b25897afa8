// The terms that the claims are stated in. They're written from the spec, on a plan's own numbers,
// and share nothing with the code that they judge.
import ./plan { Carton, Pallet }

spec fn shared_mm(from: Int, size: Int, other_from: Int, other_size: Int) -> Int {
  max(0, min(from + size, other_from + other_size) - max(from, other_from))
}

// The area that two cartons have in common, seen from above.
pub spec fn shared_mm2(a: Carton, b: Carton) -> Int {
  claim result >= 0

  shared_mm(a.x_mm, a.width_mm, b.x_mm, b.width_mm)
    * shared_mm(a.y_mm, a.depth_mm, b.y_mm, b.depth_mm)
}

pub spec fn top_mm(carton: Carton) -> Int { carton.z_mm + carton.height_mm }

// The area over which one carton rests on another.
pub spec fn resting_mm2(upper: Carton, lower: Carton, gap_mm: Int) -> Int {
  claim result >= 0

  if 0 <= upper.z_mm - top_mm(lower) <= gap_mm { shared_mm2(upper, lower) } else { 0 }
}

pub spec fn on_cartons_mm2(carton: Carton, others: [Carton], gap_mm: Int) -> Int {
  others.sum(other => resting_mm2(carton, other, gap_mm))
}

pub spec fn on_deck_mm2(carton: Carton, pallet: Pallet, gap_mm: Int) -> Int {
  claim result >= 0

  if carton.z_mm > gap_mm { return 0 }
  shared_mm(carton.x_mm, carton.width_mm, 0, pallet.width_mm)
    * shared_mm(carton.y_mm, carton.depth_mm, 0, pallet.depth_mm)
}
