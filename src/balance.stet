// Checks that the whole load's center of weight is near the pallet's center.
import ./faults { Fault, OffCenter, Side }
import ./laws { is_balanced, leans_past, offset_half_mm }
import ./plan { Carton, Pallet }

// The weight of some cartons, and how hard they pull the pallet to the right and to the back.
pub data Lean { grams: Int = 0, right: i128 = 0, back: i128 = 0 }

pub fn Lean.of(cartons: [Carton], pallet: Pallet) -> Lean {
  claim result.grams == cartons.sum(carton => carton.weight_g)
  claim every side: Side {
    result.toward(side) == cartons.sum(each => each.weight_g * offset_half_mm(each, pallet, side))
  }

  var lean = Lean {}
  for at, carton in cartons {
    invariant lean.grams == cartons[..at].sum(each => each.weight_g)
    invariant every side: Side {
      lean.toward(side)
        == cartons[..at].sum(each => each.weight_g * offset_half_mm(each, pallet, side))
    }

    lean = lean.plus(carton, pallet)
  }

  lean
}

pub fn Lean.plus(self, carton: Carton, pallet: Pallet) -> Lean {
  Lean {
    grams: @grams + carton.weight_g,
    right: @right + pull(carton, pallet, :right),
    back: @back + pull(carton, pallet, :back),
  }
}

fn Lean.toward(self, side: Side) -> i128 {
  match side {
    :left => -@right
    :right => @right
    :front => -@back
    :back => @back
  }
}

// Returns how far the center of weight is toward this side, rounded up, if that's too far.
fn Lean.excess_mm(self, side: Side, max_off_center_mm: Int) -> Int? {
  toward = @toward(side)
  per_mm = i128(@grams) * 2
  if toward <= per_mm * max_off_center_mm { return none }
  Int((toward + per_mm - 1) / per_mm)
}

pub fn Lean.is_within(self, one: Side, other: Side, max_off_center_mm: Int) -> Bool {
  @excess_mm(one, max_off_center_mm) is none and @excess_mm(other, max_off_center_mm) is none
}

// The unit is grams times half millimeters, since a carton's center can be between two whole ones.
pub fn pull(carton: Carton, pallet: Pallet, side: Side) -> Int {
  right = 2 * carton.x_mm + carton.width_mm - pallet.width_mm
  back = 2 * carton.y_mm + carton.depth_mm - pallet.depth_mm
  carton.weight_g * match side {
    :left => -right
    :right => right
    :front => -back
    :back => back
  }
}

pub fn balance_faults(cartons: [Carton], pallet: Pallet, max_off_center_mm: Int) -> List<Fault> {
  claim result.is_empty() == is_balanced(cartons, pallet, max_off_center_mm)
  claim every fault in result {
    fault is :off_center(f)
      and leans_past(cartons, pallet, f.side, max_off_center_mm)
      and any carton in cartons { carton.id == f.carton }
  }

  lean = Lean.of(cartons, pallet)
  var faults = List<Fault>()
  for side in Side.all {
    off_center_mm = lean.excess_mm(side, max_off_center_mm) else continue
    worst = cartons.max_by(carton => pull(carton, pallet, side)) else panic("no cartons, no lean")
    faults.push(:off_center(OffCenter { carton: worst.id, side, off_center_mm, max_off_center_mm }))
  }

  faults
}
