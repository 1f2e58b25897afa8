// The terms that the claims about tipping are stated in. Like those in laws.stet, they share
// nothing with the code that they judge.
import ./geometry { Rect }
import ./laws { on_deck_mm2, over_deck, overlap, resting_mm2, weighs_on }
import ./plan { Carton, Pallet }

// A way to face on the deck.
pub spec data Direction { x: Int, y: Int }

// Some weight, in nanograms. Its center is at (x_moment, y_moment) divided by ng.
pub spec data Burden { ng: Int, x_moment: Int, y_moment: Int }

// What one carton puts on another. Both are given by their positions in a list of cartons.
pub spec data Press { upper: Int, lower: Int, burden: Burden }

pub spec fn Burden.plus(self, other: Burden) -> Burden {
  Burden {
    ng: @ng + other.ng,
    x_moment: @x_moment + other.x_moment,
    y_moment: @y_moment + other.y_moment,
  }
}

pub spec fn no_burden() -> Burden { Burden { ng: 0, x_moment: 0, y_moment: 0 } }

// A carton's weight is at its center.
pub spec fn own_weight(carton: Carton) -> Burden {
  Burden {
    ng: carton.weight_g * 1_000_000_000,
    x_moment: carton.weight_g * 500_000_000 * (2 * carton.x_mm + carton.width_mm),
    y_moment: carton.weight_g * 500_000_000 * (2 * carton.y_mm + carton.depth_mm),
  }
}

pub spec fn pressed_onto(at: Int, presses: [Press]) -> Burden {
  last = presses.last() else return no_burden()
  before = pressed_onto(at, presses[..presses.size - 1])
  if last.lower == at { before.plus(last.burden) } else { before }
}

pub spec fn passed_on_by(at: Int, presses: [Press]) -> Burden {
  last = presses.last() else return no_burden()
  before = passed_on_by(at, presses[..presses.size - 1])
  if last.upper == at { before.plus(last.burden) } else { before }
}

// A burden pushes down, and never pulls, with its center somewhere on the patch.
pub spec fn pushes_on(burden: Burden, patch: Rect) -> Bool {
  opaque

  burden.ng >= 0
    and burden.ng * patch.x.from <= burden.x_moment <= burden.ng * patch.x.to
    and burden.ng * patch.y.from <= burden.y_moment <= burden.ng * patch.y.to
}

// A carton presses only on those that it weighs on, and only where the two meet.
pub spec fn is_possible(press: Press, cartons: [Carton], gap_mm: Int) -> Bool {
  0 <= press.upper < cartons.size
    and 0 <= press.lower < cartons.size
    and weighs_on(cartons[press.upper], cartons[press.lower], cartons, gap_mm)
    and pushes_on(press.burden, overlap(cartons[press.upper], cartons[press.lower]))
}

// Whether some of the patch is further in this direction than the burden's center.
pub spec fn reaches_past(patch: Rect, burden: Burden, toward: Direction) -> Bool {
  opaque

  x = if toward.x > 0 { patch.x.to } else { patch.x.from }
  y = if toward.y > 0 { patch.y.to } else { patch.y.from }
  toward.x * (burden.ng * x - burden.x_moment) + toward.y * (burden.ng * y - burden.y_moment) > 0
}

pub spec fn is_direction(toward: Direction) -> Bool { toward.x != 0 or toward.y != 0 }

// Whether something that the carton stands on reaches past the burden's center in this direction.
pub spec fn is_backed(
  toward: Direction,
  burden: Burden,
  carton: Carton,
  cartons: [Carton],
  pallet: Pallet,
  gap_mm: Int,
) -> Bool {
  opaque

  (on_deck_mm2(carton, pallet, gap_mm) > 0
      and reaches_past(over_deck(carton, pallet), burden, toward))
    or any other in cartons {
      resting_mm2(carton, other, gap_mm) > 0
        and reaches_past(overlap(carton, other), burden, toward)
    }
}

// A burden is held if it's backed whichever way it might fall.
pub spec fn is_held(
  burden: Burden,
  carton: Carton,
  cartons: [Carton],
  pallet: Pallet,
  gap_mm: Int,
) -> Bool {
  opaque

  every toward: Direction {
    if is_direction(toward) { is_backed(toward, burden, carton, cartons, pallet, gap_mm) }
  }
}

pub spec fn rests_on_something(
  carton: Carton,
  cartons: [Carton],
  pallet: Pallet,
  gap_mm: Int,
) -> Bool {
  opaque

  on_deck_mm2(carton, pallet, gap_mm) > 0
    or any other in cartons { resting_mm2(carton, other, gap_mm) > 0 }
}

pub spec fn is_bridge(carton: Carton, cartons: [Carton], gap_mm: Int) -> Bool {
  any i in 0..cartons.size {
    resting_mm2(carton, cartons[i], gap_mm) > 0
      and any j in 0..i { resting_mm2(carton, cartons[j], gap_mm) > 0 }
  }
}

// Some cartons on a pallet, and one account of how they press on each other.
pub spec data Forces { cartons: List<Carton>, pallet: Pallet, gap_mm: Int, presses: List<Press> }

pub spec fn Forces.are_possible(self) -> Bool {
  every press in @presses { is_possible(press, @cartons, @gap_mm) }
}

// A carton's weight, together with all that presses on it.
pub spec fn Forces.burden(self, at: Int) -> Burden {
  require 0 <= at < @cartons.size

  own_weight(@cartons[at]).plus(pressed_onto(at, @presses))
}

// A carton stands if its burden is held, and it passes exactly that on, with all of its leverage.
// The deck can take any burden that's held.
pub spec fn Forces.let_stand(self, at: Int) -> Bool {
  require 0 <= at < @cartons.size

  is_held(@burden(at), @cartons[at], @cartons, @pallet, @gap_mm)
    and (on_deck_mm2(@cartons[at], @pallet, @gap_mm) > 0
      or passed_on_by(at, @presses) == @burden(at))
}

// The whole stack is at rest, with no friction, wrap or glue to help it.
pub spec fn Forces.hold_all_still(self) -> Bool {
  @are_possible() and every at in 0..@cartons.size { @let_stand(at) }
}

// One that nothing holds up has nothing to tip off.
pub spec fn Forces.tip(self, at: Int) -> Bool {
  require 0 <= at < @cartons.size

  rests_on_something(@cartons[at], @cartons, @pallet, @gap_mm) and not @let_stand(at)
}

// Only a bridge has a choice of how to pass its burden on. Any other carton stands if it's held.
pub spec fn Forces.are_fair_to(self, at: Int) -> Bool {
  require 0 <= at < @cartons.size

  is_bridge(@cartons[at], @cartons, @gap_mm)
    or @let_stand(at) == is_held(@burden(at), @cartons[at], @cartons, @pallet, @gap_mm)
}
