// Finds what rests on what.
import ./geometry { Block, Rect }
import ./plan { Carton, Pallet, Plan }

// `below` is a position in the stack's cartons, and `patch` is where the two footprints meet.
pub data Contact { below: Size, patch: Rect }

// What takes a carton's weight. With no contacts, it's the pallet. A carton in mid-air has the
// contacts that it would land on, so that no weight goes missing.
pub data Footing { contacts: List<Contact>, is_floating: Bool }

pub type Stack {
  pub readonly pallet: Pallet,
  // From the bottom up, so that each one comes after all that are under it.
  pub readonly cartons: List<Carton>,
  // One for each carton.
  pub readonly footings: List<Footing>,
}
  claim @footings.size == @cartons.size
  claim every at, footing in @footings {
    every contact in footing.contacts { contact.below < at and contact.patch.area() > 0 }
  }

pub fn Stack.new(plan: Plan, contact_gap_mm: Int) -> Stack {
  claim is_permutation(result.cartons, plan.cartons)

  // No two cartons share a corner, so the order that they were listed in leaves no trace.
  cartons = plan.cartons.sorted_by(carton => (carton.z_mm, carton.y_mm, carton.x_mm))
  var footings = List<Footing>()
  for at, carton in cartons {
    footings.push(find_footing(carton.block(), cartons[..at], contact_gap_mm))
  }

  Stack { pallet: plan.pallet, cartons, footings }
}

// Finds which of `others` would take the weight of a carton that fills `block`.
pub fn find_footing(block: Block, others: [Carton], contact_gap_mm: Int) -> Footing {
  claim every contact in result.contacts {
    contact.below < others.size and contact.patch.area() > 0
  }

  var contacts = List<Contact>(), highest = 0
  for below, other in others {
    under = other.block()
    if under.z.to <= block.z.from
        and block.footprint().shared_with(under.footprint()) is some(patch) {
      contacts.push(Contact { below, patch })
      highest = max(highest, under.z.to)
    }
  }

  is_floating = block.z.from - highest > contact_gap_mm
  lands_at = if is_floating { highest } else { block.z.from }
  contacts.retain(contact => lands_at - others[contact.below].block().z.to <= contact_gap_mm)
  Footing { contacts, is_floating }
}

// Returns the parts of a carton's base that something holds up.
pub fn Footing.patches(self, base: Rect, pallet: Pallet) -> List<Rect> {
  if @is_floating { return [] }
  if not @contacts.is_empty() { return @contacts.map(contact => contact.patch) }
  if base.shared_with(pallet.deck()) is some(patch) { [patch] } else { [] }
}

pub fn Stack.patches(self, at: Size) -> List<Rect> {
  @footings[at].patches(@cartons[at].block().footprint(), @pallet)
}

// Returns the positions of the cartons whose weight comes directly onto this one.
pub fn Stack.resting_on(self, at: Size) -> List<Size> {
  var uppers = List<Size>()
  for upper, footing in @footings {
    if footing.contacts.any(contact => contact.below == at) { uppers.push(upper) }
  }

  uppers
}
