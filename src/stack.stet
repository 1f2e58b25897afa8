// Finds what rests on what.
import ./geometry { Rect }
import ./laws {
  are_thicker_than, is_in_mid_air, is_under, on_cartons_mm2, on_deck_mm2, over_deck, overlap,
  resting_mm2, shared_mm2, top_mm, weighs_on,
}
import ./plan { Carton, Distance, Pallet, Plan }

// `below` is a position in the stack's cartons, and `patch` is where the two footprints meet.
pub data Contact { below: Size, patch: Rect }

// What takes a carton's weight. With no contacts, it's the pallet. A carton in mid-air has the
// contacts that it would land on, so that no weight goes missing.
pub data Footing { contacts: List<Contact>, is_floating: Bool }

pub type Stack {
  pub readonly pallet: Pallet,
  pub readonly contact_gap_mm: Distance,
  // From the bottom up, so that each one comes after all that are under it.
  pub readonly cartons: List<Carton>,
  // One for each carton.
  pub readonly footings: List<Footing>,
}
  claim @footings.size == @cartons.size
  claim every at, footing in @footings {
    every contact in footing.contacts { contact.below < at and contact.patch.area() > 0 }
  }

pub fn Stack.new(plan: Plan, contact_gap_mm: Distance) -> Stack {
  claim result.is_built_from(plan, contact_gap_mm)

  // No two cartons share a corner, so the order that they were listed in leaves no trace.
  cartons = plan.cartons.sorted_by(carton => (carton.z_mm, carton.y_mm, carton.x_mm))
  var footings = List<Footing>()
  for at, carton in cartons {
    invariant footings.size == at

    footing = find_footing(carton, cartons[..at], contact_gap_mm)
    proof later_cartons_bear_nothing(footing, cartons, at, contact_gap_mm)
    footings.push(footing)
  }

  Stack { pallet: plan.pallet, contact_gap_mm, cartons, footings }
}

// Finds which of `others` would take this carton's weight.
pub fn find_footing(carton: Carton, others: [Carton], contact_gap_mm: Distance) -> Footing {
  claim is_footing(result, carton, others, contact_gap_mm)

  highest = highest_top_under(carton, others)
  is_floating = carton.z_mm - highest > contact_gap_mm
  lands_at = if is_floating { highest } else { carton.z_mm }

  var contacts = List<Contact>()
  for below, other in others {
    invariant are_contacts(contacts, carton, others[..below])
    invariant every j in 0..below {
      contacts.any(contact => contact.below == j)
        == (shared_mm2(carton, others[j]) > 0
          and 0 <= lands_at - top_mm(others[j]) <= contact_gap_mm)
    }

    invariant is_floating
      or total_area(contacts) == on_cartons_mm2(carton, others[..below], contact_gap_mm)

    if 0 <= lands_at - other.block().z.to <= contact_gap_mm
        and shared_patch(carton, other) is some(patch) {
      contacts.push(Contact { below, patch })
    }
  }

  Footing { contacts, is_floating }
}

// Returns 0, the height of the deck, if no carton is under it.
fn highest_top_under(carton: Carton, others: [Carton]) -> Int {
  claim 0 <= result <= carton.z_mm
  claim every other in others {
    if is_under(other, carton) { top_mm(other) <= result }
  }

  claim result == 0 or any other in others { is_under(other, carton) and top_mm(other) == result }

  var highest = 0
  for other in others {
    top = other.block().z.to
    if highest < top <= carton.z_mm and shared_patch(carton, other) is not none { highest = top }
  }

  highest
}

fn shared_patch(a: Carton, b: Carton) -> Rect? {
  claim (result is none) == (shared_mm2(a, b) == 0)
  claim if result is some(patch) { patch == overlap(a, b) and patch.area() == shared_mm2(a, b) }

  a.block().footprint().shared_with(b.block().footprint())
}

// Whether the carton touches the deck or one of `others`, and doesn't just come within the contact
// gap of it. A new place has to, or the carton would end up lower than the place that was checked.
pub fn is_set_down(carton: Carton, others: [Carton]) -> Bool {
  carton.z_mm == 0
    or others.any(
      floor => floor.block().z.to == carton.z_mm and carton.block().is_above(floor.block())
    )
}

// Returns the parts of a carton's base that something holds up.
pub fn Footing.patches(self, base: Rect, pallet: Pallet) -> List<Rect> {
  if @is_floating { return [] }
  if not @contacts.is_empty() { return @contacts.map(contact => contact.patch) }
  if base.shared_with(pallet.deck()) is some(patch) { [patch] } else { [] }
}

pub fn Stack.patches(self, at: Size) -> List<Rect> {
  claim if at < @cartons.size { @has_patches(at, result) }

  @footings[at].patches(@cartons[at].block().footprint(), @pallet)
}

pub fn Stack.held_mm2(self, at: Size) -> Int {
  proved require at < @cartons.size and @has_true_footings()
  spec held = on_cartons_mm2(@cartons[at], @cartons, @contact_gap_mm)
    + on_deck_mm2(@cartons[at], @pallet, @contact_gap_mm)
  claim result <= held
  claim if are_thicker_than(@cartons, @contact_gap_mm) { result == held }

  @patches(at).sum(patch => patch.area())
}

// Returns the positions of the cartons whose weight comes directly onto this one.
pub fn Stack.resting_on(self, at: Size) -> List<Size> {
  claim every upper, footing in @footings {
    if footing.contacts.any(contact => contact.below == at) { result.has(upper) }
  }

  var uppers = List<Size>()
  for upper, footing in @footings {
    if footing.contacts.any(contact => contact.below == at) { uppers.push(upper) }
  }

  uppers
}

// Returns whether each carton bears the weight of the one with this id, directly or through others.
pub fn Stack.bearing(self, id: Str) -> List<Bool> {
  claim @marks_all_that_bear(id, result)

  var bears = List.filled(@cartons.size, false)
  for at in reverse 0..@cartons.size {
    if bears[at] or @cartons[at].id == id { mark_floors(edit bears, @footings[at].contacts) }
  }

  bears
}

fn mark_floors(edit marks: [Bool], contacts: [Contact]) {
  proved require every contact in contacts { contact.below < marks.size }
  claim every i in 0..marks.size {
    marks[i] == ((old marks)[i] or any contact in contacts { contact.below == i })
  }

  for contact in contacts { marks[contact.below] = true }
}

pub spec fn Stack.marks_all_that_bear(self, id: Str, bears: [Bool]) -> Bool {
  bears.size == @cartons.size and every upper in 0..@cartons.size {
    if bears[upper] or @cartons[upper].id == id {
      every contact in @footings[upper].contacts { bears[contact.below] }
    }
  }
}

pub spec fn Stack.is_built_from(self, plan: Plan, gap_mm: Int) -> Bool {
  @pallet == plan.pallet
    and @contact_gap_mm == gap_mm
    and is_permutation(@cartons, plan.cartons)
    and @has_true_footings()
}

pub spec fn Stack.has_true_footings(self) -> Bool {
  every at in 0..@cartons.size {
    is_footing(@footings[at], @cartons[at], @cartons, @contact_gap_mm)
  }
}

pub spec fn Stack.has_patches(self, at: Int, patches: [Rect]) -> Bool {
  require 0 <= at < @cartons.size

  footing = @footings[at]
  on_deck = over_deck(@cartons[at], @pallet)
  if footing.is_floating { return patches.size == 0 }
  if footing.contacts.size > 0 {
    return patches == footing.contacts.map(contact => contact.patch)
  }

  if on_deck.has_area() { patches == [on_deck] } else { patches.size == 0 }
}

pub spec fn total_area(contacts: [Contact]) -> Int { contacts.sum(contact => contact.patch.area()) }

// Each contact is with a different carton under this one, over all the area that the two share.
spec fn are_contacts(contacts: [Contact], carton: Carton, others: [Carton]) -> Bool {
  (every contact in contacts {
    contact.below < others.size
      and is_under(others[contact.below], carton)
      and contact.patch == overlap(carton, others[contact.below])
      and contact.patch.area() == shared_mm2(carton, others[contact.below])
  }) and every k in 1..contacts.size { contacts[k - 1].below < contacts[k].below }
}

// A carton's contacts are exactly the cartons that it weighs on.
pub spec fn is_footing(footing: Footing, carton: Carton, others: [Carton], gap_mm: Int) -> Bool {
  are_contacts(footing.contacts, carton, others)
    and footing.is_floating == is_in_mid_air(carton, others, gap_mm)
    and (footing.is_floating
      or total_area(footing.contacts) == on_cartons_mm2(carton, others, gap_mm))
    and (every j in 0..others.size {
      footing.contacts.any(contact => contact.below == j)
        == weighs_on(carton, others[j], others, gap_mm)
    })
    // Weight never skips the cartons beneath it and goes straight to the pallet.
    and (footing.contacts.size > 0 or every other in others { not is_under(other, carton) })
}

proof fn later_cartons_bear_nothing(footing: Footing, cartons: [Carton], at: Int, gap_mm: Int) {
  require 0 <= at < cartons.size,
    every j in at..cartons.size { cartons[at].z_mm <= cartons[j].z_mm }
  require is_footing(footing, cartons[at], cartons[..at], gap_mm)
  claim is_footing(footing, cartons[at], cartons, gap_mm)
}
