// Ties the masses and patches that the code works with to the terms in equilibrium.stet.
part of tipping

spec fn are_burdens(masses: [Mass], stack: Stack, presses: [Press]) -> Bool {
  masses.size == stack.cartons.size
    and (every press in presses { is_possible(press, stack.cartons, stack.contact_gap_mm) })
    and every i in 0..masses.size {
      masses[i].ng > 0
        and masses[i].burden() == own_weight(stack.cartons[i]).plus(pressed_onto(i, presses))
    }
}

// What `Steadiness.is_true_to` says of one carton, given its burden and what it passed on.
spec fn is_decided(tips: Bool, burden: Burden, passed: Burden, stack: Stack, at: Int) -> Bool {
  opaque

  if not (0 <= at < stack.cartons.size and are_thicker_than(stack.cartons, stack.contact_gap_mm)) {
    return true
  }

  (carton, gap_mm) = (stack.cartons[at], stack.contact_gap_mm)
  held = is_held(burden, carton, stack.cartons, stack.pallet, gap_mm)
  stands = held and (on_deck_mm2(carton, stack.pallet, gap_mm) > 0 or passed == burden)
  tips == (rests_on_something(carton, stack.cartons, stack.pallet, gap_mm) and not stands)
    and (is_bridge(carton, stack.cartons, gap_mm) or stands == held)
}

proof fn contact_is_possible(press: Press, stack: Stack, at: Int, k: Int) {
  require 0 <= at < stack.cartons.size,
    stack.has_true_footings(),
    0 <= k < stack.footings[at].contacts.size
  require press.upper == at, press.lower == stack.footings[at].contacts[k].below
  require pushes_on(press.burden, stack.footings[at].contacts[k].patch)
  claim is_possible(press, stack.cartons, stack.contact_gap_mm) and press.burden.ng >= 0
}

// The patches are all that holds the carton up: either its contacts or the deck.
proof fn patches_decide(patches: [Rect], burden: Burden, stack: Stack, at: Int) {
  require 0 <= at < stack.cartons.size, stack.has_true_footings(), stack.has_patches(at, patches)

  spec carton = stack.cartons[at]
  spec gap_mm = stack.contact_gap_mm
  spec contacts = stack.footings[at].contacts
  claim every patch in patches { patch.has_area() }
  claim if are_thicker_than(stack.cartons, gap_mm) {
    (patches.size > 0) == rests_on_something(carton, stack.cartons, stack.pallet, gap_mm)
      and (patches.size == 0
        or (contacts.size == 0) == (on_deck_mm2(carton, stack.pallet, gap_mm) > 0))
  }

  claim if are_thicker_than(stack.cartons, gap_mm) {
    is_held_all_around(burden, patches)
      == is_held(burden, carton, stack.cartons, stack.pallet, gap_mm)
  } by {
    prove every toward: Direction {
      (any patch in patches { reaches_past(patch, burden, toward) })
        == is_backed(toward, burden, carton, stack.cartons, stack.pallet, gap_mm)
    } by {
      patches_back(toward, patches, burden, stack, at)
    }
  }

  claim if patches.size > 0 and contacts.size > 1 { is_bridge(carton, stack.cartons, gap_mm) } by {
    prove resting_mm2(carton, stack.cartons[contacts[0].below], gap_mm) > 0
    prove resting_mm2(carton, stack.cartons[contacts[1].below], gap_mm) > 0
  }
}

proof fn patches_back(toward: Direction, patches: [Rect], burden: Burden, stack: Stack, at: Int) {
  require 0 <= at < stack.cartons.size, stack.has_patches(at, patches)
  require is_footing(stack.footings[at], stack.cartons[at], stack.cartons, stack.contact_gap_mm)
  require are_thicker_than(stack.cartons, stack.contact_gap_mm)

  spec carton = stack.cartons[at]
  spec gap_mm = stack.contact_gap_mm
  claim (any patch in patches { reaches_past(patch, burden, toward) })
    == is_backed(toward, burden, carton, stack.cartons, stack.pallet, gap_mm)

  footing = stack.footings[at]
  if not footing.is_floating and footing.contacts.size > 0 {
    prove on_deck_mm2(carton, stack.pallet, gap_mm) == 0
    prove every k, contact in footing.contacts {
      resting_mm2(carton, stack.cartons[contact.below], gap_mm) > 0
        and patches[k] == overlap(carton, stack.cartons[contact.below])
    }
  }
}

// No patches hold nothing, and a single one holds only a center that's over it.
proof fn few_patches_hold(burden: Burden, patches: [Rect]) {
  require burden.ng > 0
  claim if is_held_all_around(burden, patches) {
    patches.size > 1 or patches.size == 1 and pushes_on(burden, patches[0])
  }

  if is_held_all_around(burden, patches) {
    held_toward(Direction { x: 1, y: 0 }, burden, patches)
    held_toward(Direction { x: -1, y: 0 }, burden, patches)
    held_toward(Direction { x: 0, y: 1 }, burden, patches)
    held_toward(Direction { x: 0, y: -1 }, burden, patches)
  }
}

proof fn held_toward(toward: Direction, burden: Burden, patches: [Rect]) {
  require is_held_all_around(burden, patches), is_direction(toward)
  claim any patch in patches { reaches_past(patch, burden, toward) }
}
