// Finds the cartons that would tip off what they stand on, along with the load that they carry.
part proofs/tipping

import ./equilibrium {
  Burden, Direction, Forces, Press, is_backed, is_bridge, is_direction, is_held, is_possible,
  no_burden, own_weight, passed_on_by, pressed_onto, pushes_on, reaches_past, rests_on_something,
}
import ./geometry { Rect }
import ./laws { are_thicker_than, on_deck_mm2, over_deck, overlap, resting_mm2, weighs_on }
import ./mass { Mass, total_burden }
import ./outline { is_centered_within, is_held_all_around }
import ./plan { Carton }
import ./pressure { press_on, push_on }
import ./stack { Contact, Stack, find_footing, is_footing }

pub data Steadiness {
  // For each carton, whether it tips.
  tips: List<Bool>,
  // For each carton, its weight together with all that presses on it.
  masses: List<Mass>,
  // The presses that this was decided by, which only the claims need.
  presses: ProofOnly<List<Press>>,
}

pub fn find_tipping(stack: Stack) -> Steadiness {
  proved require stack.has_true_footings()
  claim result.tips.size == stack.cartons.size
  claim if are_thicker_than(stack.cartons, stack.contact_gap_mm) { result.is_true_to(stack) }

  count = stack.cartons.size
  var masses = stack.cartons.map(carton => Mass.of(carton)), tips = List.filled(count, false)
  var presses: ProofOnly<List<Press>> = proof_only([])
  for at in reverse 0..count {
    invariant tips.size == count and are_burdens(masses, stack, presses)
    invariant every i in 0..at { passed_on_by(i, presses) == no_burden() }
    invariant every i in at..count {
      is_decided(tips[i], masses[i].burden(), passed_on_by(i, presses), stack, i)
    }

    parts = press_on(stack.footings[at].contacts, masses[at])
    tips[at] = would_tip(stack, at, masses[at], parts)
    bear_down(edit masses, edit presses, stack, at, parts)
  }

  Steadiness { tips, masses, presses }
}

// `parts` is how the carton's mass was divided among its contacts. One that nothing holds up has
// nothing to tip off.
fn would_tip(stack: Stack, at: Size, mass: Mass, parts: [Mass]) -> Bool {
  spec contacts = stack.footings[at].contacts
  proved require at < stack.cartons.size and stack.has_true_footings() and mass.ng > 0
  proved require if contacts.size == 1 and pushes_on(mass.burden(), contacts[0].patch) {
    parts == [mass]
  }

  proved require parts.size == contacts.size
  claim is_decided(result, mass.burden(), total_burden(parts), stack, at)

  patches = stack.patches(at)
  proof patches_decide(patches, mass.burden(), stack, at)
  proof few_patches_hold(mass.burden(), patches)
  if patches.is_empty() { return false }

  // A center that's only a hair inside may be too close to the edge to divide, and then it tips.
  is_borne = parts.is_empty() or Mass.total(parts) == mass
  not (is_borne and is_centered_within(mass, patches))
}

// Adds the parts of one carton's mass to the cartons that they press on.
fn bear_down(
  edit masses: List<Mass>,
  edit presses: ProofOnly<List<Press>>,
  stack: Stack,
  at: Size,
  parts: [Mass],
) {
  proved require at < stack.cartons.size and stack.has_true_footings()
  proved require are_burdens(masses, stack, presses) and push_on(parts, stack.footings[at].contacts)
  claim are_burdens(masses, stack, presses)
  claim every i in at..masses.size { masses[i] == (old masses)[i] }
  claim every i in 0..masses.size {
    passed_on_by(i, presses)
      == passed_on_by(i, old presses).plus(if i == at { total_burden(parts) } else { no_burden() })
  }

  for k, contact in stack.footings[at].contacts {
    invariant every i in 0..masses.size {
      passed_on_by(i, presses) == passed_on_by(i, old presses)
        .plus(if i == at { total_burden(parts[..k]) } else { no_burden() })
    }

    spec press = Press { upper: at, lower: contact.below, burden: parts[k].burden() }
    proof contact_is_possible(press, stack, at, k)
    masses[contact.below] = masses[contact.below].plus(parts[k])
    presses = proof_only(presses + [press])
  }
}

// Whether a carton that isn't in the stack would tip where it is, with nothing on it.
pub fn tips_unloaded(carton: Carton, stack: Stack) -> Bool {
  footing = find_footing(carton, stack.cartons, stack.contact_gap_mm)
  not is_centered_within(Mass.of(carton), footing.patches(carton.block().footprint(), stack.pallet))
}

pub spec fn forces_in(stack: Stack, presses: [Press]) -> Forces {
  Forces { cartons: stack.cartons, pallet: stack.pallet, gap_mm: stack.contact_gap_mm, presses }
}

// The presses are possible ones, and the cartons that are said to tip are those that they tip.
pub spec fn Steadiness.is_true_to(self, stack: Stack) -> Bool {
  forces = forces_in(stack, @presses)
  @tips.size == stack.cartons.size
    and forces.are_possible()
    and every at in 0..stack.cartons.size { @tips[at] == forces.tip(at) and forces.are_fair_to(at) }
}
