// Finds the cartons that would tip off what they stand on, along with the load that they carry.
import ./mass { Mass }
import ./outline { is_centered_within }
import ./plan { Carton }
import ./pressure { press_on }
import ./stack { Stack, find_footing }

// Says for each carton whether it tips. One that nothing holds up has nothing to tip off.
pub fn find_tipping(stack: Stack) -> List<Bool> {
  claim result.size == stack.cartons.size

  var masses = stack.cartons.map(carton => Mass.of(carton))
  var tips = List.filled(stack.cartons.size, false)
  for at in reverse 0..stack.cartons.size {
    patches = stack.patches(at)
    contacts = stack.footings[at].contacts
    presses = press_on(contacts, masses[at])

    // A center that's only a hair inside may be too close to the edge to divide, and then it tips.
    is_borne = contacts.is_empty() or Mass.total(presses) == masses[at]
    tips[at] = not patches.is_empty() and not (is_borne and is_centered_within(masses[at], patches))

    for k, press in presses {
      masses[contacts[k].below] = masses[contacts[k].below].plus(press)
    }
  }

  tips
}

// Whether a carton that isn't in the stack would tip where it is, with nothing on it.
pub fn tips_unloaded(carton: Carton, stack: Stack) -> Bool {
  footing = find_footing(carton, stack.cartons, stack.contact_gap_mm)
  not is_centered_within(Mass.of(carton), footing.patches(carton.block().footprint(), stack.pallet))
}
