// Finds the cartons that would tip off what they stand on, along with the load that they carry.
import ./geometry { Rect }
import ./mass { Mass }
import ./plan { Carton }
import ./pressure { press_on }
import ./stack { Stack, find_footing }

// Says for each carton whether it tips. One that nothing holds up has nothing to tip off.
pub fn find_tipping(stack: Stack) -> List<Bool> {
  claim result.size == stack.cartons.size

  var masses = stack.cartons.map(carton => Mass.of(carton))
  var tips = List.filled(stack.cartons.size, false)
  for at in reverse 0..stack.cartons.size {
    patches = stack.patches(at)
    contacts = stack.footings[at].contacts
    presses = press_on(contacts, masses[at])

    // A center that's only a hair inside may be too close to the edge to divide, and then it tips.
    is_borne = contacts.is_empty() or Mass.total(presses) == masses[at]
    tips[at] = not patches.is_empty() and not (is_borne and is_centered_within(masses[at], patches))

    for k, press in presses {
      masses[contacts[k].below] = masses[contacts[k].below].plus(press)
    }
  }

  tips
}

// Whether a carton that isn't in the stack would tip where it is, with nothing on it.
pub fn tips_unloaded(carton: Carton, stack: Stack) -> Bool {
  footing = find_footing(carton, stack.cartons, stack.contact_gap_mm)
  not is_centered_within(Mass.of(carton), footing.patches(carton.block().footprint(), stack.pallet))
}

// Whether the center is strictly inside the outline that a string around the patches would make. If
// it isn't, some corner has no other corner further around as seen from the center.
fn is_centered_within(mass: Mass, patches: [Rect]) -> Bool {
  if is_surrounded(mass, patches) { return true }

  points = patches.flat_map(patch => patch.corners())
  points.all(from => {
    dx = mass.x_moment - mass.ng * from.x
    dy = mass.y_moment - mass.ng * from.y
    (dx == 0 and dy == 0) or points.any(to => dy * (to.x - from.x) > dx * (to.y - from.y))
  })
}

// A quick test that settles most cartons: there's support toward each of the four diagonals.
fn is_surrounded(mass: Mass, patches: [Rect]) -> Bool {
  var front_left = false, front_right = false, back_left = false, back_right = false
  for patch in patches {
    left = mass.ng * patch.x.from < mass.x_moment
    right = mass.ng * patch.x.to > mass.x_moment
    front = mass.ng * patch.y.from < mass.y_moment
    back = mass.ng * patch.y.to > mass.y_moment
    if front and left { front_left = true }
    if front and right { front_right = true }
    if back and left { back_left = true }
    if back and right { back_right = true }
  }

  front_left and front_right and back_left and back_right
}
