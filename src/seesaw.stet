// Rules out most places for a counterweight without judging the whole plan for each. It presses the
// weight down as tipping.stet would, but only through the cartons that lead to the one that tips.
import ./judging { Judgment }
import ./mass { Mass }
import ./outline { is_centered_within }
import ./plan { Carton }
import ./pressure { press_on }
import ./spots { Spot }
import ./stack { Contact }

// A carton that tips, though none that weighs on it does.
pub data Seesaw {
  at: Size,
  // For each carton, the fraction of a weight on its top that reaches this one.
  reach: List<F64>,
}

// `carton` would go in this spot, and `rest` is the judgment of the plan without it.
pub fn Seesaw.could_level(self, spot: Spot, carton: Carton, rest: Judgment) -> Bool {
  if spot.roofs.any(roof => @reach[roof.at] > 0.0) { return true }
  if not spot.floors.any(floor => @reach[floor.at] > 0.0) { return false }

  // A roof's weight comes down through it as well, which is left to the full judgment.
  if not spot.roofs.is_empty() { return true }

  var masses = copy rest.masses
  floors = spot.floors.map(floor => Contact { below: floor.at, patch: floor.patch })
  change_load(edit masses, floors, Mass {}, Mass.of(spot.move.place(carton)))
  for at in reverse @at + 1..masses.size {
    if @reach[at] == 0.0 or masses[at] == rest.masses[at] { continue }
    if @reach[at] == 1.0 {
      // However this is divided on the way, all of it arrives, unless some other carton tips.
      masses[@at] = masses[@at].plus(masses[at].minus(rest.masses[at]))
    } else {
      change_load(edit masses, rest.stack.footings[at].contacts, rest.masses[at], masses[at])
    }
  }

  is_centered_within(masses[@at], rest.stack.patches(@at))
}

// Takes back what one mass pressed on the contacts, and presses with another in its place.
fn change_load(edit masses: [Mass], contacts: [Contact], was: Mass, now: Mass) {
  require now.ng > 0 and contacts.all(contact => contact.patch.area() > 0)

  for k, part in press_on(contacts, now) {
    masses[contacts[k].below] = masses[contacts[k].below].plus(part)
  }

  if was.ng <= 0 { return }
  for k, part in press_on(contacts, was) {
    masses[contacts[k].below] = masses[contacts[k].below].minus(part)
  }
}
