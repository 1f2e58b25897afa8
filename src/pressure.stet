// Works out where a carton's weight and load press on the cartons under it. How far out a weight is
// decides whether they tip, so none of that leverage may be lost on the way down.
import ./equilibrium { pushes_on }
import ./geometry { Rect }
import ./lever { find_lever }
import ./mass { Mass }
import ./stack { Contact }

// How finely a lean is measured. What that leaves over is made up exactly afterward.
const steps_per_mm = 1024

// Returns the part of a mass that presses on each contact. It's divided by area, unless it leans
// too far for that to hold it. The parts add up to the mass if the contacts can hold it at all.
pub fn press_on(contacts: [Contact], mass: Mass) -> List<Mass> {
  proved require mass.ng > 0 and every contact in contacts { contact.patch.area() > 0 }
  claim push_on(result, contacts)
  claim if contacts.size == 1 and pushes_on(mass.burden(), contacts[0].patch) { result[0] == mass }

  if contacts.is_empty() { return [] }
  if contacts is [only] { return [within(only.patch, mass)] }

  areas = contacts.map(contact => i128(contact.patch.area()))
  by_area = placed(mass, divide(mass.ng, areas), contacts)
  if Mass.total(by_area) == mass { return by_area }

  lever = find_lever(mass, contacts.map(contact => contact.patch)) else return by_area
  var shares = divide(mass.ng - lever.left_ng - lever.right_ng, areas)
  shares[lever.left] += lever.left_ng
  shares[lever.right] += lever.right_ng
  placed(mass, shares, contacts)
}

// Divides an amount in proportion to the parts, and loses none of it.
fn divide(amount: i128, parts: [i128]) -> List<i128> {
  proved require amount >= 0 and every part in parts { part > 0 }
  claim result.size == parts.size and every share in result { share >= 0 }

  var amount_left = amount, parts_left = parts.sum()
  var shares = List.filled(parts.size, i128(0))
  for k, part in parts {
    invariant amount_left >= 0 and parts_left == parts[k..].sum()

    shares[k] = amount_left * part / parts_left
    amount_left -= shares[k]
    parts_left -= part
  }

  shares
}

// A share presses at its contact's middle, shifted by as much as the weight leans, but never out of
// the contact. The others then make up for any that ran out of room.
fn placed(mass: Mass, shares: [i128], contacts: [Contact]) -> List<Mass> {
  proved require shares.size == contacts.size and every share in shares { share >= 0 }
  claim push_on(result, contacts)

  var presses = List.filled_by(contacts.size, k => Mass.centered_on(contacts[k].patch, shares[k]))
  level = Mass.total(presses)
  lean_x = (mass.x_moment - level.x_moment) * steps_per_mm / mass.ng
  lean_y = (mass.y_moment - level.y_moment) * steps_per_mm / mass.ng
  for k, contact in contacts {
    (x, y) = (shares[k] * lean_x / steps_per_mm, shares[k] * lean_y / steps_per_mm)
    presses[k] = within(contact.patch, presses[k].shifted(x, y))
  }

  var total = Mass.total(presses)
  for k, contact in contacts {
    was = presses[k]
    (x, y) = (mass.x_moment - total.x_moment, mass.y_moment - total.y_moment)
    presses[k] = within(contact.patch, was.shifted(x, y))
    total = total.shifted(presses[k].x_moment - was.x_moment, presses[k].y_moment - was.y_moment)
  }

  presses
}

// Moves a weight's center to the nearest point of the patch.
fn within(patch: Rect, mass: Mass) -> Mass {
  claim result.ng == mass.ng and (mass.ng < 0 or pushes_on(result.burden(), patch))
  claim if pushes_on(mass.burden(), patch) { result == mass }

  Mass {
    ng: mass.ng,
    x_moment: mass.x_moment.clamp(mass.ng * patch.x.from, mass.ng * patch.x.to),
    y_moment: mass.y_moment.clamp(mass.ng * patch.y.from, mass.ng * patch.y.to),
  }
}

pub spec fn push_on(presses: [Mass], contacts: [Contact]) -> Bool {
  presses.size == contacts.size
    and every k in 0..presses.size { pushes_on(presses[k].burden(), contacts[k].patch) }
}
