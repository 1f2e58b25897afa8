// Finds the cartons that would tip off what they stand on, along with the load that they carry.
import ./geometry { Rect, Span }
import ./loads { Loads }
import ./plan { Carton }
import ./stack { Contact, Stack, find_footing }

// Points here are in micrometers, so that rounding one doesn't matter at a carton's scale.
const microns_per_mm = 1000

data Point { x: Int, y: Int }

// Some weights taken together. Its center is at (x_moment, y_moment) divided by grams, which is
// left undivided so that it stays exact.
type Mass { grams: Int = 0, x_moment: i128 = 0, y_moment: i128 = 0 }

// Says for each carton whether it tips. One that nothing holds up has nothing to tip off.
pub fn find_tipping(stack: Stack, loads: Loads) -> List<Bool> {
  claim result.size == stack.cartons.size

  var masses = List.filled(stack.cartons.size, Mass {})
  var tips = List.filled(stack.cartons.size, false)
  for at, carton in reverse stack.cartons {
    masses[at].add(carton.weight_g, middle(carton.block().footprint()))
    patches = stack.patches(at)
    tips[at] = not patches.is_empty() and not masses[at].is_centered_within(patches)

    contacts = stack.footings[at].contacts
    for k, point in pressure_points(masses[at].center(), contacts) {
      masses[contacts[k].below].add(loads.shares[at][k], point)
    }
  }

  tips
}

// Whether a carton that isn't in the stack would tip where it is, with nothing on it.
pub fn tips_unloaded(carton: Carton, stack: Stack) -> Bool {
  base = carton.block().footprint()
  var mass = Mass {}
  mass.add(carton.weight_g, middle(base))
  footing = find_footing(carton, stack.cartons, stack.contact_gap_mm)
  not mass.is_centered_within(footing.patches(base, stack.pallet))
}

// Returns where a weight with this center presses on each contact. That's the contact's middle,
// shifted by as much as the weight leans, but never out of the contact. With a single contact, it's
// straight under the center, so a leaning column is followed all the way down.
fn pressure_points(center: Point, contacts: [Contact]) -> List<Point> {
  if contacts.is_empty() { return [] }

  var areas = Mass {}
  for contact in contacts { areas.add(contact.patch.area(), middle(contact.patch)) }
  level = areas.center()

  contacts.map(contact => Point {
    x: shifted_within(contact.patch.x, center.x - level.x),
    y: shifted_within(contact.patch.y, center.y - level.y),
  })
}

fn shifted_within(span: Span, shift: Int) -> Int {
  (halfway(span) + shift).clamp(span.from * microns_per_mm, span.to * microns_per_mm)
}

fn halfway(span: Span) -> Int { (span.from + span.to) * microns_per_mm / 2 }

fn middle(rect: Rect) -> Point { Point { x: halfway(rect.x), y: halfway(rect.y) } }

fn corners(rect: Rect) -> List<Point> {
  var points = List<Point>()
  for x in [rect.x.from, rect.x.to] {
    for y in [rect.y.from, rect.y.to] {
      points.push(Point { x: x * microns_per_mm, y: y * microns_per_mm })
    }
  }

  points
}

fn Mass.add(edit self, grams: Int, at: Point) {
  @grams += grams
  @x_moment += i128(grams) * at.x
  @y_moment += i128(grams) * at.y
}

fn Mass.center(self) -> Point {
  Point { x: Int(@x_moment / @grams), y: Int(@y_moment / @grams) }
}

// Whether the center is strictly inside the outline that a string around the patches would make. If
// it isn't, some corner has no other corner further around as seen from the center.
fn Mass.is_centered_within(self, patches: [Rect]) -> Bool {
  points = patches.flat_map(patch => corners(patch))
  points.all(from => {
    dx = @x_moment - i128(@grams) * from.x
    dy = @y_moment - i128(@grams) * from.y
    (dx == 0 and dy == 0) or points.any(to => dy * (to.x - from.x) > dx * (to.y - from.y))
  })
}
