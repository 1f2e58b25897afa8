// Decides whether a weight's center is inside the outline of what holds it up.
part proofs/outline

import ./equilibrium { Burden, Direction, is_direction, reaches_past }
import ./geometry { Point, Rect, Span }
import ./mass { Mass }

// Whether the center is strictly inside the outline that a string around the patches would make. If
// it isn't, some corner has no other corner further around as seen from the center.
pub fn is_centered_within(mass: Mass, patches: [Rect]) -> Bool {
  claim if mass.ng > 0 and patches.size > 0 and every patch in patches { patch.has_area() } {
    result == is_held_all_around(mass.burden(), patches)
  }

  if is_surrounded(mass, patches) { return true }

  points = corners_of(patches)
  proof ring_decides(mass.burden(), patches, points)
  points.all(from => has_next(mass, from, points))
}

// A quick test that settles most cartons: there's support toward each of the four diagonals.
fn is_surrounded(mass: Mass, patches: [Rect]) -> Bool {
  claim if result { is_held_all_around(mass.burden(), patches) }

  has_support(mass, patches, -1, -1)
    and has_support(mass, patches, -1, 1)
    and has_support(mass, patches, 1, -1)
    and has_support(mass, patches, 1, 1)
}

fn has_support(mass: Mass, patches: [Rect], x_sign: Int, y_sign: Int) -> Bool {
  claim every toward: Direction {
    if result
        and is_direction(toward)
        and (x_sign > 0) == (toward.x > 0)
        and (y_sign > 0) == (toward.y > 0) {
      any patch in patches { reaches_past(patch, mass.burden(), toward) }
    }
  }

  patches.any(patch => {
    ends_past(patch.x, mass.ng, mass.x_moment, x_sign)
      and ends_past(patch.y, mass.ng, mass.y_moment, y_sign)
  })
}

fn ends_past(span: Span, ng: i128, moment: i128, sign: Int) -> Bool {
  if sign > 0 { ng * span.to > moment } else { ng * span.from < moment }
}

fn corners_of(patches: [Rect]) -> List<Point> {
  claim are_corners(result, patches)

  var points = List<Point>()
  for patch in patches { points.append(patch.corners()) }

  points
}

// Whether some corner is further around than this one, unless this one is the center itself.
fn has_next(mass: Mass, from: Point, points: [Point]) -> Bool {
  claim if mass.ng > 0 { result == is_followed(mass.burden(), from, points) }

  dx = mass.x_moment - mass.ng * from.x
  dy = mass.y_moment - mass.ng * from.y
  prove every to in points {
    if mass.ng > 0 {
      (dy * (to.x - from.x) > dx * (to.y - from.y))
        == (turn(arm(mass.burden(), from), arm(mass.burden(), to)) > 0)
    }
  } by {
    prove turn(arm(mass.burden(), from), arm(mass.burden(), to))
      == mass.ng * (dy * (to.x - from.x) - dx * (to.y - from.y))
  }

  (dx == 0 and dy == 0) or points.any(to => dy * (to.x - from.x) > dx * (to.y - from.y))
}

// Whichever way the burden might fall, some patch reaches past its center.
pub spec fn is_held_all_around(burden: Burden, patches: [Rect]) -> Bool {
  every toward: Direction {
    if is_direction(toward) {
      any patch in patches { reaches_past(patch, burden, toward) }
    }
  }
}
