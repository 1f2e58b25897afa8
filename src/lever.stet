// A weight that leans far out over several contacts bears harder on those that it leans toward.
import ./geometry { Point, Rect }
import ./mass { Mass }

// The weight that two of the patches take on top of their shares by area. They may be the same one.
pub data Lever { left: Size, left_ng: i128, right: Size, right_ng: i128 }

// A corner of a patch, measured from the middle of all the patches in half millimeters. `turn` is
// how far it is to the left of the way that the weight leans, times that lean.
data Corner { patch: Size, at: Point, turn: i128 }

// Finds the least weight that balances the lean when it's put on two corners, one on each side,
// with the rest spread by area. Returns none if there's no lean, or the center is past the outline.
pub fn find_lever(mass: Mass, patches: [Rect]) -> Lever? {
  claim if result is some(lever) {
    lever.left_ng >= 0 and lever.right_ng >= 0 and lever.left_ng + lever.right_ng <= mass.ng
  }

  middle = middle_half_mm(patches)
  lean_x = 2 * mass.x_moment - mass.ng * middle.x
  lean_y = 2 * mass.y_moment - mass.ng * middle.y

  var corners = List<Corner>()
  for patch, rect in patches {
    for corner in rect.corners() {
      at = Point { x: 2 * corner.x - middle.x, y: 2 * corner.y - middle.y }
      corners.push(Corner { patch, at, turn: lean_x * at.y - lean_y * at.x })
    }
  }

  (left, right) = try best_pair(corners)
  left_ng = -right.turn / opening(left, right)
  right_ng = left.turn / opening(left, right)
  if not 0 < left_ng + right_ng <= mass.ng { return none }
  Lever { left: left.patch, left_ng, right: right.patch, right_ng }
}

// Floats only rank the pairs, since a sheet on a whole layer has tens of thousands.
fn best_pair(corners: [Corner]) -> (Corner, Corner)? {
  claim if result is some((left, right)) {
    right.turn <= 0 <= left.turn and opening(left, right) > 0
  }

  rights = corners.filter(corner => corner.turn <= 0).map(corner => (corner, F64(corner.turn)))
  var best: (Corner, Corner)? = none, least_ng = F64.infinity()
  for left in corners {
    if left.turn < 0 { continue }
    left_turn = F64(left.turn)
    for (right, right_turn) in rights {
      if opening(left, right) <= 0 { continue }
      ng = (left_turn - right_turn) / F64(opening(left, right))
      if ng < least_ng {
        best = (left, right)
        least_ng = ng
      }
    }
  }

  best
}

// This is positive if the line between the two corners is on the side that the weight leans to.
fn opening(left: Corner, right: Corner) -> Int { right.at.x * left.at.y - right.at.y * left.at.x }

fn middle_half_mm(patches: [Rect]) -> Point {
  area = patches.sum(patch => i128(patch.area()))
  x = patches.sum(patch => i128(patch.area()) * (patch.x.from + patch.x.to))
  y = patches.sum(patch => i128(patch.area()) * (patch.y.from + patch.y.to))
  Point { x: Int((2 * x + area).floor_div(2 * area)), y: Int((2 * y + area).floor_div(2 * area)) }
}
