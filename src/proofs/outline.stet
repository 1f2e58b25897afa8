// Why looking at corners settles whether a center is held in every direction.
part of outline

// Every corner has another further around exactly if the center is inside the outline.
proof fn ring_decides(burden: Burden, patches: [Rect], points: [Point]) {
  require are_corners(points, patches)
  claim if burden.ng > 0 and patches.size > 0 and every patch in patches { patch.has_area() } {
    (every from in points { is_followed(burden, from, points) })
      == is_held_all_around(burden, patches)
  }

  if not (every from in points { is_followed(burden, from, points) }) {
    open_ring_tips(burden, patches, points)
  } else if burden.ng > 0 and patches.size > 0 and every patch in patches { patch.has_area() } {
    prove every toward: Direction {
      if is_direction(toward) {
        any patch in patches { reaches_past(patch, burden, toward) }
      }
    } by {
      closed_ring_holds(burden, patches, points, toward)
    }
  }
}

spec fn is_corner(point: Point, patch: Rect) -> Bool {
  (point.x == patch.x.from or point.x == patch.x.to)
    and (point.y == patch.y.from or point.y == patch.y.to)
}

spec fn are_corners(points: [Point], patches: [Rect]) -> Bool {
  (every point in points {
    any patch in patches { is_corner(point, patch) }
  })
    and every patch in patches {
      points.has(Point { x: patch.x.from, y: patch.y.from })
        and points.has(Point { x: patch.x.from, y: patch.y.to })
        and points.has(Point { x: patch.x.to, y: patch.y.from })
        and points.has(Point { x: patch.x.to, y: patch.y.to })
    }
}

// The way from a burden's center to a point.
spec fn arm(burden: Burden, point: Point) -> Direction {
  opaque

  Direction { x: burden.ng * point.x - burden.x_moment, y: burden.ng * point.y - burden.y_moment }
}

// This is positive if `to` is less than half a turn counterclockwise from `from`.
spec fn turn(from: Direction, to: Direction) -> Int {
  opaque

  from.x * to.y - from.y * to.x
}

spec fn along(toward: Direction, way: Direction) -> Int {
  opaque

  toward.x * way.x + toward.y * way.y
}

spec fn is_followed(burden: Burden, from: Point, points: [Point]) -> Bool {
  not is_direction(arm(burden, from))
    or any to in points { turn(arm(burden, from), arm(burden, to)) > 0 }
}

// A corner that has none further around is on an edge that the burden can fall over.
proof fn open_ring_tips(burden: Burden, patches: [Rect], points: [Point]) {
  require are_corners(points, patches), any from in points { not is_followed(burden, from, points) }
  claim not is_held_all_around(burden, patches)

  if points.first_where(from => not is_followed(burden, from, points)) is some(from) {
    last = arm(burden, from)
    toward = Direction { x: -last.y, y: last.x }
    prove every patch in patches { not reaches_past(patch, burden, toward) } by {
      far = furthest_corner(patch, burden, toward)
      prove along(toward, arm(burden, far)) == turn(last, arm(burden, far))
    }
  }
}

spec fn furthest_corner(patch: Rect, burden: Burden, toward: Direction) -> Point {
  claim reaches_past(patch, burden, toward) == (along(toward, arm(burden, result)) > 0)

  Point {
    x: if toward.x > 0 { patch.x.to } else { patch.x.from },
    y: if toward.y > 0 { patch.y.to } else { patch.y.from },
  }
}

proof fn corner_reaches(point: Point, patch: Rect, burden: Burden, toward: Direction) {
  require burden.ng > 0, patch.has_area(), is_corner(point, patch)
  require along(toward, arm(burden, point)) > 0
  claim reaches_past(patch, burden, toward)
}

// If every corner has another further around, they can't all be on one side of the center.
proof fn closed_ring_holds(burden: Burden, patches: [Rect], points: [Point], toward: Direction) {
  require burden.ng > 0, patches.size > 0, every patch in patches { patch.has_area() }
  require are_corners(points, patches), is_direction(toward)
  require every from in points { is_followed(burden, from, points) }
  claim any patch in patches { reaches_past(patch, burden, toward) }

  a = Point { x: patches[0].x.from, y: patches[0].y.from }
  b = Point { x: patches[0].x.to, y: patches[0].y.from }
  if points.first_where(point => along(toward, arm(burden, point)) > 0) is some(point) {
    if patches.first_where(patch => is_corner(point, patch)) is some(patch) {
      corner_reaches(point, patch, burden, toward)
    }
  } else {
    half_turn_ends(burden, points, toward, if is_direction(arm(burden, a)) { a } else { b })
  }
}

// Corners that are all within a half turn have a last one.
proof fn half_turn_ends(burden: Burden, points: [Point], toward: Direction, start: Point) {
  require is_direction(toward), points.has(start), is_direction(arm(burden, start))
  require every point in points { along(toward, arm(burden, point)) <= 0 }
  claim any from in points { not is_followed(burden, from, points) }

  from = last_behind(burden, points, toward) else start
  if points.first_where(to => turn(arm(burden, from), arm(burden, to)) > 0) is some(next) {
    turn_sides(toward, arm(burden, from), arm(burden, next))
    prove every to in points { turn(arm(burden, next), arm(burden, to)) <= 0 } by {
      if turn(arm(burden, next), arm(burden, to)) > 0 {
        turn_sides(toward, arm(burden, next), arm(burden, to))
      }
    }
  }
}

// Of the points that are strictly behind the center, this is the one that's furthest around.
spec fn last_behind(burden: Burden, points: [Point], toward: Direction) -> Point? {
  claim if result is some(last) { points.has(last) and along(toward, arm(burden, last)) < 0 }
  claim every point in points {
    if along(toward, arm(burden, point)) < 0 {
      result is some(last) and turn(arm(burden, last), arm(burden, point)) <= 0
    }
  }

  point = points.last() else return none
  earlier = points[..points.size - 1]
  before = last_behind(burden, earlier, toward)
  if along(toward, arm(burden, point)) >= 0 { return before }
  prove turn(arm(burden, point), arm(burden, point)) == 0
  last = before else return point
  if turn(arm(burden, last), arm(burden, point)) <= 0 { return last }
  prove every other in earlier {
    if along(toward, arm(burden, other)) < 0 { turn(arm(burden, point), arm(burden, other)) <= 0 }
  } by {
    turns_add_up(toward, arm(burden, other), arm(burden, last), arm(burden, point))
  }

  point
}

proof fn turns_add_up(toward: Direction, a: Direction, b: Direction, c: Direction) {
  require along(toward, a) < 0, along(toward, b) < 0, along(toward, c) < 0
  require turn(b, a) <= 0, turn(b, c) > 0
  claim turn(c, a) <= 0

  prove along(toward, b) * turn(c, a)
    == along(toward, c) * turn(b, a) - along(toward, a) * turn(b, c)
}

// What a turn between two arms says about those that are exactly sideways.
proof fn turn_sides(toward: Direction, from: Direction, to: Direction) {
  require is_direction(toward), along(toward, from) <= 0, along(toward, to) <= 0, turn(from, to) > 0
  claim along(toward, from) < 0 or along(toward, to) < 0
  claim if along(toward, to) == 0 { turn(toward, to) < 0 }
  claim if along(toward, from) == 0 { turn(toward, from) > 0 }
  claim is_direction(to)

  prove along(toward, toward) * turn(from, to)
    == along(toward, from) * turn(toward, to) - along(toward, to) * turn(toward, from)
}
