// Upright boxes and their footprints, in whole millimeters. Seen from the front of the pallet, x
// runs to the right, y runs to the back and z runs up from the deck.

// The stretch of one axis between two points.
pub data Span { from: Int, to: Int }

pub data Point { x: Int, y: Int }
pub data Rect { x: Span, y: Span }
pub data Block { x: Span, y: Span, z: Span }

pub fn Span.length(self) -> Int { @to - @from }

// Spans that only meet at an end don't overlap.
pub fn Span.overlaps(self, other: Span) -> Bool { @from < other.to and other.from < @to }

// Returns the clear distance between two spans, which is 0 if they meet or overlap.
pub fn Span.gap_to(self, other: Span) -> Int { max(0, max(other.from - @to, @from - other.to)) }

pub fn Span.shared_with(self, other: Span) -> Span {
  Span { from: max(@from, other.from), to: min(@to, other.to) }
}

pub fn Rect.area(self) -> Int { @x.length() * @y.length() }

pub spec fn Rect.has_area(self) -> Bool { @x.from < @x.to and @y.from < @y.to }

pub fn Rect.corners(self) -> List<Point> {
  [
    Point { x: @x.from, y: @y.from },
    Point { x: @x.from, y: @y.to },
    Point { x: @x.to, y: @y.from },
    Point { x: @x.to, y: @y.to },
  ]
}

// Returns none if the two have no area in common, as when they only share an edge.
pub fn Rect.shared_with(self, other: Rect) -> Rect? {
  shared = Rect { x: @x.shared_with(other.x), y: @y.shared_with(other.y) }
  if shared.x.from < shared.x.to and shared.y.from < shared.y.to { shared } else { none }
}

pub fn Block.footprint(self) -> Rect { Rect { x: @x, y: @y } }

// Whether any of this block is straight above the other, however far.
pub fn Block.is_above(self, other: Block) -> Bool {
  @z.from >= other.z.to and @x.overlaps(other.x) and @y.overlaps(other.y)
}

pub fn Block.overlaps(self, other: Block) -> Bool {
  @z.overlaps(other.z) and @x.overlaps(other.x) and @y.overlaps(other.y)
}
