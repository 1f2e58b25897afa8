// The terms that the claims about tipping are stated in. Like those in laws.stet, they share
// nothing with the code that they judge.
import ./geometry { Rect }

// A way to face on the deck.
pub spec data Direction { x: Int, y: Int }

// Some weight, in nanograms. Its center is at (x_moment, y_moment) divided by ng.
pub spec data Burden { ng: Int, x_moment: Int, y_moment: Int }

// Whether some of the patch is further in this direction than the burden's center.
pub spec fn reaches_past(patch: Rect, burden: Burden, toward: Direction) -> Bool {
  opaque

  x = if toward.x > 0 { patch.x.to } else { patch.x.from }
  y = if toward.y > 0 { patch.y.to } else { patch.y.from }
  toward.x * (burden.ng * x - burden.x_moment) + toward.y * (burden.ng * y - burden.y_moment) > 0
}

pub spec fn is_direction(toward: Direction) -> Bool { toward.x != 0 or toward.y != 0 }
