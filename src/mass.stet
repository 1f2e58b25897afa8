// Weights that know where their center is.
import ./plan { Carton }

// They're in nanograms, so that even one gram can be divided finely.
const ng_per_gram = 1_000_000_000

// Some weights taken together. Its center is at (x_moment, y_moment) divided by ng, in millimeters,
// which is left undivided so that it stays exact.
pub data Mass { ng: i128 = 0, x_moment: i128 = 0, y_moment: i128 = 0 }

pub fn Mass.of(carton: Carton) -> Mass {
  ng = i128(carton.weight_g) * ng_per_gram
  Mass {
    ng,
    x_moment: ng / 2 * (2 * carton.x_mm + carton.width_mm),
    y_moment: ng / 2 * (2 * carton.y_mm + carton.depth_mm),
  }
}

pub fn Mass.plus(self, other: Mass) -> Mass {
  Mass {
    ng: @ng + other.ng,
    x_moment: @x_moment + other.x_moment,
    y_moment: @y_moment + other.y_moment,
  }
}

pub fn Mass.total(parts: [Mass]) -> Mass {
  var total = Mass {}
  for part in parts { total = total.plus(part) }
  total
}
