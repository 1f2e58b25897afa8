// Weights that know where their center is.
import ./equilibrium { Burden, no_burden, own_weight }
import ./geometry { Rect }
import ./plan { Carton }

// They're in nanograms, so that even one gram can be divided finely.
const ng_per_gram = 1_000_000_000

// Some weights taken together. Its center is at (x_moment, y_moment) divided by ng, in millimeters,
// which is left undivided so that it stays exact.
pub data Mass { ng: i128 = 0, x_moment: i128 = 0, y_moment: i128 = 0 }

pub fn Mass.of(carton: Carton) -> Mass {
  claim result.burden() == own_weight(carton)

  Mass.centered_on(carton.block().footprint(), i128(carton.weight_g) * ng_per_gram)
}

pub fn Mass.centered_on(rect: Rect, ng: i128) -> Mass {
  Mass {
    ng,
    x_moment: ng * (rect.x.from + rect.x.to) / 2,
    y_moment: ng * (rect.y.from + rect.y.to) / 2,
  }
}

pub fn Mass.shifted(self, x_moment: i128, y_moment: i128) -> Mass {
  @plus(Mass { x_moment, y_moment })
}

pub fn Mass.plus(self, other: Mass) -> Mass {
  Mass {
    ng: @ng + other.ng,
    x_moment: @x_moment + other.x_moment,
    y_moment: @y_moment + other.y_moment,
  }
}

pub fn Mass.minus(self, other: Mass) -> Mass {
  @plus(Mass { ng: -other.ng, x_moment: -other.x_moment, y_moment: -other.y_moment })
}

pub fn Mass.total(parts: [Mass]) -> Mass {
  claim result.burden() == total_burden(parts)

  var total = Mass {}
  for part in parts { total = total.plus(part) }

  total
}

pub spec fn Mass.burden(self) -> Burden {
  Burden { ng: @ng, x_moment: @x_moment, y_moment: @y_moment }
}

pub spec fn total_burden(parts: [Mass]) -> Burden {
  last = parts.last() else return no_burden()
  total_burden(parts[..parts.size - 1]).plus(last.burden())
}
