// Plans and rules for the other tests to start from.
import ./plan { Carton, Pallet, Plan, Rules }

// Rules that forbid as little as possible, so that a test can tighten the one that it's about.
pub fn lax_rules() -> Rules {
  Rules {
    goods: ["food", "cleaning", "paper"],
    min_support_percent: 0,
    max_overhang_mm: 100_000,
    max_off_center_mm: 100_000,
  }
}

// A carton of food that's 400 mm wide, 400 mm deep and 200 mm tall, unless the test says otherwise.
pub fn carton(
  id: Str,
  x: Int,
  y: Int,
  z: Int,
  width: Int = 400,
  depth: Int = 400,
  height: Int = 200,
  weight: Int = 1000,
  max_load: Int = 1_000_000,
  goods: Str = "food",
) -> Carton {
  Carton {
    id,
    goods,
    x_mm: x,
    y_mm: y,
    z_mm: z,
    width_mm: width,
    depth_mm: depth,
    height_mm: height,
    weight_g: weight,
    max_load_g: max_load,
  }
}

pub fn plan_of(cartons: [Carton], width: Int = 1200, depth: Int = 800) -> Plan {
  Plan { pallet: Pallet { width_mm: width, depth_mm: depth }, cartons }
}
