// Plans and rules for the other tests to start from.
import ./moves { Move }
import ./plan { Carton, Pallet, Plan, Rules }

// Rules that forbid as little as possible, so that a test can tighten the one that it's about.
pub fn lax_rules() -> Rules {
  Rules {
    goods: ["food", "cleaning", "paper"],
    min_support_percent: 0,
    max_overhang_mm: 100_000,
    max_off_center_mm: 100_000,
  }
}

// A carton of food that's 400 mm wide, 400 mm deep and 200 mm tall, unless the test says otherwise.
pub fn carton(
  id: Str,
  x: Int,
  y: Int,
  z: Int,
  width: Int = 400,
  depth: Int = 400,
  height: Int = 200,
  weight: Int = 1000,
  max_load: Int = 1_000_000,
  goods: Str = "food",
) -> Carton {
  Carton {
    id,
    goods,
    x_mm: x,
    y_mm: y,
    z_mm: z,
    width_mm: width,
    depth_mm: depth,
    height_mm: height,
    weight_g: weight,
    max_load_g: max_load,
  }
}

pub fn plan_of(cartons: [Carton], width: Int = 1200, depth: Int = 800) -> Plan {
  Plan { pallet: Pallet { width_mm: width, depth_mm: depth }, cartons }
}

// Rules like a real warehouse's, except that any load is near enough to the center.
pub fn snug_rules(min_support_percent: Int = 75) -> Rules {
  Rules { ..lax_rules(), min_support_percent, max_overhang_mm: 0 }
}

// The soup sticks out. The tray tips if it holds the peas without the beans.
pub fn loaded_tray() -> Plan {
  plan_of(
    [
      carton("soup", -20, 0, 0, weight: 5000),
      carton("tray", 0, 0, 200, width: 600, height: 50),
      carton("beans", 0, 0, 250, width: 200, weight: 10_000, max_load: 0),
      carton("peas", 400, 0, 250, width: 200, weight: 8000, max_load: 0),
    ],
    600,
    400,
  )
}

pub fn move_to(id: Str, x_mm: Int, y_mm: Int, z_mm: Int) -> Move {
  Move { carton: id, x_mm, y_mm, z_mm }
}
