// Rounds the places that a picker is told to whole centimeters, wherever that's safe. A place is
// often a snug one, and a few millimeters can make a carton overhang or run into its neighbor.
import ./moves { Move, is_fix }
import ./plan { Offset, Plan, Rules }

pub const mm_per_cm = 10

// Returns the move as the picker is told it.
pub fn rounded_fix(move: Move, plan: Plan, rules: Rules) -> Move {
  tries = [
    Move { ..move, x_mm: nearest_cm(move.x_mm), y_mm: nearest_cm(move.y_mm) },
    Move { ..move, x_mm: nearest_cm(move.x_mm) },
    Move { ..move, y_mm: nearest_cm(move.y_mm) },
  ]

  for told in tries {
    if told == move { continue }
    if is_fix(told, plan, rules) and keeps_height(told, told.applied_to(plan)) { return told }
  }

  move
}

// The result is still in millimeters. A half goes away from the edge.
fn nearest_cm(mm: Offset) -> Offset {
  mm.sign() * ((mm.abs() + mm_per_cm / 2) / mm_per_cm * mm_per_cm)
}

// Whether the moved carton touches something. If all its floors were a little lower, within the
// contact gap, it would end up lower than the place that was checked.
fn keeps_height(move: Move, after: Plan) -> Bool {
  carton =
    after.cartons.first_where(each => each.id == move.carton) else panic("a move keeps its carton")
  move.z_mm == 0
    or after.cartons.any(
      floor => floor.block().z.to == move.z_mm and carton.block().is_above(floor.block())
    )
}
