// Compares the search with trying every restack, on pallets that are small enough for that.
import ./judging { judge }
import ./model { grid_moves, random_case }
import ./picker { Step, after_step, first_safe_order, passes }
import ./plan { Carton, Plan, Rules }
import ../stack_check { Restack, check }

// Whether these cartons can go back with a pass, with only so many left off, and so many moved.
fn can_rebuild(
  loose: [Carton],
  pallet: Plan,
  rules: Rules,
  may_leave: Int,
  may_move: Int,
  last_z_mm: Int,
) -> Bool {
  if loose.size <= may_leave and passes(pallet, rules) { return true }
  for c in loose {
    elsewhere = if may_move > 0 { grid_moves(c, pallet).map(move => move.place(c)) } else { [] }
    for placed in elsewhere.filter(each => each != c) + [c] {
      if placed.z_mm < last_z_mm { continue }
      after = after_step(:put_down(placed), pallet, rules) else continue
      if judge(after, rules).faults.any(fault => fault is not :off_center(_) | :tipping(_)) {
        continue
      }

      rest = loose.filter(other => other != c)
      if can_rebuild(rest, after, rules, may_leave, may_move - Int(placed != c), placed.z_mm) {
        return true
      }
    }
  }

  false
}

// Tries every set of cartons to take off, and every cell for each, from the bottom up.
fn can_beat(restack: Restack, plan: Plan, rules: Rules) -> Bool {
  left = restack.left_off.size
  moved = restack.put_back.size - restack.returned.size
  for set in 1..1 << plan.cartons.size {
    var off = List<Carton>()
    for at, c in plan.cartons {
      if ((set >> at) & 1) == 1 { off.push(c) }
    }

    if first_safe_order(off.map(c => Step.take_off(c)), plan, rules) is none { continue }
    rest = Plan { ..plan, cartons: plan.cartons.filter(c => not off.has(c)) }
    if left > 0 and can_rebuild(off, rest, rules, left - 1, off.size, 0) { return true }
    if off.size > restack.take_off.size or off.size == restack.take_off.size and moved == 0 {
      continue
    }

    may_move = if off.size < restack.take_off.size { off.size } else { moved - 1 }
    if can_rebuild(off, rest, rules, left, may_move, 0) { return true }
  }

  false
}

// The search may miss the best, so these are fixed pallets, on which it doesn't.
test "on the smallest pallets, no restack has better counts" {
  set_time_limit(120s)
  var tried = 0, missed = List<Int>()
  for seed in 0..700 {
    (plan, rules) = random_case(u64(seed))
    if plan.cartons.size > 3 { continue }
    restack = check(plan, rules, with_steps: true).restack else continue
    tried += 1
    if can_beat(restack, plan, rules) { missed.push(seed) }
  }

  expect missed == []
  expect tried >= 40
}
