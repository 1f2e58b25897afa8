// Rounds the places that a picker is told to whole centimeters, wherever that's safe. A place is
// often a snug one, and a few millimeters can make a carton overhang or run into its neighbor.
import ./judging { judge }
import ./laws { can_be_judged }
import ./moves { Move, is_fix, is_safe_fix }
import ./plan { Carton, Offset, Plan, Rules }
import ./stack { is_set_down }
import ./steps { Steps, can_take_next, same_taking_off_is_safe }

pub const mm_per_cm = 10

type Edge = left | front

// A distance that isn't a whole centimeter. `at` is a position in the steps' `put_back`.
data Uneven { at: Size, edge: Edge, mm: Offset }

// Returns the move as the picker is told it.
pub fn rounded_fix(move: Move, plan: Plan, rules: Rules) -> Move {
  claim result == move or is_fix(result, plan, rules)
  claim if result != move and can_be_judged(plan, rules) { is_safe_fix(result, plan, rules) }
  claim result == Move { ..move, x_mm: result.x_mm, y_mm: result.y_mm }

  tries = [
    Move { ..move, x_mm: nearest_cm(move.x_mm), y_mm: nearest_cm(move.y_mm) },
    Move { ..move, x_mm: nearest_cm(move.x_mm) },
    Move { ..move, y_mm: nearest_cm(move.y_mm) },
  ]

  for told in tries {
    if told == move or not is_fix(told, plan, rules) { continue }
    after = told.applied_to(plan)
    if is_set_down(carton_of(told, after), after.cartons) { return told }
  }

  move
}

// Returns the steps as the picker is told them. A carton that goes back where it was isn't shifted.
pub fn rounded_steps(steps: Steps, plan: Plan, rules: Rules) -> Steps {
  claim result.take_off == steps.take_off and result.put_back.size == steps.put_back.size
  claim if result != steps {
    finished = result.applied_to(plan)
    can_be_judged(finished, rules) and judge(finished, rules).faults.is_empty()
  }

  claim if can_be_judged(plan, rules) and steps.are_safe(plan, rules) {
    result.are_safe(plan, rules)
  }

  returned = steps.returned(plan)
  var uneven = List<Uneven>()
  for at, move in steps.put_back {
    if returned.has(move.carton) { continue }
    uneven.push(Uneven { at, edge: :left, mm: move.x_mm })
    uneven.push(Uneven { at, edge: :front, mm: move.y_mm })
  }

  uneven.retain(each => each.mm % mm_per_cm != 0)

  // Following every step for each try would be too slow. So a try is held to how it ends, and to
  // the steps that have gone wrong before. Each round watches more steps, so the rounds come to an
  // end.
  var watched = List<Size>()
  loop {
    told = rounded_where(steps, uneven, plan, trial => {
      ends_well(trial, returned, plan, rules)
        and watched.all(done => can_take_next(trial, done, plan, rules))
    })

    if told == steps { return told }

    unsafe = unsafe_put_backs(told, plan, rules)
    prove if unsafe.is_empty() and can_be_judged(plan, rules) and steps.are_safe(plan, rules) {
      told.are_safe(plan, rules)
    } by {
      same_taking_off_is_safe(steps, told, plan, rules)
    }

    if unsafe.is_empty() { return told }
    watched.append(unsafe)
  }
}

// Returns how many steps come before each. Rounding changes none of the taking off.
fn unsafe_put_backs(steps: Steps, plan: Plan, rules: Rules) -> List<Size> {
  claim if result.is_empty() and can_be_judged(plan, rules) {
    every done in steps.take_off.size..steps.count() { steps.is_safe_step(done, plan, rules) }
  }

  var unsafe = List<Size>()
  for done in steps.take_off.size..steps.count() {
    if not can_take_next(steps, done, plan, rules) { unsafe.push(done) }
  }

  unsafe
}

// Rounds all that it may. Cartons that are lined up may only be able to shift together, and one may
// only have room once its neighbor has shifted.
fn rounded_where(
  steps: Steps,
  uneven: [Uneven],
  plan: Plan,
  is_allowed: fn(Steps) -> Bool,
) -> Steps {
  claim result.take_off == steps.take_off and result.put_back.size == steps.put_back.size
  claim result == steps or is_allowed(result)

  var groups: List<List<Uneven>> = [copy uneven]
  for _, lined_up in uneven.group_by(each => (each.edge, each.mm)) {
    if lined_up.size > 1 { groups.push(lined_up) }
  }

  for each in uneven { groups.push([each]) }

  var told = copy steps, finished = steps.applied_to(plan)
  loop {
    before = copy told
    for group in groups {
      trial = with_rounded(told, group)
      if trial == told { continue }

      // This is a quick way to rule out most of those that would fail.
      if group is [only] and collides(trial.put_back[only.at], plan, finished) { continue }
      if not is_allowed(trial) { continue }
      told = trial
      finished = told.applied_to(plan)
    }

    if told == before { return told }
  }
}

fn with_rounded(take steps: Steps, distances: [Uneven]) -> Steps {
  for each in distances {
    match each.edge {
      :left => steps.put_back[each.at].x_mm = nearest_cm(each.mm)
      :front => steps.put_back[each.at].y_mm = nearest_cm(each.mm)
    }
  }

  steps
}

fn carton_of(move: Move, plan: Plan) -> read Carton {
  plan.cartons.first_where(each => each.id == move.carton)
    else panic("a move names one of the plan's cartons")
}

fn collides(move: Move, given: Plan, finished: Plan) -> Bool {
  block = move.place(carton_of(move, given)).block()
  finished.cartons.any(other => other.block().overlaps(block) and other.id != move.carton)
}

fn ends_well(steps: Steps, returned: [Text], plan: Plan, rules: Rules) -> Bool {
  finished = steps.applied_to(plan)
  finished.problem(rules) is none
    and judge(finished, rules).faults.is_empty()
    and steps.put_back.all(
      move => returned.has(move.carton) or is_set_down(carton_of(move, finished), finished.cartons)
    )
}

// The result is still in millimeters. A half goes away from the edge.
fn nearest_cm(mm: Offset) -> Offset {
  mm.sign() * ((mm.abs() + mm_per_cm / 2) / mm_per_cm * mm_per_cm)
}
