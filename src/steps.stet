// Decides whether some steps safely restack a plan. The search for steps only proposes, and this
// has the last word.
import ./faults { Fault }
import ./judging { judge }
import ./moves { Move }
import ./plan { Carton, Plan, Rules }

// All the taking off comes first. A move is from where its carton was in the plan as given.
pub data Steps { take_off: List<Text>, put_back: List<Move> }

pub fn Steps.count(self) -> Int { @take_off.size + @put_back.size }

// Returns the pallet as it is once this many of the steps are done.
pub fn Steps.stage(self, plan: Plan, done: Size) -> Plan {
  off = @take_off.first_items(done)
  back = @put_back.first_items(done - off.size)
  var cartons = List<Carton>()
  for carton in plan.cartons {
    if not off.has(carton.id) {
      cartons.push(carton)
    } else if back.first_where(move => move.carton == carton.id) is some(move) {
      cartons.push(move.place(carton))
    }
  }

  Plan { pallet: plan.pallet, cartons }
}

pub fn Steps.applied_to(self, plan: Plan) -> Plan { @stage(plan, @count()) }

// In the order that they came off.
pub fn Steps.left_off(self) -> List<Text> {
  @take_off.filter(id => not @put_back.any(move => move.carton == id))
}

// Whether a picker can take every step safely, and the plan then passes.
pub fn is_restack(steps: Steps, plan: Plan, rules: Rules) -> Bool {
  for done in 0..steps.count() {
    if not can_take_next(steps, done, plan, rules) { return false }
  }

  judge(steps.applied_to(plan), rules).faults.is_empty()
}

fn can_take_next(steps: Steps, done: Size, plan: Plan, rules: Rules) -> Bool {
  before = steps.stage(plan, done)
  after = steps.stage(plan, done + 1)
  is_in_reach = if done < steps.take_off.size {
    is_lifted(steps.take_off[done], before, after)
  } else {
    // Putting a carton down is lifting it, backward.
    is_lifted(steps.put_back[done - steps.take_off.size].carton, after, before)
  }

  is_in_reach
    and after.problem(rules) is none
    and newly_in_danger(judge(before, rules).faults, judge(after, rules).faults) is none
}

// Whether the carton is on the one pallet, with nothing above it, and isn't on the other.
fn is_lifted(id: Str, on: Plan, off: Plan) -> Bool {
  carton = on.cartons.first_where(each => each.id == id) else return false
  not on.cartons.any(other => other.block().is_above(carton.block()))
    and not off.cartons.any(other => other.id == id)
}

// Returns the highest carton that's crushed, unsupported or tipping, and wasn't so before.
pub fn newly_in_danger(before: [Fault], after: [Fault]) -> Text? {
  fault = try after.last_where(now => is_new_danger(now, before))
  fault.cartons()[0]
}

fn is_new_danger(fault: Fault, before: [Fault]) -> Bool {
  match fault {
    :crushed(now) => not before.any(was => was is :crushed(f) and f.carton == now.carton)
    :unsupported(now) => not before.any(was => was is :unsupported(f) and f.carton == now.carton)
    :tipping(now) => not before.any(was => was is :tipping(f) and f.carton == now.carton)
    :overhang(_) | :too_tall(_) | :too_close(_) | :above(_) | :off_center(_) => false
  }
}
