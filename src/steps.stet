// Decides whether some steps safely restack a plan. The search for steps only proposes, and this
// has the last word.
part proofs/steps

import ./faults { Fault, is_old }
import ./following {
  are_distinct, comes_from, harms_none, is_crushed, is_on, is_out_of_danger, is_safely_borne,
  is_sound_below, is_stage, is_tipping, is_top_of, is_unsupported, loses_none,
}
import ./judging { Judgment, judge }
import ./laws { are_thicker_than, can_be_judged, is_supported }
import ./moves { Move }
import ./plan { Carton, Plan, Rules }

// All the taking off comes first. A move is from where its carton was in the plan as given.
pub data Steps { take_off: List<Text>, put_back: List<Move> }

pub fn Steps.count(self) -> Int { @take_off.size + @put_back.size }

// Returns the pallet as it is once this many of the steps are done.
pub fn Steps.stage(self, plan: Plan, done: Size) -> Plan {
  claim is_stage(result, plan, @off_by(done), @back_by(done))

  off = @take_off.first_items(done)
  staged(plan, off, @put_back.first_items(done - off.size))
}

// This sees only the steps that are done, which shows that a stage doesn't depend on later ones.
fn staged(plan: Plan, off: [Text], back: [Move]) -> Plan {
  claim is_stage(result, plan, off, back)

  var cartons = List<Carton>()
  for carton in plan.cartons {
    if not off.has(carton.id) {
      cartons.push(carton)
    } else if back.first_where(move => move.carton == carton.id) is some(move) {
      cartons.push(move.place(carton))
    }
  }

  Plan { pallet: plan.pallet, cartons }
}

pub fn Steps.applied_to(self, plan: Plan) -> Plan { @stage(plan, @count()) }

// In the order that they came off.
pub fn Steps.left_off(self) -> List<Text> {
  claim every id: Text {
    result.has(id) == (@take_off.has(id) and every move in @put_back { move.carton != id })
  }

  claim if are_distinct(@take_off) { are_distinct(result) }

  @take_off.filter(id => not @put_back.any(move => move.carton == id))
}

// The cartons that go back just where they were.
pub fn Steps.returned(self, plan: Plan) -> List<Text> {
  @put_back
    .filter(move => {
      plan.cartons.any(carton => carton.id == move.carton and move.place(carton) == carton)
    })
    .map(move => move.carton)
}

// The cartons that have come off once this many steps are done, and the moves that have been made.
pub spec fn Steps.off_by(self, done: Int) -> [Text] { @take_off[..done.clamp(0, @take_off.size)] }

pub spec fn Steps.back_by(self, done: Int) -> [Move] {
  @put_back[..(done - @take_off.size).clamp(0, @put_back.size)]
}

// The next step takes its carton from the top of the pallet, or puts it there.
pub spec fn Steps.is_in_reach(self, done: Int, before: Plan, after: Plan) -> Bool {
  if @take_off.get(done) is some(id) { return is_top_of(id, before, after) }
  @put_back.get(done - @take_off.size) is some(move) and is_top_of(move.carton, after, before)
}

// If the next step puts a carton down, none that then bears its weight is in danger.
pub spec fn Steps.loads_safely(self, done: Int, after: Plan, rules: Rules, now: Judgment) -> Bool {
  move = @put_back.get(done - @take_off.size) else return true
  is_safely_borne(move.carton, after, rules, now)
}

// What makes a step safe, for the one that comes after `done` others. It doesn't have the picker
// reach under a carton, it makes none crushed, unsupported or tipping, and it puts no weight on one
// that then is. Like any claim, it says nothing about a call that panics, which is why it has
// `returns`.
pub spec fn Steps.is_safe_step(self, done: Int, plan: Plan, rules: Rules) -> Bool {
  opaque

  if not (0 <= done < @count()) { return false }
  if @stage(plan, done) returns before
      and @stage(plan, done + 1) returns after
      and judge(before, rules) returns was
      and judge(after, rules) returns now {
    @is_in_reach(done, before, after)
      and harms_none(before, after, rules, was, now)
      and @loads_safely(done, after, rules, now)
  }
}

pub spec fn Steps.are_safe(self, plan: Plan, rules: Rules) -> Bool {
  every done in 0..@count() { @is_safe_step(done, plan, rules) }
}

// Whether a picker can take every step safely, and the plan then passes.
pub fn is_restack(steps: Steps, plan: Plan, rules: Rules) -> Bool {
  claim if result and can_be_judged(plan, rules) { steps.are_safe(plan, rules) }

  claim if result and can_be_judged(plan, rules) {
    loses_none(plan, steps.applied_to(plan), steps.left_off())
  }

  claim if result {
    finished = steps.applied_to(plan)
    can_be_judged(finished, rules) and judge(finished, rules).faults.is_empty()
  }

  for done in 0..steps.count() {
    invariant every k in 0..min(done, steps.take_off.size) { steps.takes_anew(k, plan) }

    if not can_take_next(steps, done, plan, rules) { return false }
  }

  finished = steps.applied_to(plan)
  finished.problem(rules) is none and judge(finished, rules).faults.is_empty()
}

pub fn can_take_next(steps: Steps, done: Size, plan: Plan, rules: Rules) -> Bool {
  claim if result and can_be_judged(plan, rules) { steps.is_safe_step(done, plan, rules) }
  claim if result and done < steps.take_off.size { steps.takes_anew(done, plan) }

  before = steps.stage(plan, done)
  after = steps.stage(plan, done + 1)
  if done < steps.take_off.size {
    can_take_off(steps.take_off[done], before, after, rules)
  } else {
    can_put_down(steps.put_back[done - steps.take_off.size].carton, before, after, rules)
  }
}

fn can_take_off(id: Str, before: Plan, after: Plan, rules: Rules) -> Bool {
  if not is_lifted(id, before, after) or after.problem(rules) is not none { return false }
  is_harmless(before, after, rules, judge(after, rules))
}

fn can_put_down(id: Str, before: Plan, after: Plan, rules: Rules) -> Bool {
  // Putting a carton down is lifting it, backward.
  if not is_lifted(id, after, before) or after.problem(rules) is not none { return false }
  now = judge(after, rules)
  is_harmless(before, after, rules, now) and has_sound_bearers(id, after, rules, now)
}

// `now` is the judgment of `after`.
fn is_harmless(before: Plan, after: Plan, rules: Rules, now: Judgment) -> Bool {
  proved require can_be_judged(after, rules)
  proved require now.is_true_to(after, rules) and now.names_all_that_fall(after, rules)
  claim if result and are_thicker_than(before.cartons, rules.contact_gap_mm) {
    harms_none(before, after, rules, judge(before, rules), now)
  }

  was = judge(before, rules)
  if newly_in_danger(was.faults, now.faults) is not none { return false }
  prove if are_thicker_than(before.cartons, rules.contact_gap_mm) {
    harms_none(before, after, rules, was, now)
  } by {
    old_dangers_harm_none(before, after, rules, was, now)
  }

  true
}

// `now` is the judgment of `plan`.
fn has_sound_bearers(id: Str, plan: Plan, rules: Rules, now: Judgment) -> Bool {
  proved require now.is_true_to(plan, rules) and now.names_all_that_fall(plan, rules)
  claim if result { is_safely_borne(id, plan, rules, now) }

  if bearer_in_danger(id, now) is not none { return false }
  proof unnamed_bearers_are_sound(id, now.stack.bearing(id), plan, rules, now)
  true
}

// Whether the carton is on the one pallet, with nothing above it, and isn't on the other.
fn is_lifted(id: Str, on: Plan, off: Plan) -> Bool {
  claim if result { is_top_of(id, on, off) }

  carton = on.cartons.first_where(each => each.id == id) else return false
  not on.cartons.any(other => other.block().is_above(carton.block()))
    and not off.cartons.any(other => other.id == id)
}

// Returns the highest carton that's crushed, unsupported or tipping, and wasn't so before.
pub fn newly_in_danger(before: [Fault], after: [Fault]) -> Text? {
  claim if result is none {
    every fault in after { is_old(fault, before) }
  }

  fault = try after.last_where(now => now.is_new_danger(before))
  fault.carton()
}

// Returns the highest carton that bears this one's weight, and is crushed, unsupported or tipping.
pub fn bearer_in_danger(id: Str, now: Judgment) -> Text? {
  claim if result is none { are_unnamed(now.stack.bearing(id), now) }

  bears = now.stack.bearing(id)
  for at, carton in reverse now.stack.cartons {
    if bears[at] and now.faults.any(fault => fault.is_danger_to(carton.id)) { return carton.id }
  }

  none
}
