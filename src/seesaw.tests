import ./forecast { Forecast }
import ./judging { judge }
import ./plan { Plan }
import ./samples { carton, lax_rules }
import ./spots { find_spots }
import ./statics { leaning_stacks }

// Tries a heavy carton in every place on some stacks that tip. Returns how many of those stand.
fn compare_with_judge(seed: u64) -> Int {
  rules = lax_rules()
  weight = carton("weight", 0, 0, 0, width: 20, depth: 10, height: 10, weight: 5000)
  var standing = 0
  for plan in leaning_stacks(seed).last_items(3) {
    rest = judge(plan, rules)
    seesaws = Forecast(weight, rest, may_weigh_down: true).seesaws
    for spot in find_spots(weight, rest.stack, rules, false) {
      placed = spot.move.place(weight)
      at_fault = judge(Plan { ..plan, cartons: plan.cartons + [placed] }, rules).faults
        .flat_map(fault => fault.cartons())
      for seesaw in seesaws {
        if at_fault.is_empty() {
          expect seesaw.could_level(spot, weight, rest)
          standing += 1
        } else if at_fault == [rest.stack.cartons[seesaw.at].id] and spot.roofs.is_empty() {
          expect not seesaw.could_level(spot, weight, rest)
        }
      }
    }
  }

  standing
}

test "a counterweight is ruled out exactly where the carton would still tip" (seed: u64) {
  set_time_limit(120s)
  _ = compare_with_judge(seed)
}

test "the stacks include many that a counterweight would level" {
  expect List.filled_by(40, seed => compare_with_judge(u64(seed))).sum() >= 100
}
