// Uses the library as another program would: by its name, and so with only what it makes public.
import json
import stack_check { Carton, Move, NeverAbove, Pallet, Plan, Report, Rules, check }
import stack_check/wording { instructions }

fn carton(id: Str, z_mm: Int, max_load_g: Int) -> Carton {
  Carton {
    id,
    goods: "food",
    x_mm: 0,
    y_mm: 0,
    z_mm,
    width_mm: 400,
    depth_mm: 400,
    height_mm: 200,
    weight_g: 1000,
    max_load_g,
  }
}

fn rules() -> Rules {
  Rules {
    goods: ["food", "cleaning"],
    min_support_percent: 75,
    max_overhang_mm: 0,
    max_off_center_mm: 200,
    never_above: [NeverAbove { goods: "cleaning", over: "food" }],
  }
}

fn plan_of(cartons: [Carton]) -> Plan {
  Plan { pallet: Pallet { width_mm: 800, depth_mm: 400 }, cartons }
}

test "a caller builds a plan, reads its report and makes the move" {
  plan = plan_of([carton("cereal", 0, 999), carton("cans", 200, 0)])
  report = check(plan, rules())
  expect report.faults is [:crushed(fault)] and fault.under == ["cans"]
  expect instructions(report)[0] == "RESTACK: 2 cartons, 2 kg"

  fix = report.fix else panic("no fix")
  expect fix.move == Move { carton: "cans", x_mm: 400, y_mm: 0, z_mm: 0 }
  expect check(fix.move.applied_to(plan), rules()).verdict == :pass
}

test "a caller reads a plan and rules from JSON, and is told why a plan is refused" {
  sound = json.decode_strict<Plan>(json.encode(plan_of([carton("cans", 0, 0)])))
  expect check(sound, json.decode_strict<Rules>(json.encode(rules()))).verdict == :pass
  expect check(plan_of(sound.cartons + sound.cartons), rules()) fails :repeated_id("cans")
}

test "a caller gets centimeters, but a report that's read back from JSON isn't rounded" {
  report = check(plan_of([Carton { ..carton("cans", 0, 0), x_mm: 247, y_mm: 20 }]), rules())
  line = "Fix: move cans onto the deck, 25 cm in from the left edge and flush with the front edge of the pallet."
  expect instructions(report).last() == line
  expect instructions(json.decode_strict<Report>(json.encode(report))).last()
    == line.replace("25 cm", "247 mm")
}
