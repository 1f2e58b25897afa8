// Puts a report into short lines for a picker.
pub module

import ./src/rounding { mm_per_cm }
import ./stack_check { CartonLoad, Fault, Fix, Report, Restack }

// The first line is the verdict. A restack has one more for each fault, and then the fix, or the
// steps.
pub fn instructions(report: Report) -> List<Text> {
  verdict = match report.verdict {
    :pass => "PASS"
    :restack => "RESTACK"
  }

  var lines: List<Text> = ["{verdict}: {describe_total(report.cartons.size, report.pallet_load_g)}"]
  for fault in report.faults { lines.push("- {describe_fault(fault)}") }
  if report.fix is some(fix) {
    lines.push("Fix: move {describe_move(fix)}")
  } else if report.restack is some(restack) {
    lines.append(describe_restack(restack, report.pallet_load_g))
  } else if report.looked_for_steps {
    lines.push("No safe steps were found. Rebuild around the cartons named above.")
  } else if report.verdict is :restack {
    lines.push("No single move was found that fixes this. Rebuild around the cartons named above.")
  }

  lines
}

fn describe_total(cartons: Int, grams: Int) -> Text {
  "{cartons.with_noun("carton", "cartons")}, {kg(grams)}"
}

// `given_g` is the weight of the plan as given.
fn describe_restack(restack: Restack, given_g: Int) -> List<Text> {
  var steps = restack.take_off.map(id => "Take off {id}.")
  for fix in restack.put_back {
    if restack.returned.has(fix.move.carton) {
      steps.push("Put {fix.move.carton} back where it was.")
    } else {
      steps.push("Put {describe_move(fix)}")
    }
  }

  var lines: List<Text> = ["Steps:"]
  for at, step in steps { lines.push("{at + 1}. {step}") }

  kept_g = restack.plan.cartons.sum(carton => carton.weight_g)
  lines.push("Then it passes: {describe_total(restack.plan.cartons.size, kept_g)}.")
  if not restack.left_off.is_empty() {
    lines.push("Left for another pallet: {listed(restack.left_off)} ({kg(given_g - kept_g)}).")
  }

  lines
}

fn describe_move(fix: Fix) -> Text {
  move = fix.told()
  var text = copy move.carton
  if not fix.from_under.is_empty() { text.add(" from under {listed(fix.from_under)}") }
  text.add(if fix.onto.is_empty() { " onto the deck" } else { " onto {listed(fix.onto)}" })
  if not fix.under.is_empty() { text.add(", under {listed(fix.under)}") }
  if move.is_turned { text.add(", turned a quarter turn") }
  "{text}, {from_edge(move.x_mm, "left")} and {from_edge(move.y_mm, "front")} of the pallet."
}

// Nothing is rounded here, since only `check` knows where that's safe.
fn from_edge(mm: Int, side: Str) -> Text {
  if mm == 0 { return "flush with the {side} edge" }
  distance = if mm % mm_per_cm == 0 { "{mm.abs() / mm_per_cm} cm" } else { "{mm.abs()} mm" }
  "{distance} {if mm > 0 { "in from" } else { "past" }} the {side} edge"
}

fn describe_fault(fault: Fault) -> Text {
  match fault {
    :crushed(f) => "{f.carton} is crushed under {listed(f.under)}: "
      + "it carries {kg(f.load_g)}, limit {kg(f.max_load_g)}."
    :unsupported(f) if f.held_mm2 == 0 => "{f.carton} isn't resting on anything."
    // This rounds down, so that a share just short of the rule doesn't seem to meet it.
    :unsupported(f) => "{f.carton} has {f.held_mm2 * 100 / f.base_mm2}% of its base supported, "
      + "and needs {f.min_support_percent}%."
    :tipping(f) => "{f.carton} would tip: its weight and load aren't over what it stands on."
    :overhang(f) => "{f.carton} overhangs the {f.side.name} edge by {f.overhang_mm} mm, "
      + "limit {f.max_overhang_mm} mm."
    :too_tall(f) => "{f.carton} reaches {f.top_mm} mm high, limit {f.max_height_mm} mm."
    :too_close(f) => "{f.carton} ({f.goods}) must be at least {f.min_gap_mm} mm "
      + "from {listed(f.others)} ({f.other_goods})."
    :above(f) => "{f.carton} ({f.goods}) must not be above {listed(f.others)} ({f.other_goods})."
    :off_center(f) => "{f.carton} pulls the load to the {f.side.name}: "
      + "it's {f.off_center_mm} mm off center, limit {f.max_off_center_mm} mm."
  }
}

pub fn describe_load(load: CartonLoad) -> Text {
  shares = load.rests_on.map(share => "{share.carton} ({kg(share.grams)})")
  footing = if shares.is_empty() { "the pallet" } else { listed(shares) }
  "{load.carton} carries {kg(load.load_g)} of {kg(load.max_load_g)}, and bears on {footing}."
}

// No gram is rounded away, or a load could look the same as the limit that it breaks.
fn kg(grams: Int) -> Text {
  exact = "{grams / 1000}.{(grams % 1000).zero_pad(3)}"
  "{exact.without_trailing_zeros()} kg"
}

fn listed(names: [Text]) -> Text {
  if names.size <= 1 { return names.join("") }
  "{names[..names.size - 1].join(", ")} and {names[names.size - 1]}"
}
