// Reads the places off a report's printed lines, and follows those instead of its exact ones.
import ./drawn { tipping_tray, uneven_case }
import ./model { named, top }
import ./moves { Move, is_fix }
import ./picker { Step, after_step, expect_sound, is_over, passes }
import ./plan { Plan, Rules }
import ../slow/pallets { full_pallet }
import ../stack_check { Fix, Report, check }
import ../wording { instructions }

fn to_whole_cm(mm: Int) -> Int {
  ((F64(mm) / 10.0).round().to_int() else panic("too far")) * 10
}

// Reads a distance off a line, in millimeters.
fn measured(line: Str, side: Str) -> Int {
  words = line.cut_text(" the {side} edge").0.words().list()
  match words.reversed()[..] {
    ["with", "flush", ..] => 0
    ["from", "in", unit, number, ..] => in_mm(number, unit)
    ["past", unit, number, ..] => -in_mm(number, unit)
    else => panic("no distance")
  }
}

fn in_mm(number: Str, unit: Str) -> Int {
  count = number.to_int() else panic("not a whole number")
  expect count > 0 and (unit == "cm" or unit == "mm" and count % 10 != 0)
  if unit == "cm" { count * 10 } else { count }
}

// Returns the move that a picker makes on reading the line.
fn as_read(line: Str, fix: Fix) -> Move {
  exact = fix.move
  if line.ends_with(" back where it was.") { return exact }
  move = Move { ..exact, x_mm: measured(line, "left"), y_mm: measured(line, "front") }
  expect move.x_mm == exact.x_mm or move.x_mm == to_whole_cm(exact.x_mm)
  expect move.y_mm == exact.y_mm or move.y_mm == to_whole_cm(exact.y_mm)
  move
}

// Whether a picker can follow the report safely to a pass, with these places for its own.
fn works(moves: [Move], report: Report, plan: Plan, rules: Rules) -> Bool {
  var pallet = copy plan, returned = List<Text>()
  if report.restack is some(restack) {
    returned = restack.returned
    steps = restack.take_off.map(id => Step.take_off(named(id, plan)))
      + moves.map(move => Step.put_down(move.place(named(move.carton, plan))))
    for step in steps { pallet = after_step(step, pallet, rules) else return false }
  } else {
    if not is_fix(moves[0], plan, rules) { return false }
    pallet = moves[0].applied_to(plan)
  }

  passes(pallet, rules) and moves.all(move => {
    moved = named(move.carton, pallet)
    returned.has(move.carton)
      or move.z_mm == 0
      or pallet.cartons.any(floor => top(floor) == move.z_mm and is_over(moved, floor))
  })
}

// Returns the moves that the report's lines give, having checked that they work, and that no more
// of their distances could be in centimeters. Those that go back where they were are left out.
fn expect_well_worded(plan: Plan, rules: Rules) -> List<Move> {
  report = check(plan, rules, with_steps: true)
  fixes: List<Fix> = if report.fix is some(fix) {
    [fix]
  } else {
    report.restack?.put_back else return []
  }

  lines = instructions(report).filter(line => line.starts_with("Fix: ") or line.contains(". Put "))
  expect lines.size == fixes.size
  moves = List.filled_by(lines.size, at => as_read(lines[at], fixes[at]))
  expect works(moves, report, plan, rules)

  var all_rounded = copy moves, placed = List<Move>()
  for at, move in moves {
    if lines[at].ends_with(" back where it was.") { continue }
    placed.push(move)
    (x_mm, y_mm) = (to_whole_cm(move.x_mm), to_whole_cm(move.y_mm))
    all_rounded[at] = Move { ..move, x_mm, y_mm }
    for rounded in [Move { ..move, x_mm }, Move { ..move, y_mm }] {
      expect rounded == move
        or not works(moves[..at] + [rounded] + moves[at + 1..], report, plan, rules)
    }
  }

  expect all_rounded == moves or not works(all_rounded, report, plan, rules)
  placed
}

test "a picker who goes by the words ends with a pass, and is told centimeters where they'd do" (
  seed: u64,
) {
  set_time_limit(120s)
  (plan, rules) = uneven_case(seed)
  _ = expect_well_worded(plan, rules)
}

test "the words for a full pallet of odd sizes work, and need both units" {
  set_time_limit(120s)
  (plan, rules) = full_pallet(25, :odd, each(50, 75), 1)
  distances = expect_well_worded(plan, rules).flat_map(move => [move.x_mm, move.y_mm])
  expect distances.any(mm => mm % 10 != 0) and distances.any(mm => mm > 0 and mm % 10 == 0)
}

test "no step, exact or as it's worded, puts weight on a tray that then tips" (seed: u64) {
  set_time_limit(120s)
  (plan, rules) = tipping_tray(seed)
  restack = check(plan, rules, with_steps: true).restack else return
  expect_sound(restack, plan, rules)
  _ = expect_well_worded(plan, rules)
}
