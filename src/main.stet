// The command that drives the library. It exits with 0 for pass, 1 for restack, 2 for input that
// can't be read or judged, and 3 if its output was lost.
import cli
import io
import json { Json }
import stack_check { Plan, Report, Rules, check }
import system
import stack_check/wording

// Judges a pallet's stacking plan, and says how to fix it.
data Options {
  plan: cli.FileOrDash,  // the plan, as JSON, or - for standard input
  rules: cli.File,       // the warehouse's rules, as JSON
  steps: Bool,           // if no single move will do, give the steps of a restack
  loads: Bool,           // also list what each carton carries
  json: Bool,            // print the whole report as JSON
}

Options is cli.Cli { plan as "PLAN", rules as "--rules RULES" }

type BadInput { message: Text }

// Unknown fields are refused, since a rule whose name is misspelled would otherwise be dropped.
fn read_json<T: Json + Owned>(what: Str, path: Path?) -> T {
  source = io.reader_or_stdin(path).read_all() catch e { fail BadInput { message: "{e}" } }
  json.decode_strict<T>(source) catch e { fail BadInput { message: "in the {what}: {e}" } }
}

fn check_files(options: Options) -> Report {
  rules = read_json<Rules>("rules", options.rules.path())
  plan = read_json<Plan>("plan", options.plan.path())
  check(plan, rules, with_steps: options.steps) catch e { fail BadInput { message: "{e}" } }
}

fn render(report: Report, options: Options) -> Text {
  if options.json { return json.pretty(json.encode(report)) }

  var lines = wording.instructions(report)
  if options.loads {
    lines.append(report.cartons.map(load => wording.describe_load(load)))
  }

  lines.join("\n")
}

fn main() -> u8 {
  // A second --rules would otherwise replace the first.
  options = cli.read<Options>("stack-check", reject_repeats: true) catch e { return cli.report(e) }
  report = check_files(options) catch e {
    return io.report(2, "stack-check: {system.unquoted_line(e.message)}")
  }

  io.write_stdout("{render(report, options)}\n") catch e {
    return io.report(3, "stack-check: the output was lost: {e}")
  }

  match report.verdict {
    :pass => 0
    :restack => 1
  }
}
