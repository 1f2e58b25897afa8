// Prints README.md's table of restacks. Build it with `stet build slow/measure.stet`, and give it
// the number of pallets to try for each row.
import ./pallets { Sizes, full_pallet }
import ../stack_check { check }

data Tally {
  restacks: Int = 0,
  not_found: Int = 0,
  all_kept: Int = 0,
  left_off: Int = 0,
  taken_off: Int = 0,
  moved: Int = 0,
  slowest: Duration = 0s,
}

fn measure(count: Size, sizes: Sizes, min_support_percent: Int, pallets: Int) -> Tally {
  var tally = Tally {}
  for seed in 0..pallets {
    (plan, rules) = full_pallet(count, sizes, min_support_percent, seed)
    start = Clock.monotonic()
    report = check(plan, rules, with_steps: true)
    tally.slowest = max(tally.slowest, Clock.monotonic() - start)
    if report.restack is some(restack) {
      tally.restacks += 1
      tally.all_kept += Int(restack.left_off.is_empty())
      tally.left_off += restack.left_off.size
      tally.taken_off += restack.take_off.size
      tally.moved += restack.put_back.size - restack.returned.size
    } else if report.looked_for_steps {
      tally.not_found += 1
    }
  }

  tally
}

fn main() {
  pallets = Env.args().first()?.to_int() else 20
  Console.print(
    "| Cartons | Sizes | Support | Steps found | None left off | Left off | Taken off | In a new place | Slowest |"
  )
  Console.print("|-|-|-|-|-|-|-|-|-|")
  for count in [25, 60, 100] {
    for (sizes, support) in [
      (Sizes.same, 75),
      (Sizes.modular, 75),
      (Sizes.odd, 75),
      (Sizes.odd, 50),
    ] {
      tally = measure(count, sizes, support, pallets)
      means = [tally.left_off, tally.taken_off, tally.moved][..].map(
        total => (F64(total) / F64(tally.restacks)).to_fixed(1)
      )
      Console.print(
        "| {count} | {sizes.name} | {support}% | {tally.restacks} of {tally.restacks + tally.not_found} "
          + "| {tally.all_kept} | {means.join(" | ")} | {tally.slowest.float_seconds().to_fixed(1)} s |"
      )
      _ = Stdout.flush()
    }
  }
}
