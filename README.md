# Picked Pallet Stack Check

Judges a mixed pallet's stacking plan for crushing, support, balance, overhang and separation of
goods. It answers pass or restack, names the cartons at fault, and looks for one move that fixes
them. It's a Stet library, with a small command that drives it.

## The command
Build it with `stet release -o out/stack-check`.

    $ out/stack-check --rules examples/rules.json examples/crushed.json
    RESTACK: 6 cartons, 51.6 kg
    - cereal is crushed under tomatoes: it carries 9.6 kg, limit 6 kg.
    Fix: move tomatoes onto beans, flush with the left edge and flush with the front edge of the pallet.

    $ out/stack-check --rules examples/rules.json examples/sound.json
    PASS: 6 cartons, 51.6 kg

`--loads` also lists what each carton carries and rests on, and `--json` prints the whole report. A
plan named `-` is read from standard input. The exit code is 0 for pass, 1 for restack, 2 for input
that can't be read or judged, and 3 if the output was lost.

## Plans and rules
Both are JSON, in whole millimeters (up to 100 m) and grams (up to 1,000 t). See examples/.

A plan has a `pallet` (`width_mm`, `depth_mm`) and its `cartons`. A carton has an `id`, its `goods`,
`width_mm`, `depth_mm`, `height_mm`, `weight_g`, and `max_load_g`, the most that it can carry. Its
`x_mm`, `y_mm` and `z_mm` place its front left bottom corner: right of, behind and above the front
left corner of the deck.

| Rule | Meaning |
|-|-|
| `goods` | Every kind of goods. Any other is refused, so a misspelling can't dodge a rule. |
| `min_support_percent` | How much of each carton's base has to rest on something. |
| `max_overhang_mm` | How far any carton may stick out past the pallet's edge. |
| `max_off_center_mm` | How far the center of weight may be from the pallet's, on each axis. |
| `max_height_mm` | Optional. How high the load may reach above the deck. |
| `contact_gap_mm` | Optional, 0 by default. A carton still rests on a surface this far below it. |
| `keep_apart` | Optional. `goods` must be at least `min_gap_mm` away `from` other goods. |
| `never_above` | Optional. `goods` mustn't be anywhere straight `over` other goods. |

## The library
`check` in src/stack_check.stet takes a `Plan` and `Rules`, and returns a `Report`. It fails with
`Invalid` for a plan that can't exist, such as one with two cartons in the same space.

    import ./plan { Plan, Rules }
    import ./stack_check { check }
    import ./wording { instructions }

    pub fn tell_picker(plan: Plan, rules: Rules) {
      for line in instructions(check(plan, rules)) { Console.print(line) }
    }

## What's proved
These hold of every report that `check` returns. The terms are defined in src/laws.stet.
- The weight reaching the pallet equals the cartons' total weight, to the gram.
- A carton that rests on others passes its weight and all of its load to exactly those cartons, each
  share within a gram of its proportion by contact area. A carton's load is all that it's passed,
  and if that's over its rating, it's named as crushed and the answer is restack.
- In a plan that passes, every carton is supported, within the limits on overhang and height, and
  clear of the goods that it must be kept from.
- After a suggested move, the plan has no faults, so no carton is unsupported. That holds because
  each move is checked in full on every call, before it's suggested.

## What's only tested
- Tipping, the pallet's balance, and which cartons one in mid-air would land on.
- That a sound plan isn't failed, and that faults other than crushing name the right cartons.
- That a move is within reach, lands in free space and drops nothing while the carton is out. Each
  is also checked on every call.
- That the search finds a move if there's one on its grid (see NOTES.md). On small random pallets,
  it's compared with trying every place, and the loads and faults are compared with a plain model.
- That applying a move changes just that carton's place, which plans are refused, that the order of
  the cartons doesn't matter, the report's table of loads, reading JSON, and the wording.

## Speed
A verdict on 2,160 cartons takes about 10 ms. The search for a move took under half a second on mixed
pallets of 100 to 230 cartons, and up to 10 s on 2,160. The slowest case found took 74 s: 400
interlocked cartons, with every bottom one rated at its load to the gram.
