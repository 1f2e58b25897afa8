# Picked Pallet Stack Check

Judges a mixed pallet's stacking plan for crushing, support, balance, overhang and separation of
goods. It answers pass or restack, names the cartons at fault, and looks for one move that fixes
them, or on request for the steps of a restack. It's a Stet library, with a small command that
drives it.

## The command
Build it with `stet release -o out/stack-check`.

    $ out/stack-check --rules examples/rules.json examples/crushed.json
    RESTACK: 6 cartons, 51.6 kg
    - cereal is crushed under tomatoes: it carries 9.6 kg, limit 6 kg.
    Fix: move tomatoes onto beans, flush with the left edge and flush with the front edge of the pallet.

    $ out/stack-check --rules examples/rules.json examples/sound.json
    PASS: 6 cartons, 51.6 kg

`--loads` also lists what each carton carries and rests on, and `--json` prints the whole report. A
plan named `-` is read from standard input. The exit code is 0 for pass, 1 for restack, 2 for input
that can't be read or judged, and 3 if the output was lost. All the rules go in one file, and a
second `--rules` is refused.

If a plan fails and has no single move, `--steps` gives the steps of a restack. NOTES.md has their
rules. The exit code is still 1, and `--loads` still describes the plan as given.

    $ out/stack-check --rules examples/rules.json --steps examples/buried.json
    RESTACK: 3 cartons, 31 kg
    - beans overhangs the left edge by 30 mm, limit 10 mm.
    - bleach (cleaning) must be at least 100 mm from rice (food).
    - bleach (cleaning) must not be above beans and rice (food).
    Steps:
    1. Take off bleach.
    2. Take off rice.
    3. Take off beans.
    4. Put beans onto the deck, flush with the left edge and flush with the front edge of the pallet.
    5. Put rice back where it was.
    Then it passes: 2 cartons, 17 kg.
    Left for another pallet: bleach (14 kg).

With `--json`, the report then has a `restack`. It holds `take_off` (ids, in order), `put_back` (in
order, each like `fix`), `left_off` (ids) and `plan`, the finished pallet, which can be read back
in.

## Units
| Where | Lengths are in |
|-|-|
| The plan, the rules, the lines that name faults, and the JSON report | millimeters |
| A carton's new place, in the `Fix:` line and in the steps of a restack | whole centimeters |

A place is rounded to the nearest centimeter, and a half goes up. So 345 mm is "35 cm in from" an
edge, 15 mm beyond it is "2 cm past", and 4 mm is "flush with". The JSON report has the exact place.

**A distance stays in millimeters if the rounded one wouldn't work,** as when the carton would then
overhang, run into its neighbor or lose its support. This 395 mm carton just fits a 600 mm pallet:

    Fix: move a onto the deck, 205 mm in from the left edge and 3 cm in from the front edge of the pallet.

On generated pallets of 8 to 100 cartons with uneven sizes, that was 10 to 20% or so of the
distances. It's most of them where uneven cartons are packed with no room between them.

## Plans and rules
Both are JSON, in whole millimeters (up to 100 m) and grams (up to 1,000 t). See examples/.

A plan has a `pallet` (`width_mm`, `depth_mm`) and its `cartons`. A carton has an `id`, its `goods`,
`width_mm`, `depth_mm`, `height_mm`, `weight_g`, and `max_load_g`, the most that it can carry. Its
`x_mm`, `y_mm` and `z_mm` place its front left bottom corner: right of, behind and above the front
left corner of the deck.

| Rule | Meaning |
|-|-|
| `goods` | Every kind of goods. Any other is refused, so a misspelling can't dodge a rule. |
| `min_support_percent` | How much of each carton's base has to rest on something. |
| `max_overhang_mm` | How far any carton may stick out past the pallet's edge. |
| `max_off_center_mm` | How far the center of weight may be from the pallet's, on each axis. |
| `max_height_mm` | Optional. How high the load may reach above the deck. |
| `contact_gap_mm` | Optional, 0 by default. A carton still rests on a surface this far below it. |
| `keep_apart` | Optional. `goods` must be at least `min_gap_mm` away `from` other goods. |
| `never_above` | Optional. `goods` mustn't be anywhere straight `over` other goods. |

Two ids that read the same are refused as a repeated id, and so are two such spellings in `goods`.
Names read the same if they differ only in invisible characters, spaces at either end, the length of
a run of spaces, or how an accent is typed. Any kind of space counts, and so does the blank U+2800.
Capitals still differ, and so do look-alike letters from other alphabets.

## The library
Add it to a Stet program with `stet add THIS_FOLDER warehouse/stack_check`. Its `check` takes a
`Plan` and `Rules`, and returns a `Report`. It fails with `Invalid` for a plan that can't exist,
such as one with two cartons in the same space. `check(plan, rules, with_steps: true)` does what
`--steps` does. `instructions` words a report as the command does. A `Fix` has the exact `move`, and
its `told()` is the move that those words give.

    import warehouse/stack_check { Plan, Rules, check }
    import warehouse/stack_check/wording { instructions }

    pub fn tell_picker(plan: Plan, rules: Rules) {
      for line in instructions(check(plan, rules)) { Console.print(line) }
    }

## What's proved
These hold of every answer from `check`. Its claims are in stack_check.stet, and their terms are
defined apart from the code, mostly in src/laws.stet, equilibrium.stet, blame.stet, handling.stet
and following.stet.

They all share these limits:
- **They're about the `Report`, and not the printed words.** The wording is only tested, and so is
  the choice of which cartons a line names after "onto" or says go back where they were.
- **"Crushed" goes by loads that are divided by contact area.** A bridge is a carton that rests on
  several others. If its load is lopsided, it really puts more on the nearer one, so a plan can pass
  with a carton that would be crushed.
- **"Tipping" goes by one way of dividing each bridge's load.** That way is proved to press only
  down and only on the bridge's contacts, but not to be the best. So a stack with bridges may be
  named as tipping though it could stand.
- **A carton "rests on" any surface within `contact_gap_mm` below it.** That surface counts as
  support, and takes its full share of the load.

**Loads**
- The weight reaching the pallet equals the cartons' total weight, to the gram.
- A carton passes its weight and all of its load to exactly the cartons that it rests on, or from
  mid-air, those that it would land on. Each share is within a gram of its proportion by contact
  area.
- A carton is judged for crushing on all the weight that's passed to it.
- The report's table lists every carton, with those same loads and shares.

**The verdict**
- A plan is refused exactly if cartons overlap, two ids or two spellings of goods read the same, some
  goods aren't listed, or a carton is no taller than the contact gap. Any other passes exactly if it
  has no faults. Which names read the same is only tested.
- Every carton that's crushed, unsupported or tipping is named.
- In a plan that passes, every carton is supported, within the limits on overhang and height, and
  clear of the goods that it must be kept from, and the load's center of weight is within its limit.
- A plan that passes can stand still under its own weight, if no carton gives way. Each carton's
  weight and load are centered inside its support, and the forces under it balance them exactly.
  That balance is checked on every call, and a carton that fails the check is named as tipping.
- No fault is made up: each names a carton that breaks that rule, or a load that's off center toward
  that side. A carton that's named as tipping is proved to really tip only if neither it nor one
  above it is a bridge, and nothing above it is falling.

**A suggested move.** These hold because each move is checked in full on every call, before it's
suggested. That check is proved to mean all of this:
- The move changes one carton's place, and may turn it. Every other carton stays as it was.
- Its new place is free, and both of its places have a straight way in.
- While it's out, no carton is newly unsupported, crushed or tipping, and none that rested on it is
  unsupported or tipping at all. One that's already crushed may carry more.
- The plan then has no faults, so no carton is unsupported.

**The steps of a restack.** These too hold because the steps are checked in full on every call,
before they're given. That check is proved to mean all of this:
- After the last step the pallet has no faults, and the report's `plan` has just its cartons.
- Each carton is taken off or put down with nothing anywhere straight above it, in free space.
- After each step, a carton is crushed, unsupported or tipping only if it was so just before. One
  that's already crushed may carry more as others come off.
- After a step puts a carton down, none that bears its weight, directly or through others, is
  crushed, unsupported or tipping, even if it was so before.
- Each carton ends on the pallet or in `left_off`, once. One that no step names is as it was, and
  one that goes back differs only in its place and a quarter turn.

**Places rounded to centimeters.** These hold because a rounded move or step is checked again on
every call.
- A rounded move differs from the exact one only in its distances from the left and front edges. All
  that's said above of a suggested move holds of it too.
- After the rounded steps of a restack, the pallet has no faults. Each carton is put down in free
  space with nothing above it, and makes no carton newly crushed, unsupported or tipping. None that
  then bears its weight is in one of those dangers at all.
- It's only tested that the rounded steps put back the same cartons as the exact ones, and change
  nothing but those two distances. The report's `plan` has the exact places, and the cartons named
  after "onto" are those under the exact place, so a rounded carton may miss one of them.

## What's only tested
- That a place is rounded to the nearest centimeter wherever that works, and that a rounded carton
  settles at the same height. On random pallets of uneven sizes, the printed lines are read back and
  followed.
- The rest of the rules for steps: that they're found, their order, that no carton is left off that
  one more step could add, that none is handled for nothing, and which are said to go back where
  they were. On random pallets, the steps are followed one by one and compared with trying every
  order.
- That nothing is left off where the one crushed carton could go on top or be swapped. This is
  compared with trying every place on top and every swap.
- How a bridge divides its load for tipping, and that the division adds up when the load is over its
  contacts. On random leaning stacks, each tower that stands by itself is compared with its center
  of weight, and each pass with a linear program for whether the stack can stand.
- That the search finds a move if there's one on its grid (see NOTES.md), and which it prefers. On
  small random pallets, it's compared with trying every place. Its shortcuts for crushing, props and
  counterweights are compared with the full judgment.
- That the check of a move accepts every safe one, since the proofs would allow it to refuse them
  all. Each move on the grid is compared with a plain model.
- That each carton with an overhang, height or separation fault gets its own fault, the figures in
  faults other than crushing, and which cartons are named as crushing another, as pulling the load
  off center, and at a move's two ends. These are compared with a plain model.
- That the order of the cartons doesn't matter, which reason a refusal gives, and that no input
  within the ranges makes `check` panic.
- That a second `--rules`, or a rule that's misspelled or written twice, is refused.
- Reading and writing JSON, where ranges and names are checked at run time, and the wording.

## How good a restack is
The search rebuilds the pallet some thousands of times, and keeps the best. It stops after a fixed
amount of work, so a plan always gets the same steps, but **it may miss the best restack**:
- It may leave off cartons that another stacking would hold, or take off more than it has to. On
  126 random pallets of up to four cartons, trying every restack on the grid found none with
  better counts. For larger ones the best isn't known.
- It can't aim for an exact balance, so with `max_off_center_mm` at 0 it leaves most cartons off.
- Where many cartons balance each other, it gives up on finding an order after a while. It may then
  miss safe steps, or add a carton as the last step when it could have gone earlier.

If the only fault is one crushed carton, and safe steps that just put it on top, or just swap it with
one of the same size, end in a pass, **nothing is left off**. That has three limits:
- The places on top are those that a single move would try (see NOTES.md).
- It may give up on finding an order, as above. And if the others can only go back while the weak
  carton balances them, it tries places on top for just a few seconds.
- It says nothing of two faults. With two weak cartons in the bottom of six tiers under sheets, 152
  of 294 cartons are left off.

These are the results on 20 full mixed pallets for each row, from slow/measure.stet. Each has 11
products in a careless order, under a height limit just above its top, with soap that must be kept
from food. Cartons of the `same` size fill every space from 60 up, `modular` ones go in steps of
50 mm or so, and `odd` ones seldom line up. The counts of cartons are means.

| Cartons | Sizes | Support | Steps found | None left off | Left off | Taken off | In a new place | Slowest |
|-|-|-|-|-|-|-|-|-|
| 25 | same | 75% | 19 of 19 | 19 | 0.0 | 6.5 | 5.8 | 0.9 s |
| 25 | modular | 75% | 20 of 20 | 20 | 0.0 | 11.4 | 8.9 | 1.0 s |
| 25 | odd | 75% | 20 of 20 | 20 | 0.0 | 9.4 | 8.1 | 0.8 s |
| 25 | odd | 50% | 20 of 20 | 20 | 0.0 | 10.4 | 9.7 | 0.7 s |
| 60 | same | 75% | 20 of 20 | 0 | 2.7 | 16.4 | 10.2 | 1.0 s |
| 60 | modular | 75% | 20 of 20 | 19 | 0.1 | 34.0 | 28.1 | 1.0 s |
| 60 | odd | 75% | 20 of 20 | 19 | 0.2 | 33.0 | 30.1 | 0.8 s |
| 60 | odd | 50% | 20 of 20 | 20 | 0.0 | 36.1 | 32.6 | 0.9 s |
| 100 | same | 75% | 20 of 20 | 0 | 6.3 | 38.4 | 17.8 | 1.0 s |
| 100 | modular | 75% | 20 of 20 | 18 | 0.3 | 58.1 | 51.5 | 1.2 s |
| 100 | odd | 75% | 20 of 20 | 19 | 0.1 | 54.3 | 48.1 | 1.0 s |
| 100 | odd | 50% | 19 of 20 | 15 | 0.4 | 62.2 | 57.8 | 1.3 s |

## Speed
A verdict on 2,160 cartons takes about 10 ms. The search for a move took under 2 s on mixed pallets
of up to 100 cartons, and up to 16 s on about 2,000. The slowest cases found are 350 interlocked
cartons with a rule of only 20% support and no fix. They took 23 s with every bottom carton rated at
its load to the gram, and 2 minutes with a tipping carton under half of the stack.

With `--steps`, the slowest of about 200 awkward pallets of 100 cartons took 5 s. On 2,160 cartons
it took from 9 s, for one crushed carton, to 86 s and 830 MB, with half of them to leave off.

Rounding the steps adds under 0.1 s on average for 100 cartons. On 2,160 cartons of 97 mm, it took a
restack of 4,000 steps from 94 s to 186 s.

These pallets have sheets of 1200 by 1000 mm. They, and the table above, were timed on a machine
that's about twice as fast as the one for this section's other figures.

| Pallet | Cartons | Time | With `--steps` | Left off |
|-|-|-|-|-|
| Tiers of 48 cartons of 500 g, each under a sheet, with one crushed at the bottom | 294 | 0.03 s | 0.9 s | none |
| The same, with no room on top, so that it has to be swapped | 294 | 0.03 s | 0.8 s | none |
| The same, with 20 tiers | 980 | 0.6 s | 6.7 s | none |
| The same, with 44 tiers | 2,156 | 5.8 s | 55 s | none |
| Such tiers, with all but the sheets rated 400 g | 100 | 0.01 s | 1.2 s | 15 |
| A sheet on a started layer, over one full layer | 91 | 0.1 s | 0.9 s | the sheet |
| The same, over four full layers | 341 | 0.1 s | 1.0 s | the sheet |
| The same, with an 1100 by 700 mm carton in the sheet's place | 341 | 0.2 s | 1.1 s | that carton |

On about 1,600 generated pallets of up to 400 cartons, with a sheet or a wide carton on a started
layer, the slowest check took 1.2 s. With `--steps`, the slowest of 340 took 1.3 s.
