# Picked Pallet Stack Check

Warehouse pickers build pallets from heavy cans, fragile cereal and cleaning products, and a bad
stack collapses on the truck. This program checks a stack before that happens. You give it a
**plan**, which says where each carton sits on the pallet, and the warehouse's **rules**. It judges
the plan for crushing, support, balance, overhang, height and separation of goods, and answers pass
or restack. For a restack it names the cartons at fault, and looks for a way to fix them.

It's a Stet library, with a small command that drives it.

> **A plan can pass with a carton that would really be crushed.** A *bridge* is a carton that rests
> on several others, and its weight and load are divided among them by contact area. If its load is
> lopsided, it really puts more on the nearer one. With 20 kg standing over one of a lid's two
> posts, that post is judged on about half of it, though it carries nearly all.

## Checking a pallet
Build the command with `stet release -o out/stack-check`.

This plan is examples/first.json. Cereal and beans stand on the pallet's deck, and the soup is on
the cereal.

    {
      "pallet": {"width_mm": 800, "depth_mm": 400},
      "cartons": [
        {"id": "cereal", "goods": "food", "x_mm": 0, "y_mm": 0, "z_mm": 0,
         "width_mm": 400, "depth_mm": 400, "height_mm": 300, "weight_g": 2500, "max_load_g": 6000},
        {"id": "beans", "goods": "food", "x_mm": 400, "y_mm": 0, "z_mm": 0,
         "width_mm": 400, "depth_mm": 400, "height_mm": 200, "weight_g": 9000, "max_load_g": 90000},
        {"id": "soup", "goods": "food", "x_mm": 0, "y_mm": 0, "z_mm": 300,
         "width_mm": 400, "depth_mm": 400, "height_mm": 150, "weight_g": 8000, "max_load_g": 80000}
      ]
    }

These rules are examples/rules.json.

    {
      "goods": ["food", "cleaning", "paper"],
      "min_support_percent": 75,
      "max_overhang_mm": 10,
      "max_off_center_mm": 150,
      "max_height_mm": 1800,
      "contact_gap_mm": 3,
      "keep_apart": [{"goods": "cleaning", "from": "food", "min_gap_mm": 100}],
      "never_above": [{"goods": "cleaning", "over": "food"}]
    }

The cereal can't carry the soup, and one move fixes that.

    $ out/stack-check --rules examples/rules.json examples/first.json
    RESTACK: 3 cartons, 19.5 kg
    - cereal is crushed under soup: it carries 8 kg, limit 6 kg.
    Fix: move soup onto beans, 40 cm in from the left edge and flush with the front edge of the pallet.

A plan with no faults gets just one line.

    $ out/stack-check --rules examples/rules.json examples/sound.json
    PASS: 6 cartons, 51.6 kg

If a plan fails and no single move is found, `--steps` gives the steps of a restack.

    $ out/stack-check --rules examples/rules.json --steps examples/buried.json
    RESTACK: 3 cartons, 31 kg
    - beans overhangs the left edge by 30 mm, limit 10 mm.
    - bleach (cleaning) must be at least 100 mm from rice (food).
    - bleach (cleaning) must not be above beans and rice (food).
    Steps:
    1. Take off bleach.
    2. Take off rice.
    3. Take off beans.
    4. Put beans onto the deck, flush with the left edge and flush with the front edge of the pallet.
    5. Put rice back where it was.
    Then it passes: 2 cartons, 17 kg.
    Left for another pallet: bleach (14 kg).

`--loads` also lists what each carton carries and rests on, in the plan as it was given. `--json`
prints the whole report. If steps were found, that has a `restack`, which holds `take_off` (ids, in
order), `put_back` (in order, each like `fix`), `left_off` (ids) and `plan`, the finished pallet,
which can be read back in. A plan named `-` is read from standard input.

The exit code is 0 for a pass, 1 for a restack (with or without a fix or steps), 2 for input that
can't be read or judged, and 3 if the output was lost.

## Plans and rules
Both are JSON, in whole millimeters (up to 100 m) and grams (up to 1,000 t).

A carton's `x_mm`, `y_mm` and `z_mm` place its front left bottom corner: right of, behind and above
the front left corner of the deck. Its `max_load_g` is the most that it can carry.

All the rules go in one file, and a second `--rules` is refused.

| Rule | Meaning |
|-|-|
| `goods` | Every kind of goods. Any other is refused, so a misspelling can't dodge a rule. |
| `min_support_percent` | How much of each carton's base has to rest on something. |
| `max_overhang_mm` | How far any carton may stick out past the pallet's edge. |
| `max_off_center_mm` | How far the center of weight may be from the pallet's, on each axis. |
| `max_height_mm` | Optional. How high the load may reach above the deck. |
| `contact_gap_mm` | Optional, 0 by default. A carton still rests on a surface this far below it. |
| `keep_apart` | Optional. `goods` must be at least `min_gap_mm` away `from` other goods. |
| `never_above` | Optional. `goods` mustn't be anywhere straight `over` other goods. |

Two ids that read the same are refused as a repeated id, and so are two such spellings in `goods`.
Names read the same if they differ only in invisible characters, spaces at either end, the length of
a run of spaces, or how an accent is typed. Any kind of space counts, and so does the blank U+2800.
Capitals still differ, and so do look-alike letters from other alphabets.

[NOTES.md](NOTES.md) has the finer rules, such as which move is preferred.

## Reading a new place
The `Fix:` line and the steps give a carton's new place to the nearest whole centimeter, and a half
goes away from the edge. So 345 mm is "35 cm in from" an edge, 15 mm beyond it is "2 cm past", and
4 mm is "flush with". Every other length is in millimeters, and the JSON report has the exact place.

A distance stays in millimeters if the rounded one wouldn't work, as when the carton would then
overhang, run into its neighbor or lose its support. That's common where uneven cartons are tightly
packed, and **one line may have both units**. This 395 mm carton just fits a 600 mm pallet:

    Fix: move a onto the deck, 205 mm in from the left edge and 3 cm in from the front edge of the pallet.

The cartons named after "onto" are those under the exact place, so a rounded carton may miss one of
them.

## The library
Add it to a Stet program with `stet add THIS_FOLDER warehouse/stack_check`. Its `check` takes a
`Plan` and `Rules`, and returns a `Report`. It fails with `Invalid` for a plan that can't exist,
such as one with two cartons in the same space. `check(plan, rules, with_steps: true)` does what
`--steps` does. `instructions` words a report as the command does. A `Fix` has the exact `move`, and
its `told()` is the move that those words give.

    import warehouse/stack_check { Plan, Rules, check }
    import warehouse/stack_check/wording { instructions }

    pub fn tell_picker(plan: Plan, rules: Rules) {
      for line in instructions(check(plan, rules)) { Console.print(line) }
    }

## Limits
Besides the warning about bridges at the top, the verdict has these limits:
- **A carton "rests on" any surface within `contact_gap_mm` below it.** That surface counts as
  support, and takes its full share of the load, so too wide a gap can hide a crush.
- **"Tipping" goes by one way of dividing each bridge's load.** So a stack with bridges may be named
  as tipping though it could stand.
- Friction, wrap and braking aren't modeled.

Moves and steps have these:
- Places are tried on a 10 mm grid (300 steps, if that would be over 3 m), and lined up with the
  edges and centers of the deck and of neighbors. A fix that exists only between those is missed,
  which is why the command says that none "was found".
- A carton that's already crushed may carry more while others are out. A move may also pull a carton
  from under others, however much it carries.
- There may be no safe steps at all, as when two cartons on a tray balance each other.

### How good a restack is
The search rebuilds the pallet some thousands of times, and keeps the best. It stops after a fixed
amount of work, so a plan always gets the same steps, but **it may miss the best restack**:
- It may leave off cartons that another stacking would hold, or take off more than it has to.
- It can't aim for an exact balance, so with `max_off_center_mm` at 0 it leaves most cartons off.
- Where many cartons balance each other, it gives up on finding an order after a while. It may then
  miss safe steps, or add a carton as the last step when it could have gone earlier.

If the only fault is one crushed carton, and safe steps that just put it on top, or just swap it with
one of the same size, end in a pass, **nothing is left off**. That has three limits:
- The places on top are those that a single move would try.
- It may give up on finding an order, as above. And if the others can only go back while the weak
  carton balances them, it tries places on top for just a few seconds, so a large pallet may still
  have a carton left off.
- It says nothing of two faults. With two weak cartons in the bottom of six tiers under sheets, 152
  of 294 cartons are left off.

These are the results on 20 full mixed pallets for each row, from slow/measure.stet. Each has 11
products in a careless order, under a height limit just above its top, with soap that must be kept
from food. Cartons of the `same` size fill every space from 60 up, `modular` ones go in steps of
50 mm or so, and `odd` ones seldom line up. The counts of cartons are means.

| Cartons | Sizes | Support | Steps found | None left off | Left off | Taken off | In a new place | Slowest |
|-|-|-|-|-|-|-|-|-|
| 25 | same | 75% | 19 of 19 | 19 | 0.0 | 6.5 | 5.8 | 1.0 s |
| 25 | modular | 75% | 20 of 20 | 20 | 0.0 | 11.4 | 8.9 | 1.1 s |
| 25 | odd | 75% | 20 of 20 | 20 | 0.0 | 9.4 | 8.1 | 0.8 s |
| 25 | odd | 50% | 20 of 20 | 20 | 0.0 | 10.4 | 9.7 | 0.8 s |
| 60 | same | 75% | 20 of 20 | 0 | 2.7 | 16.4 | 10.2 | 1.1 s |
| 60 | modular | 75% | 20 of 20 | 19 | 0.1 | 34.0 | 28.1 | 1.2 s |
| 60 | odd | 75% | 20 of 20 | 19 | 0.2 | 33.0 | 30.1 | 0.9 s |
| 60 | odd | 50% | 20 of 20 | 20 | 0.0 | 36.1 | 32.6 | 1.0 s |
| 100 | same | 75% | 20 of 20 | 0 | 6.3 | 38.4 | 17.8 | 1.1 s |
| 100 | modular | 75% | 20 of 20 | 18 | 0.3 | 58.1 | 51.5 | 1.2 s |
| 100 | odd | 75% | 20 of 20 | 19 | 0.1 | 54.3 | 48.1 | 1.0 s |
| 100 | odd | 50% | 19 of 20 | 15 | 0.4 | 62.2 | 57.8 | 1.4 s |

### Speed
These times are from the same machine as the table above.

| Pallet | Cartons | Time | With `--steps` |
|-|-|-|-|
| Columns of cubes that pass | 2,160 | 0.01 s | 0.01 s |
| The same, with a crush that no single move fixes | 2,160 | 5 s | 6 s |
| Six tiers under sheets, with one carton crushed at the bottom | 294 | 0.03 s | 0.9 s |
| The same, with 44 tiers | 2,156 | 7 s | 70 s and 900 MB |

Nothing is printed until the answer is ready, and two kinds of pallet can take minutes. One has
hundreds of interlocked cartons, a rule that asks for little support, and no fix. The other needs
thousands of steps, to places that aren't on whole centimeters.

## What's proved
These hold of every answer from `check`, whose claims in stack_check.stet come in the same order.
They're about the `Report`, and not the printed words. "Crushed", "rests on" and "tipping" have the
limits that are given above.

**Loads**
- The weight reaching the pallet equals the cartons' total weight, to the gram.
- A carton passes its weight and all of its load to exactly the cartons that it rests on, or from
  mid-air, those that it would land on. Each share is within a gram of its proportion by contact
  area.
- A carton is judged for crushing on all the weight that's passed to it.
- The report's table lists every carton, with those same loads and shares.

**The verdict**
- A plan is refused exactly if cartons overlap, two ids or two spellings of goods read the same, some
  goods aren't listed, or a carton is no taller than the contact gap. Any other passes exactly if it
  has no faults. Which names read the same is only tested.
- Every carton that's crushed, unsupported or tipping is named.
- In a plan that passes, every carton is supported, within the limits on overhang and height, and
  clear of the goods that it must be kept from, and the load's center of weight is within its limit.
- A plan that passes can stand still under its own weight, if no carton gives way. Each carton's
  weight and load are centered inside its support, and the forces under it balance them exactly.
  Those forces press only down, and only on its contacts. That balance is checked on every call,
  and a carton that fails the check is named as tipping.
- No fault is made up: each names a carton that breaks that rule, or a load that's off center toward
  that side. A carton that's named as tipping is proved to really tip only if neither it nor one
  above it is a bridge, and nothing above it is falling.

**A suggested move.** Each move is checked in full on every call, before it's suggested, and again
if it's rounded. That check is proved to mean all of this, for both the exact and the rounded place:
- The move changes one carton's place, and may turn it. Every other carton stays as it was.
- Its new place is free, and both of its places have a straight way in.
- While it's out, no carton is newly unsupported, crushed or tipping, and none that rested on it is
  unsupported or tipping at all. One that's already crushed may carry more.
- The plan then has no faults, so no carton is unsupported.

A rounded move is also proved to differ from the exact one only in its distances from the left and
front edges.

**The steps of a restack.** They're looked for exactly if they're asked for, the plan fails and no
move was found. They too are checked in full on every call, and again if they're rounded. That check
is proved to mean all of this, for both the exact and the rounded places:
- Each carton is taken off or put down with nothing anywhere straight above it, in free space.
- After each step, a carton is crushed, unsupported or tipping only if it was so just before. One
  that's already crushed may carry more as others come off.
- After a step puts a carton down, none that bears its weight, directly or through others, is
  crushed, unsupported or tipping, even if it was so before.
- After the last step, the pallet has no faults.

These are proved just for the exact places:
- The report's `plan` has just the cartons of the finished pallet.
- Each carton ends on the pallet or in `left_off`, once. One that no step names is as it was, and
  one that goes back differs only in its place and a quarter turn.

## What's only tested
- The wording is only tested, and so is reading and writing JSON, where ranges and names are checked
  at run time. Tests also show that a second `--rules`, or a rule that's misspelled or written
  twice, is refused.
- A plain model is used to test that each carton with an overhang, height or separation fault gets
  its own fault. It also tests the figures in faults other than crushing, and which cartons are
  named as crushing another, as pulling the load off center, and at a move's two ends.
- Tests show that the order of the cartons doesn't matter, which reason a refusal gives, and that
  input within the ranges doesn't make `check` panic.
- How a bridge divides its load for tipping, and that the division adds up when the load is over its
  contacts, are tested on random leaning stacks. Each tower that stands by itself is compared with
  its center of weight, and each pass with a linear program for whether the stack can stand.
- The proofs would allow every move to be refused. So on small random pallets, the check of each
  move on the grid is compared with a plain model, and the search with trying every place. Its
  shortcuts for crushing, props and counterweights are compared with the full judgment, and examples
  show which move it prefers.
- The other rules for steps are tested on random pallets, by following the steps one by one and
  trying every order. That covers whether they're found, their order, that no carton is left off
  that one more step could add, that none is handled for nothing, and which are said to go back
  where they were. For up to three cartons, they're compared with every restack on the grid.
- The promise about one crushed carton is compared with trying every place on top and every swap.
- Rounding is tested by reading the printed lines back and following them, on random pallets of
  uneven sizes. That shows that a place is rounded to the nearest centimeter wherever that works,
  that a rounded carton settles at the same height, and that rounded steps put back the same cartons
  as the exact ones, with only their two distances changed.
