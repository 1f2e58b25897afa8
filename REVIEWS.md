# Reviews

## 2027-01-07, of commit 45c474d
One bug was found, and it's about time. No verdict, move or step broke a rule in NOTES.md.

### Bug: a wide carton that's short of support makes a check take minutes
The pallet has full layers of small cartons, then a layer that has only been started, and a tier
sheet on top. With this as mk.py:

    import json, sys
    full, rows = int(sys.argv[1]), int(sys.argv[2])
    def carton(id, x, y, z, w, d, h, g, limit):
        return dict(id=id, goods="food", x_mm=x, y_mm=y, z_mm=z, width_mm=w, depth_mm=d,
                    height_mm=h, weight_g=g, max_load_g=limit)
    kinds = [(3000, 80000), (1200, 15000), (2400, 40000)]
    at = [(i * 150, j * 100, k * 200) for k in range(full + 1)
          for i in range(8 if k < full else rows) for j in range(10)]
    cs = [carton(f"c{n}", *p, 150, 100, 200, *kinds[n % 3]) for n, p in enumerate(at)]
    cs.append(carton("sheet", 0, 0, (full + 1) * 200, 1200, 1000, 5, 800, 50000))
    print(json.dumps(dict(pallet=dict(width_mm=1200, depth_mm=1000), cartons=cs)))

and this as rules.json:

    {"goods": ["food"], "min_support_percent": 75, "max_overhang_mm": 0, "max_off_center_mm": 150}

| Input | Cartons | It should take | It took |
|-|-|-|-|
| `python3 mk.py 4 2 \| tmp/main --rules rules.json -` | 341 | seconds | 164 s |
| `python3 mk.py 1 1 \| tmp/main --rules rules.json -` | 91 | about 2 s | 22 s |
| The same, with `--steps` | 91 | under 10 s | 26 s |

NOTES.md says that a mixed pallet of 100 cartons takes under 10 seconds. README.md says that the
search for a move took under 2 s on those, and its slowest cases need interlocked cartons and a 20%
support rule. These are plain columns under a 75% rule, and nothing is printed during the wait.

The answer itself is right: the sheet tips and is short of support, and no single move fixes that.
It's as slow with an 1100 by 700 mm carton in the sheet's place (37 s for 91 cartons with `--steps`,
and 15 s for 65). The sheet needn't tip, either: resting on a row at each end, over 352 cartons of
200 by 125 mm, it took 40 s. The times are of `stet build`'s program.

### For the owner to decide
README.md or NOTES.md allows each of these, but each could hurt a user. The worst is first.

1. **A pallet can pass with a carton that would really be crushed.** Two 200 mm posts stand at the
   ends of an 800 mm lid, with 20 kg of cans right over one, which is rated 11 kg. With a 50%
   support rule that's a PASS, with the post judged on 10.5 kg. It really carries at least 18.
   SPEC.md does ask for division by area.
2. **`contact_gap_mm` can hide a crush too.** A 20 kg carton lies half on cereal rated 11 kg, and
   half over a carton that's 3 mm lower. With a gap of 3, the cereal is judged on 10 kg, and it
   passes. That's only true if the cartons give by that much.
3. **A move can make a crush worse while it's made.** Cereal rated 6 kg carries 7.2 kg of a lid. The
   fix is to move another of the lid's three posts, and while that's out the cereal carries 9 kg.
4. **A restack can leave off a carton that would fit.** On the 91 cartons above, the steps leave the
   sheet for another pallet. Laying it on the full layer, with the ten top cartons on it, passes.
5. **"No safe steps were found" can mean that a carton holds the stack up,** and the picker is just
   told to rebuild. In one plan of three cartons, taking off the top one tips the one under it. On
   my careless random pallets, about 1 failing plan in 9 got this answer.
6. **A stack that would stand can be named as tipping.** A 1 kg shelf from 80 to 480 mm lies on a
   carton from 0 to 300. A 20 kg lid from 200 to 800 lies on the shelf and on a post, and pins the
   shelf down. The answer is "shelf would tip".
7. **A move between the grid's lines is missed.** Soap 350 mm wide has to be 25 mm from food that
   ends at 400 mm and starts again at 800, on an 1100 mm pallet with no room above. Sliding it from
   410 to 425 passes, but the picker gets four steps.
8. **A step may name a carton that the rounded place doesn't touch,** as in "onto c1 and c6" where
   it rests on just one. That happened 18 times in 213 restacks of 40 to 100 cartons. Each still
   passed.
9. **Ids that print alike count as different,** such as "beans" and "beans " with a space. The
   picker reads "beans is crushed under beans". An id of just U+2800, a blank, is accepted too.

### What was tried, with no bug found
- The given cases. All match, with the ticket's change to the third old one.
- About 3,800 random pallets of up to 20 uneven cartons, and 254 of 40 to 100. A script followed the
  printed words, with the JSON's heights, and had each stage judged. No step reached under a carton
  or endangered one, and every end passed. The JSON came from a shuffled copy of the plan.
- 3,199 plans with a known fix, made by moving one carton off a pallet that passes. Each got a fix.
- 98 plans of up to 12 cartons with "No safe steps". No safe order empties any of those pallets.
- 800 plans with lengths scaled by up to 60 and weights from 1 g to 1,000 t. None panicked or took
  10 s.
- JSON that's empty, cut short, doubled, or has a repeated field, a byte order mark, nulls or
  fractions; names with odd Unicode; a link, a pipe, a folder, the program's own output, a full
  disk.
- The library was tried only through the command.

## 2027-01-07, a second review, of commit 3133141
This one looked at layered pallets, at the time that `--steps` takes, and at the library. One new
bug was found. No verdict, move or step that I saw broke one of the rules that must always hold.

### Bug: with tier sheets and light cartons, `--steps` takes minutes
The pallet has tiers of 48 cartons in plain columns, each under a sheet that's fully supported. With
the rules.json above, and this as tiers.py:

    import json, sys
    count, grams, limit, *weak = map(int, sys.argv[1:])
    cs = []
    for n in range(count):
        tier, k = divmod(n, 49)
        if k == 48: id, box, g, most = f"sheet{tier}", (0, 0, 150, 1200, 1000, 5), 800, 2000000
        else: id, box, g, most = f"c{n}", (k // 8 * 200, k % 8 * 125, 0, 200, 125, 150), grams, limit
        x, y, z, w, d, h = box
        cs.append(dict(id=id, goods="food", x_mm=x, y_mm=y, z_mm=tier * 155 + z, width_mm=w,
                       depth_mm=d, height_mm=h, weight_g=g, max_load_g=1000 if n in weak else most))
    print(json.dumps(dict(pallet=dict(width_mm=1200, depth_mm=1000), cartons=cs)))

run `python3 tiers.py ARGS | tmp/main --rules rules.json --steps -`.

| ARGS | The pallet | It should take | It took | Left off |
|-|-|-|-|-|
| `294 500 90000 18` | 500 g cartons, one of them rated 1 kg | seconds | 164 s | 152 of 294 |
| `294 500 90000 67` | The same, with that one a tier higher | seconds | 231 s* | 103 of 294 |
| `196 500 90000 18` | The first, with just four tiers | seconds | 91 s* | 54 of 196 |
| `294 500 1750` | 500 g cartons, all rated 1.75 kg | seconds | 73 s* | 81 of 294 |
| `100 500 400` | 500 g cartons, all rated 400 g | under 10 s | 16 s | 15 of 100 |
| `294 1500 90000 18` | For comparison, the first with 1.5 kg cartons | | 2.6 s* | none |

\* Other checks were running on the other cores. That took the first row to 215 s.

NOTES.md says that 100 cartons take under 10 seconds, and README.md gives 9 s for one crushed carton
among 2,160. The first row has one crushed carton among 294. It isn't the earlier review's bug: no
carton is short of support, and without `--steps` the first, second and fifth rows take under 0.2 s.
One generated pallet of 500 cartons with tier sheets hadn't finished after 8 minutes.

The answer that it waits for is poor, too. In the first two rows **no carton need be left off**:
swap the weak carton with c263, in the top tier. I had each of those steps judged, in the usual
order. All are safe, and the pallet then passes with all 294. The program leaves the weak carton
where it is, and sends up to half of the order to another pallet.

### For the owner to decide
These are allowed by README.md or NOTES.md, or aren't ruled out, and aren't among the nine above.

1. **One fragile carton can cost half of the pallet,** as just shown, with no height limit and no
   warning. README.md says that the search may miss the best, but its table, which has no tier
   sheets, shows at most 6.3 of 100 left off on average.
2. **A step can put a heavy carton on one that's tipping, and leave it tipping.** A 20 kg carton
   from 50 to 650 mm stands on one from 400 to 700. Step 4 puts another 20 kg on it, from 110 to
   710, and it stands only after two more. That came up on 3 of 861 random failing pallets, with
   support rules of 0 to 50%.
3. **A fix can have the picker pull a loaded carton out of the bottom tier.** For
   `tiers.py 294 6000 90000 0` it's "move c0 from under sheet0", while c0 carries 30 kg of a
   1.7 t stack. No limit is set on the load of a carton that's pulled out.
4. **A second `--rules` silently replaces the first.** Someone who gives the warehouse's rules and
   then a customer's gets just the second. examples/buried.json, with bleach over food, then passes
   if the second file is lax.

### What was tried, with no other bug found
- 1,200 layered pallets of up to 100 cartons and 400 of 200 to 500, with `--steps`: columns and
  interlocked patterns, with chimneys, tier sheets, missing, short, weak or heavy cartons, and soap,
  under many settings of each rule. None panicked.
- Two of those were slow even without `--steps`, much as in README.md's slowest cases: 29 s for 100
  cartons, where those under a sheet were crushed by a gram or so, and 65 s for 300, where six
  tipped under a 30% rule.
- 24 of them that got "No safe steps". Twelve random safe orders for each never emptied the pallet.
- 5,000 careless pallets, each also mirrored and with its axes swapped. That never changed whether
  some carton was crushed, unsupported or tipping.
- The library, from another project, by README.md's `stet add` line and its sample: an empty plan, a
  refusal, `told()`, the finished plan checked again, and a report read back from JSON.
- `stet release`, and options that are missing, misspelled, swapped or combined.
- As before, stages were judged by the program itself, and not by a separate model.
