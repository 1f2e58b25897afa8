# Reviews

## 2027-01-07, of commit 45c474d
One bug was found, and it's about time. No verdict, move or step broke a rule in NOTES.md.

### Bug: a wide carton that's short of support makes a check take minutes
The pallet has full layers of small cartons, then a layer that has only been started, and a tier
sheet on top. With this as mk.py:

    import json, sys
    full, rows = int(sys.argv[1]), int(sys.argv[2])
    def carton(id, x, y, z, w, d, h, g, limit):
        return dict(id=id, goods="food", x_mm=x, y_mm=y, z_mm=z, width_mm=w, depth_mm=d,
                    height_mm=h, weight_g=g, max_load_g=limit)
    kinds = [(3000, 80000), (1200, 15000), (2400, 40000)]
    at = [(i * 150, j * 100, k * 200) for k in range(full + 1)
          for i in range(8 if k < full else rows) for j in range(10)]
    cs = [carton(f"c{n}", *p, 150, 100, 200, *kinds[n % 3]) for n, p in enumerate(at)]
    cs.append(carton("sheet", 0, 0, (full + 1) * 200, 1200, 1000, 5, 800, 50000))
    print(json.dumps(dict(pallet=dict(width_mm=1200, depth_mm=1000), cartons=cs)))

and this as rules.json:

    {"goods": ["food"], "min_support_percent": 75, "max_overhang_mm": 0, "max_off_center_mm": 150}

| Input | Cartons | It should take | It took |
|-|-|-|-|
| `python3 mk.py 4 2 \| tmp/main --rules rules.json -` | 341 | seconds | 164 s |
| `python3 mk.py 1 1 \| tmp/main --rules rules.json -` | 91 | about 2 s | 22 s |
| The same, with `--steps` | 91 | under 10 s | 26 s |

NOTES.md says that a mixed pallet of 100 cartons takes under 10 seconds. README.md says that the
search for a move took under 2 s on those, and its slowest cases need interlocked cartons and a 20%
support rule. These are plain columns under a 75% rule, and nothing is printed during the wait.

The answer itself is right: the sheet tips and is short of support, and no single move fixes that.
It's as slow with an 1100 by 700 mm carton in the sheet's place (37 s for 91 cartons with `--steps`,
and 15 s for 65). The sheet needn't tip, either: resting on a row at each end, over 352 cartons of
200 by 125 mm, it took 40 s. The times are of `stet build`'s program.

### For the owner to decide
README.md or NOTES.md allows each of these, but each could hurt a user. The worst is first.

1. **A pallet can pass with a carton that would really be crushed.** Two 200 mm posts stand at the
   ends of an 800 mm lid, with 20 kg of cans right over one, which is rated 11 kg. With a 50%
   support rule that's a PASS, with the post judged on 10.5 kg. It really carries at least 18.
   SPEC.md does ask for division by area.
2. **`contact_gap_mm` can hide a crush too.** A 20 kg carton lies half on cereal rated 11 kg, and
   half over a carton that's 3 mm lower. With a gap of 3, the cereal is judged on 10 kg, and it
   passes. That's only true if the cartons give by that much.
3. **A move can make a crush worse while it's made.** Cereal rated 6 kg carries 7.2 kg of a lid. The
   fix is to move another of the lid's three posts, and while that's out the cereal carries 9 kg.
4. **A restack can leave off a carton that would fit.** On the 91 cartons above, the steps leave the
   sheet for another pallet. Laying it on the full layer, with the ten top cartons on it, passes.
5. **"No safe steps were found" can mean that a carton holds the stack up,** and the picker is just
   told to rebuild. In one plan of three cartons, taking off the top one tips the one under it. On
   my careless random pallets, about 1 failing plan in 9 got this answer.
6. **A stack that would stand can be named as tipping.** A 1 kg shelf from 80 to 480 mm lies on a
   carton from 0 to 300. A 20 kg lid from 200 to 800 lies on the shelf and on a post, and pins the
   shelf down. The answer is "shelf would tip".
7. **A move between the grid's lines is missed.** Soap 350 mm wide has to be 25 mm from food that
   ends at 400 mm and starts again at 800, on an 1100 mm pallet with no room above. Sliding it from
   410 to 425 passes, but the picker gets four steps.
8. **A step may name a carton that the rounded place doesn't touch,** as in "onto c1 and c6" where
   it rests on just one. That happened 18 times in 213 restacks of 40 to 100 cartons. Each still
   passed.
9. **Ids that print alike count as different,** such as "beans" and "beans " with a space. The
   picker reads "beans is crushed under beans". An id of just U+2800, a blank, is accepted too.

### What was tried, with no bug found
- The given cases. All match, with the ticket's change to the third old one.
- About 3,800 random pallets of up to 20 uneven cartons, and 254 of 40 to 100. A script followed the
  printed words, with the JSON's heights, and had each stage judged. No step reached under a carton
  or endangered one, and every end passed. The JSON came from a shuffled copy of the plan.
- 3,199 plans with a known fix, made by moving one carton off a pallet that passes. Each got a fix.
- 98 plans of up to 12 cartons with "No safe steps". No safe order empties any of those pallets.
- 800 plans with lengths scaled by up to 60 and weights from 1 g to 1,000 t. None panicked or took
  10 s.
- JSON that's empty, cut short, doubled, or has a repeated field, a byte order mark, nulls or
  fractions; names with odd Unicode; a link, a pipe, a folder, the program's own output, a full
  disk.
- The library was tried only through the command.
