#!/bin/sh
# Tests that a mixed pallet of 100 cartons is restacked in time, with nothing left off.
. "$(dirname "$0")/common.sh"

write_rules 100 '"max_height_mm": 1800,
  "keep_apart": [{"goods": "cleaning", "from": "food", "min_gap_mm": 50}],
  "never_above": [{"goods": "cleaning", "over": "food"}]'

# Writes 16 columns, each on a square of 300 by 250 mm, of products that come in no sensible order.
write_plan '
  split("food food food food food paper cleaning", kinds)
  split("150 200 100 250 200 250 200", heights)
  split("9000 6000 4500 1500 7000 1200 6000", weights)
  split("90000 45000 50000 8000 60000 15000 60000", ratings)
  draw = 1
  for (n = 0; n < 100; n++) {
    draw = (draw * 75 + 74) % 65537
    k = draw % 13 == 0 ? 7 : draw % 6 + 1
    column = n % 16
    x = column % 4 * 300; y = int(column / 4) * 250
    carton("c" n, kinds[k], x, y, top[column], 300, 250, heights[k], weights[k], ratings[k])
    top[column] += heights[k]
  }'
expect_exit 1 --steps --json

# The finished pallet has every carton, and passes.
{ echo "{"; sed -n '/^    "plan": {$/,/^    }$/p' out | sed 1d; } > plan.json
expect_exit 0
expect_line "PASS: 100 cartons, 496.1 kg"
