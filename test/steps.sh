#!/bin/sh
# Has the built program, $PROGRAM, restack a mixed pallet of 100 cartons, in 10 seconds of CPU time.
set -e

cat > rules.json <<'END'
{"goods": ["food", "cleaning", "paper"], "min_support_percent": 75, "max_overhang_mm": 0,
 "max_off_center_mm": 100, "max_height_mm": 1800,
 "keep_apart": [{"goods": "cleaning", "from": "food", "min_gap_mm": 50}],
 "never_above": [{"goods": "cleaning", "over": "food"}]}
END

# Writes 16 columns, each on a square of 300 by 250 mm, of products that come in no sensible order.
awk 'BEGIN {
  split("food food food food food paper cleaning", goods)
  split("150 200 100 250 200 250 200", height)
  split("9000 6000 4500 1500 7000 1200 6000", weight)
  split("90000 45000 50000 8000 60000 15000 60000", rating)
  printf "{\"pallet\": {\"width_mm\": 1200, \"depth_mm\": 1000}, \"cartons\": [\n"
  draw = 1
  for (n = 0; n < 100; n++) {
    draw = (draw * 75 + 74) % 65537
    k = draw % 13 == 0 ? 7 : draw % 6 + 1
    column = n % 16
    printf "%s{\"id\": \"c%d\", \"goods\": \"%s\", ", n ? "," : "", n, goods[k]
    printf "\"x_mm\": %d, \"y_mm\": %d, ", column % 4 * 300, int(column / 4) * 250
    printf "\"z_mm\": %d, \"width_mm\": 300, \"depth_mm\": 250, ", top[column]
    printf "\"height_mm\": %d, \"weight_g\": %d, ", height[k], weight[k]
    printf "\"max_load_g\": %d}\n", rating[k]
    top[column] += height[k]
  }
  print "]}"
}' > plan.json

code=0
(ulimit -t 10 && exec "$PROGRAM" --rules rules.json --steps --json plan.json > report.json) || code=$?
[ "$code" = 1 ] || { echo "expected exit code 1, but got $code"; exit 1; }

# The finished pallet has every carton, and passes.
{ echo "{"; sed -n '/^    "plan": {$/,/^    }$/p' report.json | sed 1d; } > finished.json
"$PROGRAM" --rules rules.json finished.json > out
grep -q '^PASS: 100 cartons, ' out || { cat out; exit 1; }
