#!/bin/sh
# Has the built program, $PROGRAM, judge a sheet or a wide carton that lies on a layer that has only
# been started. Each run gets 10 seconds of CPU time.
set -e

cat > rules.json <<'END'
{"goods": ["food"], "min_support_percent": 75, "max_overhang_mm": 0, "max_off_center_mm": 150}
END

# Writes $1 cartons in layers of 80, and on top a "sheet" that's $2 by $3 by $4 mm.
write_plan() {
  awk -v count="$1" -v width="$2" -v depth="$3" -v height="$4" 'BEGIN {
    split("3000 1200 2400", weight)
    split("80000 15000 40000", rating)
    printf "{\"pallet\": {\"width_mm\": 1200, \"depth_mm\": 1000}, \"cartons\": [\n"
    for (n = 0; n < count; n++) {
      z = int(n / 80) * 200
      printf "{\"id\": \"c%d\", \"goods\": \"food\", ", n
      printf "\"x_mm\": %d, \"y_mm\": %d, \"z_mm\": %d, ", int(n % 80 / 10) * 150, n % 10 * 100, z
      printf "\"width_mm\": 150, \"depth_mm\": 100, \"height_mm\": 200, "
      printf "\"weight_g\": %d, \"max_load_g\": %d},\n", weight[n % 3 + 1], rating[n % 3 + 1]
    }
    printf "{\"id\": \"sheet\", \"goods\": \"food\", \"x_mm\": 0, \"y_mm\": 0, \"z_mm\": %d, ", z + 200
    printf "\"width_mm\": %d, \"depth_mm\": %d, \"height_mm\": %d, ", width, depth, height
    print "\"weight_g\": 800, \"max_load_g\": 50000}]}"
  }' > plan.json
}

# Checks that it's a restack, and that the output is what's on standard input.
expect_run() {
  code=0
  (ulimit -t 10 && exec "$PROGRAM" --rules rules.json "$@" plan.json > out < /dev/null) || code=$?
  [ "$code" = 1 ] || { echo "expected exit code 1, but got $code"; exit 1; }
  diff - out
}

# The pallet is $1, the sheet has $2% of its base supported, and without it the pallet is $3.
expect_answers() {
  faults="RESTACK: $1
- sheet would tip: its weight and load aren't over what it stands on.
- sheet has $2% of its base supported, and needs 75%."
  expect_run <<END
$faults
No single move was found that fixes this. Rebuild around the cartons named above.
END
  expect_run --steps <<END
$faults
Steps:
1. Take off sheet.
Then it passes: $3.
Left for another pallet: sheet (0.8 kg).
END
}

write_plan 90 1200 1000 5
expect_answers "91 cartons, 198.8 kg" 12 "90 cartons, 198 kg"

write_plan 340 1200 1000 5
expect_answers "341 cartons, 749.6 kg" 25 "340 cartons, 748.8 kg"

write_plan 340 1100 700 150
expect_answers "341 cartons, 749.6 kg" 27 "340 cartons, 748.8 kg"
