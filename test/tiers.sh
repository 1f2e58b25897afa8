#!/bin/sh
# Has the built program, $PROGRAM, restack tiers of light cartons, each under a sheet. Each run gets
# 10 seconds of CPU time.
set -e

# $1 is any more rules.
write_rules() {
  echo '{"goods": ["food"], "min_support_percent": 75, "max_overhang_mm": 0,' \
    "\"max_off_center_mm\": 150$1}" > rules.json
}

# Writes $1 cartons, of which every 49th is a sheet. The others are rated $2 grams, and c18 $3.
write_plan() {
  awk -v count="$1" -v rating="$2" -v weak="$3" 'BEGIN {
    printf "{\"pallet\": {\"width_mm\": 1200, \"depth_mm\": 1000}, \"cartons\": [\n"
    for (n = 0; n < count; n++) {
      tier = int(n / 49)
      k = n % 49
      printf "%s{\"goods\": \"food\", ", n ? "," : ""
      if (k == 48) {
        printf "\"id\": \"sheet%d\", \"x_mm\": 0, \"y_mm\": 0, \"z_mm\": %d, ", tier, tier * 155 + 150
        printf "\"width_mm\": 1200, \"depth_mm\": 1000, \"height_mm\": 5, "
        print "\"weight_g\": 800, \"max_load_g\": 2000000}"
      } else {
        printf "\"id\": \"c%d\", \"x_mm\": %d, \"y_mm\": %d, ", n, int(k / 8) * 200, k % 8 * 125
        printf "\"z_mm\": %d, \"width_mm\": 200, \"depth_mm\": 125, \"height_mm\": 150, ", tier * 155
        printf "\"weight_g\": 500, \"max_load_g\": %d}\n", n == 18 ? weak : rating
      }
    }
    print "]}"
  }' > plan.json
}

# Checks that it's a restack, and that the output has each line that's on standard input.
expect_lines() {
  code=0
  (ulimit -t 10 && exec "$PROGRAM" --rules rules.json "$@" plan.json > out < /dev/null) || code=$?
  [ "$code" = 1 ] || { echo "expected exit code 1, but got $code"; exit 1; }
  while read -r line; do
    grep -qxF -- "$line" out || { echo "expected the line: $line"; tail -n 3 out; exit 1; }
  done
}

write_rules
write_plan 294 90000 1000
expect_lines <<'END'
RESTACK: 294 cartons, 148.8 kg
- c18 is crushed under sheet0: it carries 2.6 kg, limit 1 kg.
No single move was found that fixes this. Rebuild around the cartons named above.
END
echo "Then it passes: 294 cartons, 148.8 kg." | expect_lines --steps

write_plan 100 400 400
echo "Steps:" | expect_lines --steps

# The bottom tier is crushed by a gram or so, wherever a top carton is moved to.
write_plan 100 553 553
echo "Steps:" | expect_lines --steps

# With no room on top, c18 has to change places with a carton in a high tier.
write_rules ', "max_height_mm": 930'
write_plan 294 90000 1000
echo "Then it passes: 294 cartons, 148.8 kg." | expect_lines --steps
