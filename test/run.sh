#!/bin/sh
# Runs the built program, $PROGRAM, on a full pallet of 2,160 small cartons.
set -e

cat > rules.json <<'END'
{"goods": ["food"], "min_support_percent": 75, "max_overhang_mm": 0, "max_off_center_mm": 100}
END

# Writes 18 layers of 100 mm cubes that weigh 1 kg each. The first can carry $1 grams.
write_plan() {
  awk -v first="$1" 'BEGIN {
    printf "{\"pallet\": {\"width_mm\": 1200, \"depth_mm\": 1000}, \"cartons\": [\n"
    for (n = 0; n < 2160; n++) {
      printf "%s{\"id\": \"c%d\", \"goods\": \"food\", ", n ? "," : "", n
      printf "\"x_mm\": %d, \"y_mm\": %d, ", n % 12 * 100, int(n / 12) % 10 * 100
      printf "\"z_mm\": %d, \"width_mm\": 100, \"depth_mm\": 100, ", int(n / 120) * 100
      printf "\"height_mm\": 100, \"weight_g\": 1000, \"max_load_g\": %d}\n", n ? 50000 : first
    }
    print "]}"
  }' > plan.json
}

# Checks the exit code, and that the output is what's on standard input.
expect_run() {
  code=0
  "$PROGRAM" --rules rules.json plan.json > out < /dev/null || code=$?
  diff - out
  [ "$code" = "$1" ] || { echo "expected exit code $1, but got $code"; exit 1; }
}

write_plan 17000
expect_run 0 <<'END'
PASS: 2,160 cartons, 2160 kg
END

write_plan 16999
expect_run 1 <<'END'
RESTACK: 2,160 cartons, 2160 kg
- c0 is crushed under c120: it carries 17 kg, limit 16.999 kg.
Fix: move c2040 onto c2041, 10 cm in from the left edge and flush with the front edge of the pallet.
END

# This is the slow case, since every carton has to be tried.
write_plan 15999
expect_run 1 <<'END'
RESTACK: 2,160 cartons, 2160 kg
- c0 is crushed under c120: it carries 17 kg, limit 15.999 kg.
No single move was found that fixes this. Rebuild around the cartons named above.
END
