#!/bin/sh
# Tests the verdict and the search for a move on a full pallet of 2,160 small cartons.
. "$(dirname "$0")/common.sh"

# No time is promised for a pallet this large.
cpu_seconds=

# Writes 18 layers of 100 mm cubes that weigh 1 kg each. The first can carry $1 grams.
write_cubes() {
  write_plan '
    for (n = 0; n < 2160; n++) {
      x = n % 12 * 100; y = int(n / 12) % 10 * 100; z = int(n / 120) * 100
      carton("c" n, "food", x, y, z, 100, 100, 100, 1000, n ? 50000 : first)
    }' -v first="$1"
}

write_rules 100
write_cubes 17000
expect_exit 0
expect_output <<'END'
PASS: 2,160 cartons, 2160 kg
END

write_cubes 16999
expect_exit 1
expect_output <<'END'
RESTACK: 2,160 cartons, 2160 kg
- c0 is crushed under c120: it carries 17 kg, limit 16.999 kg.
Fix: move c2040 onto c2041, 10 cm in from the left edge and flush with the front edge of the pallet.
END

# This is the slow case, since every carton has to be tried.
write_cubes 15999
expect_exit 1
expect_output <<'END'
RESTACK: 2,160 cartons, 2160 kg
- c0 is crushed under c120: it carries 17 kg, limit 15.999 kg.
No single move was found that fixes this. Rebuild around the cartons named above.
END
