#!/bin/sh
# Tests that a sheet or a wide carton is judged in time, on a layer that has only been started.
. "$(dirname "$0")/common.sh"

# Writes $1 cartons in layers of 80, and on top a "sheet" that's $2 by $3 by $4 mm.
write_layers() {
  write_plan '
    split("3000 1200 2400", weights)
    split("80000 15000 40000", ratings)
    for (n = 0; n < count; n++) {
      x = int(n % 80 / 10) * 150; y = n % 10 * 100; z = int(n / 80) * 200
      carton("c" n, "food", x, y, z, 150, 100, 200, weights[n % 3 + 1], ratings[n % 3 + 1])
    }
    carton("sheet", "food", 0, 0, z + 200, width, depth, height, 800, 50000)
  ' -v count="$1" -v width="$2" -v depth="$3" -v height="$4"
}

# The pallet is $1, the sheet has $2% of its base supported, and without it the pallet is $3.
expect_answers() {
  faults="RESTACK: $1
- sheet would tip: its weight and load aren't over what it stands on.
- sheet has $2% of its base supported, and needs 75%."
  expect_exit 1
  expect_output <<END
$faults
No single move was found that fixes this. Rebuild around the cartons named above.
END
  expect_exit 1 --steps
  expect_output <<END
$faults
Steps:
1. Take off sheet.
Then it passes: $3.
Left for another pallet: sheet (0.8 kg).
END
}

write_rules 150
write_layers 90 1200 1000 5
expect_answers "91 cartons, 198.8 kg" 12 "90 cartons, 198 kg"

write_layers 340 1200 1000 5
expect_answers "341 cartons, 749.6 kg" 25 "340 cartons, 748.8 kg"

write_layers 340 1100 700 150
expect_answers "341 cartons, 749.6 kg" 27 "340 cartons, 748.8 kg"
