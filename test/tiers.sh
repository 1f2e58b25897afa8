#!/bin/sh
# Tests that tiers of light cartons, each under a sheet, are restacked in time.
. "$(dirname "$0")/common.sh"

# Writes $1 cartons, of which every 49th is a sheet. The others are rated $2 grams, and c18 $3.
write_tiers() {
  write_plan '
    for (n = 0; n < count; n++) {
      tier = int(n / 49); k = n % 49
      x = int(k / 8) * 200; y = k % 8 * 125; z = tier * 155
      if (k == 48) carton("sheet" tier, "food", 0, 0, z + 150, 1200, 1000, 5, 800, 2000000)
      else carton("c" n, "food", x, y, z, 200, 125, 150, 500, n == 18 ? weak : rating)
    }' -v count="$1" -v rating="$2" -v weak="$3"
}

write_rules 150
write_tiers 294 90000 1000
expect_exit 1
expect_output <<'END'
RESTACK: 294 cartons, 148.8 kg
- c18 is crushed under sheet0: it carries 2.6 kg, limit 1 kg.
No single move was found that fixes this. Rebuild around the cartons named above.
END
expect_exit 1 --steps
expect_line "Then it passes: 294 cartons, 148.8 kg."

write_tiers 100 400 400
expect_exit 1 --steps
expect_line "Steps:"

# The bottom tier is crushed by a gram or so, wherever a top carton is moved to.
write_tiers 100 553 553
expect_exit 1 --steps
expect_line "Steps:"

# With no room on top, c18 has to change places with a carton in a high tier.
write_rules 150 '"max_height_mm": 930'
write_tiers 294 90000 1000
expect_exit 1 --steps
expect_line "Then it passes: 294 cartons, 148.8 kg."
