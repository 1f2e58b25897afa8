# What the scripts in this folder share. It has no #! line, so it isn't run as one of them.
set -e

# The CPU time that each run of the program gets. A script may empty this, for no limit.
cpu_seconds=10

# Writes rules.json. $1 is max_off_center_mm, and $2 is any more rules.
write_rules() {
  echo '{"goods": ["food", "cleaning", "paper"], "min_support_percent": 75, "max_overhang_mm": 0,' \
    "\"max_off_center_mm\": $1${2:+, $2}}" > rules.json
}

# Writes plan.json, for a pallet of 1200 by 1000 mm. $1 is awk code that calls carton() for each
# carton, and the other arguments are awk's.
write_plan() {
  cartons=$1
  shift
  awk "$@" '
    function carton(id, goods, x, y, z, width, depth, height, weight, max_load) {
      printf "%s{\"id\": \"%s\", \"goods\": \"%s\", ", written++ ? "," : "", id, goods
      printf "\"x_mm\": %d, \"y_mm\": %d, \"z_mm\": %d, ", x, y, z
      printf "\"width_mm\": %d, \"depth_mm\": %d, \"height_mm\": %d, ", width, depth, height
      printf "\"weight_g\": %d, \"max_load_g\": %d}\n", weight, max_load
    }
    BEGIN {
      print "{\"pallet\": {\"width_mm\": 1200, \"depth_mm\": 1000}, \"cartons\": ["
      '"$cartons"'
      print "]}"
    }' > plan.json
}

# Runs the built program, $PROGRAM, on those two files, and checks that its exit code is $1. The
# other arguments are its options.
expect_exit() {
  expected=$1
  shift
  code=0
  (
    [ -z "$cpu_seconds" ] || ulimit -t "$cpu_seconds" || exit 99
    exec "$PROGRAM" --rules rules.json "$@" plan.json > out < /dev/null
  ) || code=$?
  [ "$code" = "$expected" ] || { echo "expected exit code $expected, but got $code"; exit 1; }
}

# Checks that the last run printed just what's on standard input.
expect_output() {
  diff - out
}

# Checks that the last run printed the line $1.
expect_line() {
  grep -qxF -- "$1" out || { echo "expected the line: $1"; tail -n 3 out; exit 1; }
}
