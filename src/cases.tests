// Whole answers for small pallets, word for word: single moves, and the steps of a restack.
import ./plan { KeepApart, NeverAbove, Plan, Rules }
import ./samples { carton, plan_of, snug_rules }
import ../stack_check { check }
import ../wording { instructions }

fn told(plan: Plan, rules: Rules, with_steps: Bool = true) -> Text {
  instructions(check(plan, rules, with_steps)).join("\n")
}

test "a buried carton is pushed in, and the one on it goes back where it was" {
  rules = Rules { ..snug_rules(75), max_off_center_mm: 150 }
  cartons = [
    carton("beans", -30, 0, 0, 400, 300, 200, weight: 12000, max_load: 90000),
    carton("rice", 20, 0, 200, 300, 300, 150, weight: 5000, max_load: 40000),
  ]

  expect told(plan_of(cartons, 400, 300), rules) == """
    RESTACK: 2 cartons, 17 kg
    - beans overhangs the left edge by 30 mm, limit 0 mm.
    Steps:
    1. Take off rice.
    2. Take off beans.
    3. Put beans onto the deck, flush with the left edge and flush with the front edge of the pallet.
    4. Put rice back where it was.
    Then it passes: 2 cartons, 17 kg.
    """
}

test "two cartons trade places, and one is turned" {
  rules = Rules { ..snug_rules(75), max_off_center_mm: 150 }
  cartons = [
    carton("cereal", 0, 0, 0, 400, 300, 300, weight: 2500, max_load: 6000),
    carton("cans", 50, -50, 300, 300, 400, 150, weight: 12000, max_load: 90000),
  ]

  expect told(plan_of(cartons, 400, 300), rules) == """
    RESTACK: 2 cartons, 14.5 kg
    - cereal is crushed under cans: it carries 12 kg, limit 6 kg.
    - cans overhangs the front edge by 50 mm, limit 0 mm.
    Steps:
    1. Take off cans.
    2. Take off cereal.
    3. Put cans onto the deck, turned a quarter turn, flush with the left edge and flush with the front edge of the pallet.
    4. Put cereal onto cans, flush with the left edge and flush with the front edge of the pallet.
    Then it passes: 2 cartons, 14.5 kg.
    """
}

test "cartons go back lowest first, and not in the order that they came off" {
  rules = Rules {
    ..snug_rules(100),
    max_off_center_mm: 150,
    max_height_mm: 700,
    never_above: [NeverAbove { goods: "cleaning", over: "food" }],
  }

  cartons = [
    carton("soap", 0, 0, 0, 400, 300, 300, weight: 6000, max_load: 60000, goods: "cleaning"),
    carton("pasta", 400, 0, 0, 400, 300, 200, weight: 12000, max_load: 45000),
    carton("bleach", 400, 0, 200, 400, 300, 300, weight: 14000, max_load: 80000, goods: "cleaning"),
    carton("towels", 400, 0, 500, 400, 300, 200, weight: 2000, max_load: 4000, goods: "paper"),
  ]

  expect told(plan_of(cartons, 800, 300), rules) == """
    RESTACK: 4 cartons, 34 kg
    - bleach (cleaning) must not be above pasta (food).
    Steps:
    1. Take off towels.
    2. Take off bleach.
    3. Put towels onto pasta, 40 cm in from the left edge and flush with the front edge of the pallet.
    4. Put bleach onto soap, flush with the left edge and flush with the front edge of the pallet.
    Then it passes: 4 cartons, 34 kg.
    """
}

test "a carton that can't stay with the others is left for another pallet" {
  rules = Rules {
    ..snug_rules(100),
    max_off_center_mm: 150,
    keep_apart: [KeepApart { goods: "cleaning", from: "food", min_gap_mm: 100 }],
  }

  cartons = [
    carton("bleach", 0, 0, 0, 400, 300, 300, weight: 14000, max_load: 80000, goods: "cleaning"),
    carton("beans", 0, 0, 300, 400, 300, 200, weight: 12000, max_load: 90000),
    carton("cereal", 0, 0, 500, 400, 300, 300, weight: 2500, max_load: 6000),
  ]

  expect told(plan_of(cartons, 400, 300), rules) == """
    RESTACK: 3 cartons, 28.5 kg
    - bleach (cleaning) must be at least 100 mm from beans (food).
    Steps:
    1. Take off cereal.
    2. Take off beans.
    3. Take off bleach.
    4. Put beans onto the deck, flush with the left edge and flush with the front edge of the pallet.
    5. Put cereal onto beans, flush with the left edge and flush with the front edge of the pallet.
    Then it passes: 2 cartons, 14.5 kg.
    Left for another pallet: bleach (14 kg).
    """
}

test "cartons that are too high are only taken off" {
  rules = Rules { ..snug_rules(100), max_off_center_mm: 150, max_height_mm: 1000 }
  cartons = [
    carton("water", 0, 0, 0, 400, 300, 400, weight: 13000, max_load: 70000),
    carton("pasta", 0, 0, 400, 400, 300, 400, weight: 6000, max_load: 45000),
    carton("chips", 0, 0, 800, 400, 300, 400, weight: 2000, max_load: 12000),
    carton("towels", 0, 0, 1200, 400, 300, 400, weight: 1500, max_load: 4000, goods: "paper"),
  ]

  expect told(plan_of(cartons, 400, 300), rules) == """
    RESTACK: 4 cartons, 22.5 kg
    - chips reaches 1200 mm high, limit 1000 mm.
    - towels reaches 1600 mm high, limit 1000 mm.
    Steps:
    1. Take off towels.
    2. Take off chips.
    Then it passes: 2 cartons, 19 kg.
    Left for another pallet: towels and chips (3.5 kg).
    """
}

test "the usual order gives way where it would tip the tray" {
  rules = Rules { ..snug_rules(60), max_off_center_mm: 150 }
  cartons = [
    carton("soup", -20, 0, 0, 400, 300, 200, weight: 5000, max_load: 90000),
    carton("tray", 0, 0, 200, 600, 300, 50, weight: 1000, max_load: 30000),
    carton("beans", 0, 0, 250, 200, 300, 150, weight: 10000, max_load: 0),
    carton("peas", 400, 0, 250, 200, 300, 150, weight: 8000, max_load: 0),
  ]

  expect told(plan_of(cartons, 600, 300), rules) == """
    RESTACK: 4 cartons, 24 kg
    - soup overhangs the left edge by 20 mm, limit 0 mm.
    Steps:
    1. Take off peas.
    2. Take off beans.
    3. Take off tray.
    4. Take off soup.
    5. Put soup onto the deck, flush with the left edge and flush with the front edge of the pallet.
    6. Put tray back where it was.
    7. Put beans back where it was.
    8. Put peas back where it was.
    Then it passes: 4 cartons, 24 kg.
    """
}

test "there are no steps if either carton's coming off would tip the tray" {
  rules = Rules { ..snug_rules(25), max_off_center_mm: 150 }
  cartons = [
    carton("cereal", 300, 0, 0, 200, 300, 300, weight: 2500, max_load: 6000),
    carton("tray", 0, 0, 300, 800, 300, 50, weight: 1000, max_load: 30000),
    carton("beans", 0, 0, 350, 200, 300, 150, weight: 10000, max_load: 90000),
    carton("peas", 600, 0, 350, 200, 300, 150, weight: 10000, max_load: 90000),
  ]

  expect told(plan_of(cartons, 800, 300), rules) == """
    RESTACK: 4 cartons, 23.5 kg
    - cereal is crushed under tray: it carries 21 kg, limit 6 kg.
    No safe steps were found. Rebuild around the cartons named above.
    """
}

test "a single move is still given as one" {
  rules = Rules { ..snug_rules(100), max_off_center_mm: 200 }
  cartons = [
    carton("beans", 0, 0, 0, 400, 300, 200, weight: 12000, max_load: 90000),
    carton("cereal", 400, 0, 0, 400, 300, 300, weight: 2500, max_load: 6000),
    carton("tomatoes", 400, 0, 300, 400, 300, 150, weight: 9600, max_load: 80000),
  ]

  expect told(plan_of(cartons, 800, 300), rules) == """
    RESTACK: 3 cartons, 24.1 kg
    - cereal is crushed under tomatoes: it carries 9.6 kg, limit 6 kg.
    Fix: move tomatoes onto beans, flush with the left edge and flush with the front edge of the pallet.
    """
}

test "a distance is rounded up to the nearest centimeter" {
  rules = Rules { ..snug_rules(75), max_off_center_mm: 400 }
  cartons = [
    carton("cereal", 0, 0, 0, 300, 300, 300, weight: 2500, max_load: 6000),
    carton("tomatoes", 0, 0, 300, 300, 300, 150, weight: 9600, max_load: 80000),
    carton("beans", 347, 0, 0, 400, 300, 200, weight: 12000, max_load: 90000),
  ]

  expect told(plan_of(cartons, 750, 300), rules) == """
    RESTACK: 3 cartons, 24.1 kg
    - cereal is crushed under tomatoes: it carries 9.6 kg, limit 6 kg.
    Fix: move tomatoes onto beans, 35 cm in from the left edge and flush with the front edge of the pallet.
    """
}

test "a distance is rounded down to the nearest centimeter" {
  rules = Rules { ..snug_rules(75), max_off_center_mm: 400 }
  cartons = [
    carton("cereal", 650, 0, 0, 300, 300, 300, weight: 2500, max_load: 6000),
    carton("tomatoes", 650, 0, 300, 300, 300, 150, weight: 9600, max_load: 80000),
    carton("beans", 0, 0, 0, 643, 300, 200, weight: 12000, max_load: 90000),
  ]

  expect told(plan_of(cartons, 950, 300), rules) == """
    RESTACK: 3 cartons, 24.1 kg
    - cereal is crushed under tomatoes: it carries 9.6 kg, limit 6 kg.
    Fix: move tomatoes onto beans, 34 cm in from the left edge and flush with the front edge of the pallet.
    """
}

test "half a centimeter goes up" {
  rules = Rules { ..snug_rules(75), max_off_center_mm: 400 }
  cartons = [
    carton("cereal", 0, 0, 0, 300, 300, 300, weight: 2500, max_load: 6000),
    carton("tomatoes", 0, 0, 300, 300, 300, 150, weight: 9600, max_load: 80000),
    carton("beans", 0, 345, 0, 300, 400, 200, weight: 12000, max_load: 90000),
  ]

  expect told(plan_of(cartons, 300, 750), rules) == """
    RESTACK: 3 cartons, 24.1 kg
    - cereal is crushed under tomatoes: it carries 9.6 kg, limit 6 kg.
    Fix: move tomatoes onto beans, flush with the left edge and 35 cm in from the front edge of the pallet.
    """
}

test "a distance that comes to 0 is flush" {
  rules = Rules { ..snug_rules(75), max_off_center_mm: 400 }
  cartons = [
    carton("cereal", 310, 0, 0, 300, 300, 300, weight: 2500, max_load: 6000),
    carton("tomatoes", 310, 0, 300, 300, 300, 150, weight: 9600, max_load: 80000),
    carton("beans", 0, 0, 0, 304, 300, 200, weight: 12000, max_load: 90000),
  ]

  expect told(plan_of(cartons, 610, 300), rules) == """
    RESTACK: 3 cartons, 24.1 kg
    - cereal is crushed under tomatoes: it carries 9.6 kg, limit 6 kg.
    Fix: move tomatoes onto beans, flush with the left edge and flush with the front edge of the pallet.
    """
}

test "a distance past an edge is rounded in the same way" {
  rules = Rules { ..snug_rules(75), max_overhang_mm: 20, max_off_center_mm: 400 }
  cartons = [
    carton("cereal", 290, 0, 0, 300, 300, 300, weight: 2500, max_load: 6000),
    carton("tomatoes", 290, 0, 300, 300, 300, 150, weight: 9600, max_load: 80000),
    carton("beans", -20, 0, 0, 305, 300, 200, weight: 12000, max_load: 90000),
  ]

  expect told(plan_of(cartons, 590, 300), rules) == """
    RESTACK: 3 cartons, 24.1 kg
    - cereal is crushed under tomatoes: it carries 9.6 kg, limit 6 kg.
    Fix: move tomatoes onto beans, 2 cm past the left edge and flush with the front edge of the pallet.
    """
}

test "a long distance stays in centimeters, and a fault in millimeters" {
  rules = Rules { ..snug_rules(75), max_off_center_mm: 600 }
  cartons = [carton("tea", 1125, 250, 0, 100, 200, 100, weight: 800, max_load: 9000)]

  expect told(plan_of(cartons, 1200, 800), rules) == """
    RESTACK: 1 carton, 0.8 kg
    - tea overhangs the right edge by 25 mm, limit 0 mm.
    Fix: move tea onto the deck, 110 cm in from the left edge and 25 cm in from the front edge of the pallet.
    """
}

test "a step's distance is rounded, and a carton still goes back where it was" {
  rules = Rules { ..snug_rules(75), max_off_center_mm: 400 }
  cartons = [
    carton("beans", 233, 0, 0, 397, 300, 200, weight: 12000, max_load: 90000),
    carton("rice", 253, 0, 200, 300, 300, 150, weight: 5000, max_load: 40000),
  ]

  expect told(plan_of(cartons, 600, 300), rules) == """
    RESTACK: 2 cartons, 17 kg
    - beans overhangs the right edge by 30 mm, limit 0 mm.
    Steps:
    1. Take off rice.
    2. Take off beans.
    3. Put beans onto the deck, 20 cm in from the left edge and flush with the front edge of the pallet.
    4. Put rice back where it was.
    Then it passes: 2 cartons, 17 kg.
    """
}

test "the carton that steadies a tray goes on before the one that would fall with it" {
  rules = Rules { ..snug_rules(40), max_off_center_mm: 150, max_height_mm: 600 }
  cartons = [
    carton("oil", 340, 0, 0, 260, 200, 200, weight: 10000, max_load: 100000),
    carton("tray", 0, 0, 200, 600, 200, 100, weight: 20000, max_load: 100000),
    carton("cans", 0, 0, 300, 300, 200, 300, weight: 12000, max_load: 100000),
    carton("rice", 300, 0, 300, 300, 200, 300, weight: 2000, max_load: 100000),
  ]

  expect told(plan_of(cartons, 600, 200), rules) == """
    RESTACK: 4 cartons, 44 kg
    - tray would tip: its weight and load aren't over what it stands on.
    Steps:
    1. Take off cans.
    2. Take off rice.
    3. Put cans onto tray, 30 cm in from the left edge and flush with the front edge of the pallet.
    4. Put rice onto tray, flush with the left edge and flush with the front edge of the pallet.
    Then it passes: 4 cartons, 44 kg.
    """
}

test "a load that's off center is moved just far enough toward the middle" {
  rules = Rules { ..snug_rules(75), max_off_center_mm: 150 }
  cartons = [carton("cans", 0, 250, 0, 400, 300, 200, weight: 12000, max_load: 90000)]

  expect told(plan_of(cartons, 1200, 800), rules, with_steps: false) == """
    RESTACK: 1 carton, 12 kg
    - cans pulls the load to the left: it's 400 mm off center, limit 150 mm.
    Fix: move cans onto the deck, 25 cm in from the left edge and 25 cm in from the front edge of the pallet.
    """
}

test "a prop may give just enough support" {
  rules = Rules { ..snug_rules(75), max_off_center_mm: 400 }
  cartons = [
    carton("post", 0, 0, 0, 410, 300, 200, weight: 9000, max_load: 90000),
    carton("shelf", 0, 0, 200, 800, 300, 50, weight: 1000, max_load: 30000),
    carton("rice", 0, 0, 250, 400, 300, 150, weight: 5000, max_load: 40000),
    carton("spare", 1000, 0, 0, 190, 300, 200, weight: 3000, max_load: 40000),
  ]

  expect told(plan_of(cartons, 1200, 300), rules, with_steps: false) == """
    RESTACK: 4 cartons, 18 kg
    - shelf has 51% of its base supported, and needs 75%.
    Fix: move spare onto the deck, under shelf, 61 cm in from the left edge and flush with the front edge of the pallet.
    """
}

test "a carton is moved to where it holds down the shelf that it was tipping" {
  rules = Rules { ..snug_rules(60), max_off_center_mm: 150 }
  cartons = [
    carton("base", 0, 0, 0, 400, 400, 200, weight: 10000, max_load: 90000),
    carton("shelf", 150, 0, 200, 400, 400, 100, weight: 1000, max_load: 30000),
    carton("beans", 450, 0, 300, 100, 200, 100, weight: 9000, max_load: 90000),
    carton("peas", 450, 200, 300, 100, 200, 100, weight: 9100, max_load: 90000),
  ]

  expect told(plan_of(cartons, 600, 400), rules, with_steps: false) == """
    RESTACK: 4 cartons, 29.1 kg
    - shelf would tip: its weight and load aren't over what it stands on.
    Fix: move beans onto shelf, 25 cm in from the left edge and flush with the front edge of the pallet.
    """
}

test "a carton comes out from under a lid, to a place that only works in millimeters" {
  rules = Rules { ..snug_rules(75), max_off_center_mm: 150 }
  cartons = [
    carton("beans", 0, 0, 0, 400, 300, 200, weight: 12000, max_load: 90000),
    carton("eggs", 400, 0, 0, 200, 300, 200, weight: 2000, max_load: 0),
    carton("soup", 600, 0, 0, 403, 300, 200, weight: 12000, max_load: 90000),
    carton("lid", 0, 0, 200, 1000, 300, 50, weight: 5000, max_load: 0),
  ]

  expect told(plan_of(cartons, 1203, 300), rules, with_steps: false) == """
    RESTACK: 4 cartons, 31 kg
    - eggs is crushed under lid: it carries 1 kg, limit 0 kg.
    Fix: move eggs from under lid onto the deck, 1003 mm in from the left edge and flush with the front edge of the pallet.
    """
}

test "a crushed carton under a sheet is swapped with one on top" {
  rules = Rules { ..snug_rules(100), max_off_center_mm: 150, max_height_mm: 405 }
  cartons = [
    carton("beans", 0, 0, 0, 400, 300, 200, weight: 6000, max_load: 90000),
    carton("cereal", 400, 0, 0, 400, 300, 200, weight: 3000, max_load: 1000),
    carton("sheet", 0, 0, 200, 800, 300, 5, weight: 400, max_load: 90000),
    carton("rice", 0, 0, 205, 400, 300, 200, weight: 5000, max_load: 40000),
    carton("soup", 400, 0, 205, 400, 300, 200, weight: 6000, max_load: 90000),
  ]

  expect told(plan_of(cartons, 800, 300), rules) == """
    RESTACK: 5 cartons, 20.4 kg
    - cereal is crushed under sheet: it carries 5.7 kg, limit 1 kg.
    Steps:
    1. Take off rice.
    2. Take off soup.
    3. Take off sheet.
    4. Take off cereal.
    5. Put soup onto the deck, 40 cm in from the left edge and flush with the front edge of the pallet.
    6. Put sheet back where it was.
    7. Put rice back where it was.
    8. Put cereal onto sheet, 40 cm in from the left edge and flush with the front edge of the pallet.
    Then it passes: 5 cartons, 20.4 kg.
    """
}

test "a restack may keep no carton at all" {
  rules = Rules { ..snug_rules(75), max_off_center_mm: 150 }
  cartons = [carton("crate", 0, 0, 0, 650, 400, 200, weight: 20000, max_load: 90000)]

  expect told(plan_of(cartons, 600, 400), rules) == """
    RESTACK: 1 carton, 20 kg
    - crate overhangs the right edge by 50 mm, limit 0 mm.
    Steps:
    1. Take off crate.
    Then it passes: 0 cartons, 0 kg.
    Left for another pallet: crate (20 kg).
    """
}
