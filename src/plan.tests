import random
import ./samples { carton, lax_rules, plan_of }

test "cartons may touch, but not share a millimeter" {
  a = carton("a", 0, 0, 0)
  (x, y, z) = each((400, 0, 0), (0, 400, 0), (0, 0, 200))
  expect plan_of([a, carton("b", x, y, z)]).problem(lax_rules()) is none
  expect plan_of([a, carton("b", 399, 399, 199)]).problem(lax_rules()) == :same_space("a", "b")
}

test "an id names one carton" {
  twins = plan_of([carton("a", 0, 0, 0), carton("a", 400, 0, 0)])
  expect twins.problem(lax_rules()) == :repeated_id("a")
}

test "misspelled goods are refused, in a carton or in a rule" {
  soap = plan_of([carton("a", 0, 0, 0, goods: "Cleaning")])
  expect soap.problem(lax_rules()) == :unknown_goods("a", "Cleaning")

  (first, second) = each(("fod", "paper"), ("paper", "fod"))
  apart = Rules {
    ..lax_rules(),
    keep_apart: [KeepApart { goods: first, from: second, min_gap_mm: 1 }],
  }

  above = Rules { ..lax_rules(), never_above: [NeverAbove { goods: first, over: second }] }
  expect plan_of([]).problem(apart) == :unknown_goods_in_rule("fod")
  expect plan_of([]).problem(above) == :unknown_goods_in_rule("fod")
}

test "a carton is taller than the contact gap" {
  rules = Rules { ..lax_rules(), contact_gap_mm: 5 }
  expect plan_of([carton("a", 0, 0, 0, height: 5)]).problem(rules) == :too_thin("a")
  expect plan_of([carton("a", 0, 0, 0, height: 6)]).problem(rules) is none
}

test "a name is one printable line" {
  expect is_name("Müsli 12")
  expect not is_name(each("", " ", "a\nPASS", "a\u{1b}[2J"))
}

test "a name has something to see" {
  expect not is_name(each("\u{ad}", "\u{3164}", "\u{fe0f}", " \u{ad} "))
  expect is_name("Früh\u{ad}stück")
}

const spaces: List<Text> = [
  " ",
  "\u{a0}",
  "\u{1680}",
  "\u{2003}",
  "\u{202f}",
  "\u{2800}",
  "\u{3000}",
]

const invisibles: List<Text> = [
  "\u{ad}",
  "\u{34f}",
  "\u{200b}",
  "\u{200d}",
  "\u{2060}",
  "\u{3164}",
  "\u{fe0f}",
  "\u{feff}",
]

// Each row has the ways to type one letter. The third is a Cyrillic a.
const letters: List<List<Text>> = [
  ["a"],
  ["A"],
  ["\u{430}"],
  ["\u{e1}", "a\u{301}", "a\u{341}"],
  ["\u{1ead}", "\u{e2}\u{323}", "a\u{302}\u{323}", "a\u{323}\u{302}"],
  ["2"],
  ["²"],
]

fn run_of(choices: [Text], at_least: Int, edit rng: random.Rng) -> Text {
  List.filled_by(at_least + rng.below(3), _ => choices[rng.below(choices.size)]).join("")
}

// A word is a list of rows of `letters`.
fn random_words(edit rng: random.Rng) -> List<List<Int>> {
  List.filled_by(
    1 + rng.below(2),
    _ => List<Int>.filled_by(1 + rng.below(2), _ => rng.below(letters.size)),
  )
}

fn typed_any_way(words: [List<Int>], edit rng: random.Rng) -> Text {
  var plain = ""
  for at, word in words {
    plain.add(run_of(spaces, min(at, 1), edit rng))
    for row in word { plain.add(letters[row][rng.below(letters[row].size)]) }
  }

  plain.add(run_of(spaces, 0, edit rng))
  var typed = run_of(invisibles, 0, edit rng)
  for char in plain.chars { typed.add("{char}{run_of(invisibles, 0, edit rng)}") }
  typed
}

test "two ids, or two spellings of goods, are refused exactly if they're the same words" (
  seed: u64,
) {
  var rng = random.new(seed)
  words = random_words(edit rng)
  run_together: List<List<Int>> = [words.flat_map(word => word)]
  for others in [words, run_together, random_words(edit rng)] {
    a = typed_any_way(words, edit rng)
    b = typed_any_way(others, edit rng)
    problem = plan_of([carton(a, 0, 0, 0), carton(b, 400, 0, 0)]).problem(lax_rules())
    expect if words == others { problem == :repeated_id(b) } else { problem is none }

    rules = Rules { ..lax_rules(), goods: [a, "food", b] }
    expect (plan_of([]).problem(rules) is not none) == (words == others and a != b)
  }
}

test "goods may be listed twice in the same spelling" {
  expect plan_of([]).problem(Rules { ..lax_rules(), goods: ["soap ", "soap "] }) is none
}

test "a name of only spaces and invisible characters is blank" (seed: u64) {
  var rng = random.new(seed)
  expect not is_name(run_of(spaces + invisibles, 1, edit rng))
}
