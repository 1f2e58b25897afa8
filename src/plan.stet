// What the library is given: a pallet's stacking plan, and the warehouse's rules.
import json { Json }
import ./geometry { Block, Rect, Span }
import ./laws { can_be_judged, can_exist, is_in_same_space, lists_all_goods, spells_goods_one_way }
import ./names { reading }

// These limits, 100 meters and 1,000 tonnes, are only there to keep the arithmetic exact.
internal const max_mm = 100_000
const max_grams = 1_000_000_000

pub type Offset = Int where -max_mm <= it <= max_mm
pub type Distance = Int where 0 <= it <= max_mm
pub type Length = Int where 1 <= it <= max_mm
pub type Weight = Int where 1 <= it <= max_grams
pub type Rating = Int where 0 <= it <= max_grams
pub type Percent = Int where 0 <= it <= 100

// Names are printed in instructions, where a line break could pass for another instruction.
pub type Name = Text where is_name(it), "must be printable, and not blank"

fn is_name(text: Str) -> Bool {
  not reading(text).is_empty() and not text.char_list().any(char => char.is_unsafe_to_print())
}

pub data Pallet { width_mm: Length, depth_mm: Length }

// A carton's position is that of its front left bottom corner, measured from the front left corner
// of the pallet's deck.
pub data Carton {
  id: Name,
  goods: Name,
  x_mm: Offset,
  y_mm: Offset,
  z_mm: Distance,
  width_mm: Length,
  depth_mm: Length,
  height_mm: Length,
  weight_g: Weight,
  max_load_g: Rating,  // The most that it can carry on top.
}

pub data Plan { pallet: Pallet, cartons: List<Carton> }

pub data KeepApart { goods: Name, from: Name, min_gap_mm: Length }
pub data NeverAbove { goods: Name, over: Name }

pub data Rules {
  // Every kind of goods is listed, so that a misspelled one can't slip past a separation rule.
  goods: List<Name>,
  min_support_percent: Percent,
  max_overhang_mm: Distance,
  max_off_center_mm: Distance,
  max_height_mm: Length? = none,
  // A carton still rests on a surface that's this far below it, since cartons give a little.
  contact_gap_mm: Distance = 0,
  keep_apart: List<KeepApart> = [],
  never_above: List<NeverAbove> = [],
}

pub Plan is Json
pub Rules is Json

internal fn Pallet.deck(self) -> Rect {
  Rect { x: Span { from: 0, to: @width_mm }, y: Span { from: 0, to: @depth_mm } }
}

internal fn Carton.block(self) -> Block {
  Block {
    x: Span { from: @x_mm, to: @x_mm + @width_mm },
    y: Span { from: @y_mm, to: @y_mm + @depth_mm },
    z: Span { from: @z_mm, to: @z_mm + @height_mm },
  }
}

// Why a plan can't be judged at all.
pub type Invalid =
  | unknown_goods_in_rule(goods: Text)
  | twin_goods(goods: Text, other: Text)
  | unknown_goods(id: Text, goods: Text)
  | repeated_id(id: Text)
  | too_thin(id: Text)
  | same_space(id: Text, other: Text)

pub Invalid is Shown {
  fn text(self) -> Text {
    match self {
      :unknown_goods_in_rule(goods) => "a rule names \"{goods}\", which isn't in the list of goods"
      :twin_goods(goods, other) =>
        "the list of goods has \"{goods}\" and \"{other}\", which read the same"
      :unknown_goods(id, goods) => "{id} holds \"{goods}\", which isn't in the list of goods"
      :repeated_id(id) => "two cartons have the id {id}"
      :too_thin(id) => "{id} must be taller than contact_gap_mm"
      :same_space(id, other) => "{id} and {other} take up the same space"
    }
  }
}

// Returns the first reason that the plan can't be judged by these rules, if there is one.
pub fn Plan.problem(self, rules: Rules) -> Invalid? {
  claim (result is none) == can_be_judged(self, rules)

  if rules.unlisted_goods() is some(goods) { return :unknown_goods_in_rule(goods) }
  if rules.twin_goods() is some((goods, other)) { return :twin_goods(goods, other) }

  var ids = Set<Text>()
  for at, carton in @cartons {
    invariant can_exist(@cartons[..at], rules)
    invariant every id: Text {
      ids.has(id) == any j in 0..at { reading(@cartons[j].id) == id }
    }

    if not rules.goods.has(carton.goods) { return :unknown_goods(carton.id, carton.goods) }
    if not ids.add(reading(carton.id)) { return :repeated_id(carton.id) }

    // A carton above it would rest both on it and on what's under it, and count that area twice.
    if carton.height_mm <= rules.contact_gap_mm { return :too_thin(carton.id) }

    block = carton.block()
    prove every other in @cartons {
      other.block().overlaps(block) == is_in_same_space(other, carton)
    }

    if @cartons[..at].first_where(other => other.block().overlaps(block)) is some(other) {
      return :same_space(other.id, carton.id)
    }
  }

  none
}

fn Rules.unlisted_goods(self) -> Text? {
  claim (result is none) == lists_all_goods(self)

  for rule in @keep_apart {
    if not @goods.has(rule.goods) { return rule.goods }
    if not @goods.has(rule.from) { return rule.from }
  }

  for rule in @never_above {
    if not @goods.has(rule.goods) { return rule.goods }
    if not @goods.has(rule.over) { return rule.over }
  }

  none
}

// Returns two spellings that read the same, of which a rule could name just one.
fn Rules.twin_goods(self) -> (Text, Text)? {
  claim (result is none) == spells_goods_one_way(self)

  var spellings = Map<Text, Text>()
  for at, goods in @goods {
    invariant every j in 0..at { spellings.get(reading(@goods[j])) == @goods[j] }
    invariant every key, spelling in spellings {
      any j in 0..at { @goods[j] == spelling and reading(@goods[j]) == key }
    }

    key = reading(goods)
    if spellings.get(key) is some(first) and first != goods { return (first, goods) }
    spellings[key] = goods
  }

  none
}
