// The ways that a stack can break the warehouse's rules. Each one names the cartons at fault.
import json { Json }

pub type Fault =
  | crushed(Crushed)
  | unsupported(Unsupported)
  | tipping(Tipping)
  | overhang(Overhang)
  | too_tall(TooTall)
  | too_close(TooClose)
  | above(Above)
  | off_center(OffCenter)

pub Fault is Json { tag = :member("fault") }

pub type Side = left | right | front | back

// `under` lists the cartons whose weight comes directly onto it.
pub data Crushed { carton: Text, load_g: Int, max_load_g: Int, under: List<Text> }

pub data Unsupported { carton: Text, held_mm2: Int, base_mm2: Int, min_support_percent: Int }

pub data Tipping { carton: Text }

// This is the side that it sticks out furthest on.
pub data Overhang { carton: Text, side: Side, overhang_mm: Int, max_overhang_mm: Int }

pub data TooTall { carton: Text, top_mm: Int, max_height_mm: Int }

pub data TooClose {
  carton: Text,
  goods: Text,
  others: List<Text>,
  other_goods: Text,
  min_gap_mm: Int,
}

pub data Above { carton: Text, goods: Text, others: List<Text>, other_goods: Text }

// The whole load is too far toward one side, and this carton pulls it that way the hardest.
pub data OffCenter { carton: Text, side: Side, off_center_mm: Int, max_off_center_mm: Int }

// Returns the ids of all the cartons that the fault names.
pub fn Fault.cartons(self) -> List<Text> {
  match self {
    :crushed(f) => [f.carton] + f.under
    :unsupported(f) => [f.carton]
    :tipping(f) => [f.carton]
    :overhang(f) => [f.carton]
    :too_tall(f) => [f.carton]
    :too_close(f) => [f.carton] + f.others
    :above(f) => [f.carton] + f.others
    :off_center(f) => [f.carton]
  }
}
