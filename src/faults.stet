// The ways that a stack can break the warehouse's rules. Each one names the cartons at fault.
import json { Json }

pub type Fault =
  | crushed(Crushed)
  | unsupported(Unsupported)
  | tipping(Tipping)
  | overhang(Overhang)
  | too_tall(TooTall)
  | too_close(TooClose)
  | above(Above)
  | off_center(OffCenter)

pub Fault is Json { tag = :member("fault") }

pub type Side = left | right | front | back

// `under` lists the cartons whose weight comes directly onto it.
pub data Crushed { carton: Text, load_g: Int, max_load_g: Int, under: List<Text> }

pub data Unsupported { carton: Text, held_mm2: Int, base_mm2: Int, min_support_percent: Int }

pub data Tipping { carton: Text }

// This is the side that it sticks out furthest on.
pub data Overhang { carton: Text, side: Side, overhang_mm: Int, max_overhang_mm: Int }

pub data TooTall { carton: Text, top_mm: Int, max_height_mm: Int }

pub data TooClose {
  carton: Text,
  goods: Text,
  others: List<Text>,
  other_goods: Text,
  min_gap_mm: Int,
}

pub data Above { carton: Text, goods: Text, others: List<Text>, other_goods: Text }

// The whole load is too far toward one side, and this carton pulls it that way the hardest.
pub data OffCenter { carton: Text, side: Side, off_center_mm: Int, max_off_center_mm: Int }

// Returns the id of the carton at fault.
internal fn Fault.carton(self) -> Str {
  match self {
    :crushed(f) => f.carton
    :unsupported(f) => f.carton
    :tipping(f) => f.carton
    :overhang(f) => f.carton
    :too_tall(f) => f.carton
    :too_close(f) => f.carton
    :above(f) => f.carton
    :off_center(f) => f.carton
  }
}

// Returns the ids of all the cartons that the fault names, beginning with the one at fault.
pub fn Fault.cartons(self) -> List<Text> {
  var ids: List<Text> = [@carton()]
  match self {
    :crushed(f) => ids.extend(f.under)
    :too_close(f) => ids.extend(f.others)
    :above(f) => ids.extend(f.others)
    :unsupported(_) | :tipping(_) | :overhang(_) | :too_tall(_) | :off_center(_) => {}
  }

  ids
}

// The ways that a carton can give way or fall. These matter while a picker is at work on the
// pallet, and the other faults only once it's finished.
internal type Danger = crushed | unsupported | tipping

// Returns the danger that the carton at fault is in, if the fault is one.
internal fn Fault.danger(self) -> Danger? {
  match self {
    :crushed(_) => :crushed
    :unsupported(_) => :unsupported
    :tipping(_) => :tipping
    :overhang(_) | :too_tall(_) | :too_close(_) | :above(_) | :off_center(_) => none
  }
}

internal fn Fault.is_danger_to(self, id: Str) -> Bool { @danger() is not none and @carton() == id }

// Whether the fault is a danger that its carton wasn't in before.
internal fn Fault.is_new_danger(self, before: [Fault]) -> Bool {
  claim result == not is_old(self, before)

  danger = @danger() else return false
  id = @carton()
  not before.any(was => was.danger() == danger and was.carton() == id)
}

// If the fault is a danger to a carton, that carton was in the same danger before. This is
// for the claims, so it sorts the faults again on purpose.
internal spec fn is_old(fault: Fault, before: [Fault]) -> Bool {
  match fault {
    :crushed(now) => any was in before { was is :crushed(f) and f.carton == now.carton }
    :unsupported(now) => any was in before { was is :unsupported(f) and f.carton == now.carton }
    :tipping(now) => any was in before { was is :tipping(f) and f.carton == now.carton }
    :overhang(_) | :too_tall(_) | :too_close(_) | :above(_) | :off_center(_) => true
  }
}
