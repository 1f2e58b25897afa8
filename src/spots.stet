// Lists the places where a carton could be put down: free, held up well enough, within the limits
// on overhang and height, and with the pallet in balance.
import ./balance { Lean }
import ./geometry { Block, Rect, Span }
import ./judging { height_fault, is_held_enough }
import ./moves { Move }
import ./plan { Carton, Distance, Offset, Plan, Rules }

// Positions are tried every 10 mm, or in 300 steps across a surface that's longer than 3 m.
const grid_mm = 10
const max_grid_steps = 300

pub data Spot { move: Move, held_mm2: Int, floor_count: Size, is_under_carton: Bool }

// What matters to a carton whose base is at one height.
data Level {
  // The tops that it could rest on, or the deck.
  floors: List<Block>,
  // The cartons that it could run into.
  walls: List<Block>,
  // The cartons that could come to rest on it.
  roofs: List<Block>,
}

// `rest` is the plan without the carton. With `must_bear`, only places under a carton are listed.
pub fn find_spots(carton: Carton, rest: Plan, rules: Rules, must_bear: Bool) -> List<Spot> {
  blocks = rest.cartons.map(other => other.block())
  heights = Set.of([0] + blocks.map(block => block.z.to))
  lean = Lean.of(rest.cartons, rest.pallet)

  var spots = List<Spot>()
  for height in heights {
    z_mm = Distance.of(height) else continue
    level =
      Level.at(Span { from: z_mm, to: z_mm + carton.height_mm }, blocks, rest.pallet.deck(), rules)
    if must_bear and level.roofs.is_empty() { continue }

    for is_turned in [false, true] {
      if is_turned and carton.width_mm == carton.depth_mm { continue }
      start = Move { carton: carton.id, x_mm: carton.x_mm, y_mm: carton.y_mm, z_mm, is_turned }
      placed = start.place(carton)
      if height_fault(placed, rules) is not none { continue }

      xs = level
        .positions(placed.block().x, rest.pallet.width_mm, rules, block => block.x)
        .filter(
          x_mm => lean.plus(Carton { ..placed, x_mm }, rest.pallet)
            .is_within(:left, :right, rules.max_off_center_mm)
        )
      ys = level
        .positions(placed.block().y, rest.pallet.depth_mm, rules, block => block.y)
        .filter(
          y_mm => lean.plus(Carton { ..placed, y_mm }, rest.pallet)
            .is_within(:front, :back, rules.max_off_center_mm)
        )

      for x_mm in xs {
        x = Span { from: x_mm, to: x_mm + placed.width_mm }
        row = level.across(x)
        for y_mm in ys {
          base = Rect { x, y: Span { from: y_mm, to: y_mm + placed.depth_mm } }
          held_mm2 = row.held_mm2(base, z_mm) else continue
          is_under_carton = row.roofs.any(block => block.y.overlaps(base.y))
          if is_held_enough(held_mm2, base.area(), rules) and (is_under_carton or not must_bear) {
            floor_count = row.floors.count(block => block.y.overlaps(base.y))
            spots.push(Spot {
              move: Move { ..start, x_mm, y_mm },
              held_mm2,
              floor_count,
              is_under_carton,
            })
          }
        }
      }
    }
  }

  spots
}

fn Level.at(z: Span, blocks: [Block], deck: Rect, rules: Rules) -> Level {
  gap = rules.contact_gap_mm
  var floors = blocks.filter(block => 0 <= z.from - block.z.to <= gap)
  if z.from == 0 {
    floors.push(Block { x: deck.x, y: deck.y, z: Span { from: 0, to: 0 } })
  }

  Level {
    floors,
    walls: blocks.filter(block => block.z.overlaps(z)),
    roofs: blocks.filter(block => 0 <= block.z.from - z.to <= gap),
  }
}

// Returns where to try the near edge of a carton that now spans `now` on one axis: where it is, on
// the grid, and lined up with each block's edges.
fn Level.positions(
  self,
  now: Span,
  deck_mm: Int,
  rules: Rules,
  axis: fn(Block) -> Span,
) -> List<Offset> {
  size = now.length()
  floors = @floors.map(block => axis(block))
  nearest = floors.map(span => span.from).min() else return []
  furthest = floors.map(span => span.to).max() else return []
  low = max(nearest - size + 1, -rules.max_overhang_mm)
  high = min(furthest - 1, deck_mm + rules.max_overhang_mm - size)

  var tries: List<Int> = [now.from, low, high, (deck_mm - size) / 2]
  step = max(grid_mm, (high - low).ceil_div(max_grid_steps))
  for multiple in low.ceil_div(step)..=high.floor_div(step) { tries.push(multiple * step) }
  for block in @floors + @roofs {
    span = axis(block)
    tries.extend([span.from, span.to - size, (span.from + span.to - size) / 2])
  }

  for block in @walls { tries.extend([axis(block).from - size, axis(block).to]) }

  tries.retain(position => low <= position <= high)
  tries.sort()
  tries.dedup()
  tries.filter_map(position => Offset.of(position))
}

fn Level.across(self, x: Span) -> Level {
  Level {
    floors: @floors.filter(block => block.x.overlaps(x)),
    walls: @walls.filter(block => block.x.overlaps(x)),
    roofs: @roofs.filter(block => block.x.overlaps(x)),
  }
}

// Returns how much of a base would be held up, or none if a carton can't be put down there. The
// level has to have been narrowed to the base by `across`.
fn Level.held_mm2(self, base: Rect, z_mm: Int) -> Int? {
  // A carton that's put down touches something, though its other floors may be a little lower.
  if not @floors.any(block => block.z.to == z_mm and block.y.overlaps(base.y)) { return none }
  if @walls.any(block => block.y.overlaps(base.y)) { return none }
  @floors.sum(block => base.shared_with(block.footprint())?.area() else 0)
}
