// Lists the places where a carton could be put down: free, held up well enough, within the limits
// on overhang and height, and with the pallet in balance.
import ./balance { Lean }
import ./geometry { Block, Rect, Span }
import ./judging { height_fault, is_held_enough }
import ./moves { Move }
import ./plan { Carton, Distance, Offset, Pallet, Rules }
import ./stack { Stack }
import ./work { Work, comparisons_for_positions, comparisons_for_row }

// Positions are tried every 10 mm, or in 300 steps across a surface that's longer than 3 m.
pub const finest_grid_mm = 10
const max_grid_steps = 300

// `at` is a position in the stack's cartons.
pub data Touch { at: Size, patch: Rect }

// `floors` are the cartons that it would rest on, and `roofs` those that would rest on it.
pub data Spot { move: Move, held_mm2: Int, floors: List<Touch>, roofs: List<Touch> }

// The best supported place comes first, then the one on the fewest cartons, then one that needs no
// turn, and then the nearest. By distance alone, a crushing carton would only be slid partly off.
pub fn Spot.rank(self, carton: Carton) -> (Int, Int, Bool, Int, Int, Int, Int) {
  distance = @move.distance_mm(carton)
  (-@held_mm2, @floors.size, @move.is_turned, distance, @move.z_mm, @move.y_mm, @move.x_mm)
}

data Neighbor { at: Size, block: Block }

// What matters to a carton whose base is at one height.
data Level {
  z_mm: Distance,
  grid_mm: Int,
  // The cartons that it could rest on, could line up beside, and could have resting on it.
  floors: List<Neighbor>,
  walls: List<Neighbor>,
  roofs: List<Neighbor>,
  // Those whose footprints it has to stay out of.
  obstacles: List<Neighbor>,
}

// `rest` is the stack without the carton. With `must_bear`, only places under a carton are listed.
pub fn find_spots(carton: Carton, rest: Stack, rules: Rules, must_bear: Bool) -> List<Spot> {
  neighbors = neighbors_in(rest)
  lean = Lean.of(rest.cartons, rest.pallet)

  var spots = List<Spot>()
  for z_mm in find_heights(carton, rest, rules) {
    level = Level.at(z_mm, carton.height_mm, neighbors, rules.contact_gap_mm)
    if must_bear and level.roofs.is_empty() { continue }
    _ = level.add_spots(edit spots, carton, lean, rest.pallet, rules, must_bear)
  }

  spots
}

// Lists those at one height that have nothing above them. The grid may be coarser than usual.
pub fn find_open_spots(
  carton: Carton,
  rest: Stack,
  rules: Rules,
  z_mm: Distance,
  grid_mm: Int,
  edit work: Work,
) -> List<Spot> {
  neighbors = neighbors_in(rest)
  level = Level {
    ..Level.at(z_mm, carton.height_mm, neighbors, rules.contact_gap_mm),
    grid_mm,
    obstacles: neighbors.filter(each => each.block.z.to > z_mm),
  }

  var spots = List<Spot>()
  lean = Lean.of(rest.cartons, rest.pallet)
  comparisons = level.add_spots(edit spots, carton, lean, rest.pallet, rules, false)
  work.add_spot_listing(rest.cartons.size, comparisons, spots.size)
  spots
}

// Lists all those that have nothing above them.
pub fn find_top_spots(carton: Carton, rest: Stack, rules: Rules, edit work: Work) -> List<Spot> {
  find_heights(carton, rest, rules)
    .flat_map(z_mm => find_open_spots(carton, rest, rules, z_mm, finest_grid_mm, edit work))
}

// Returns the heights that aren't too high for the carton, and have enough bare surface to hold it.
pub fn find_heights(carton: Carton, rest: Stack, rules: Rules) -> List<Distance> {
  var surfaces = rest.cartons.map(each => (each.block().z.to, each.block().footprint().area()))
  var deck_mm2 = rest.pallet.deck().area()
  for at, footing in rest.footings {
    if footing.is_floating { continue }
    if footing.contacts.is_empty() { deck_mm2 -= rest.patches(at).sum(patch => patch.area()) }
    for contact in footing.contacts { surfaces[contact.below].1 -= contact.patch.area() }
  }

  surfaces.retain(((_, bare_mm2)) => bare_mm2 > 0)
  surfaces.insert(0, (0, deck_mm2))
  Set.of(surfaces.map(((top, _)) => top)).filter_map(height => {
    z_mm = try Distance.of(height)
    bare_mm2 =
      surfaces.sum(((top, mm2)) => if 0 <= z_mm - top <= rules.contact_gap_mm { mm2 } else { 0 })
    fits = is_held_enough(bare_mm2, carton.block().footprint().area(), rules)
      and height_fault(Carton { ..carton, z_mm }, rules) is none
    if fits { z_mm } else { none }
  })
}

fn neighbors_in(rest: Stack) -> List<Neighbor> {
  List.filled_by(rest.cartons.size, at => Neighbor { at, block: rest.cartons[at].block() })
}

fn Level.at(z_mm: Distance, height_mm: Int, neighbors: [Neighbor], gap_mm: Int) -> Level {
  z = Span { from: z_mm, to: z_mm + height_mm }
  walls = neighbors.filter(each => each.block.z.overlaps(z))
  Level {
    z_mm,
    grid_mm: finest_grid_mm,
    floors: neighbors.filter(each => 0 <= z.from - each.block.z.to <= gap_mm),
    walls,
    roofs: neighbors.filter(each => 0 <= each.block.z.from - z.to <= gap_mm),
    obstacles: walls,
  }
}

// Returns about how many comparisons it took.
fn Level.add_spots(
  self,
  edit spots: List<Spot>,
  carton: Carton,
  rest: Lean,
  pallet: Pallet,
  rules: Rules,
  must_bear: Bool,
) -> Int {
  var comparisons = 0
  for is_turned in [false, true] {
    if is_turned and carton.width_mm == carton.depth_mm { continue }
    start = Move { carton: carton.id, x_mm: carton.x_mm, y_mm: carton.y_mm, z_mm: @z_mm, is_turned }
    placed = start.place(carton)
    (xs, ys) = @balanced_positions(placed, rest, pallet, rules)
    comparisons += comparisons_for_positions(xs.size + ys.size)
    for x_mm in xs {
      x = Span { from: x_mm, to: x_mm + placed.width_mm }
      if @z_mm > 0 and not @could_hold(x, placed.depth_mm, rules) { continue }
      row = @across(x)
      comparisons += comparisons_for_row(@obstacles.size, ys.size)
      var free_from = Int.min_value()
      for y_mm in ys {
        if y_mm < free_from { continue }
        base = Rect { x, y: Span { from: y_mm, to: y_mm + placed.depth_mm } }
        if row.obstacles.first_where(each => each.block.y.overlaps(base.y)) is some(obstacle) {
          free_from = obstacle.block.y.to
          continue
        }

        held_mm2 = row.held_mm2(base, pallet) else continue
        if not is_held_enough(held_mm2, base.area(), rules) { continue }
        roofs = touches(base, row.roofs)
        if must_bear and roofs.is_empty() { continue }
        spots.push(Spot {
          move: Move { ..start, x_mm, y_mm },
          held_mm2,
          floors: touches(base, row.floors),
          roofs,
        })
      }
    }
  }

  comparisons
}

// Balance is judged on each axis separately, so it can narrow each list before they're combined.
fn Level.balanced_positions(
  self,
  carton: Carton,
  rest: Lean,
  pallet: Pallet,
  rules: Rules,
) -> (List<Offset>, List<Offset>) {
  limit = rules.max_off_center_mm
  var xs = @positions(carton.block().x, pallet.deck().x, rules, block => block.x)
  var ys = @positions(carton.block().y, pallet.deck().y, rules, block => block.y)
  xs.retain(x_mm => rest.plus(Carton { ..carton, x_mm }, pallet).is_within(:left, :right, limit))
  ys.retain(y_mm => rest.plus(Carton { ..carton, y_mm }, pallet).is_within(:front, :back, limit))
  (xs, ys)
}

// Returns where to try the near edge of a carton that now spans `now` on one axis: where it is, on
// the grid, and lined up with the edges of the deck and of each neighbor.
fn Level.positions(
  self,
  now: Span,
  deck: Span,
  rules: Rules,
  axis: fn(Block) -> Span,
) -> List<Offset> {
  size = now.length()
  floors: List<Span> = if @z_mm == 0 { [deck] } else { @floors.map(floor => axis(floor.block)) }
  nearest = floors.map(span => span.from).min() else return []
  furthest = floors.map(span => span.to).max() else return []
  low = max(nearest - size + 1, deck.from - rules.max_overhang_mm)
  high = min(furthest - 1, deck.to + rules.max_overhang_mm - size)

  var tries: List<Int> = [now.from, low, high]
  step = max(@grid_mm, (high - low).ceil_div(max_grid_steps))
  for multiple in low.ceil_div(step)..=high.floor_div(step) { tries.push(multiple * step) }
  for span in [deck] + floors + @roofs.map(roof => axis(roof.block)) {
    tries.extend([span.from, span.to - size, (span.from + span.to - size) / 2])
  }

  for wall in @walls {
    tries.extend([axis(wall.block).from - size, axis(wall.block).to])
  }

  tries.retain(position => low <= position <= high)
  tries.sort()
  tries.dedup()
  tries.filter_map(position => Offset.of(position))
}

// A quick test of whether there's enough floor in one row, for a base that's this deep.
fn Level.could_hold(self, x: Span, depth_mm: Int, rules: Rules) -> Bool {
  most_mm2 = @floors.sum(floor => {
    max(x.shared_with(floor.block.x).length(), 0) * min(depth_mm, floor.block.y.length())
  })

  is_held_enough(most_mm2, x.length() * depth_mm, rules)
}

fn Level.across(self, x: Span) -> Level {
  Level {
    z_mm: @z_mm,
    grid_mm: @grid_mm,
    floors: @floors.filter(floor => floor.block.x.overlaps(x)),
    walls: [],
    roofs: @roofs.filter(roof => roof.block.x.overlaps(x)),
    obstacles: @obstacles.filter(each => each.block.x.overlaps(x)),
  }
}

// Returns how much of a base would be held up, or none if a carton can't be put down there. The
// level has to have been narrowed to the base by `across`.
fn Level.held_mm2(self, base: Rect, pallet: Pallet) -> Int? {
  if @z_mm == 0 { return base.shared_with(pallet.deck())?.area() }

  // It has to be set down, as `is_set_down` says. Within one row, that takes just one axis.
  if not @floors.any(floor => floor.block.z.to == @z_mm and floor.block.y.overlaps(base.y)) {
    return none
  }

  @floors.sum(floor => base.shared_with(floor.block.footprint())?.area() else 0)
}

fn touches(base: Rect, neighbors: [Neighbor]) -> List<Touch> {
  neighbors.filter_map(each => base.shared_with(each.block.footprint())
    .map(patch => Touch { at: each.at, patch }))
}
