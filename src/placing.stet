// Adds one carton to a pallet that's being rebuilt, where it breaks no rule. The load may still be
// off center, and a carton that was already tipping may go on doing so.
import ./job { Job }
import ./judging { Judgment, is_held_enough }
import ./plan { Carton }
import ./separation { may_be_neighbors }
import ./spots { Spot }
import ./stack { find_footing }
import ./tipping { tips_unloaded }

pub fn put_home(carton: Carton, site: Judgment, edit job: Job) -> Judgment? {
  stack = site.stack
  job.work.add_home_check(stack.cartons.size)
  block = carton.block()
  if stack.cartons.any(other => other.block().overlaps(block)) { return none }

  held_mm2 = find_footing(carton, stack.cartons, stack.contact_gap_mm)
    .patches(block.footprint(), stack.pallet)
    .sum(patch => patch.area())
  if not is_held_enough(held_mm2, block.footprint().area(), job.rules) { return none }
  put(carton, site, edit job)
}

pub fn put_in_first(spots: [Spot], carton: Carton, site: Judgment, edit job: Job) -> Judgment? {
  for spot in spots {
    if put(spot.move.place(carton), site, edit job) is some(after) { return after }
  }

  none
}

// The carton's place has to be free.
pub fn put(placed: Carton, site: Judgment, edit job: Job) -> Judgment? {
  cartons = site.stack.cartons
  job.work.add_place_check(cartons.size)
  if not cartons.all(other => may_be_neighbors(placed, other, job.rules)) { return none }
  if tips_unloaded(placed, site.stack) { return none }

  after = job.judge(copy cartons + [placed])
  is_sound = after.faults.all(fault => {
    fault is :off_center(_) or fault is :tipping(_) and site.faults.has(fault)
  })

  if is_sound { after } else { none }
}
