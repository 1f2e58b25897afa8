// One round of the search: takes part of a pallet down, and builds it up again in some other way.
import random { Rng }
import ./forecast { Forecast }
import ./job { Job }
import ./judging { Judgment }
import ./placing { put_home, put_in_first }
import ./plan { Carton }
import ./search { rank }
import ./spots { find_heights, find_open_spots }
import ./unstacking { cleared }

const coarse_grid_mm = 100

// Returns a pallet that passes, with as many of the plan's cartons as it found places for.
pub fn reworked(start: Judgment, edit job: Job, edit rng: Rng) -> Judgment {
  var culprits = Set<Text>()
  var site = cleared(start, edit culprits, edit job, edit rng, _ => false)
  var loose = job.missing_from(site.stack.cartons)
  if rng.chance(0.5) { rng.shuffle(edit loose) }

  for carton in loose {
    if not culprits.has(carton.id) and put_home(carton, site, edit job) is some(after) {
      site = after
    } else if put_elsewhere(carton, site, edit job) is some(after) {
      site = after
    }
  }

  cleared(site, edit culprits, edit job, edit rng, _ => false)
}

fn put_elsewhere(carton: Carton, site: Judgment, edit job: Job) -> Judgment? {
  forecast = Forecast(carton, site)
  for z_mm in find_heights(carton, site.stack, job.rules).sorted() {
    spots = find_open_spots(carton, site.stack, job.rules, z_mm, coarse_grid_mm)
      .sorted_by(spot => rank(spot, carton))
    if put_in_first(spots, carton, forecast, site, edit job) is some(after) { return after }
  }

  none
}
