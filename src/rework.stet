// One round of the search: takes part of a pallet down, and builds it up again in some other way.
import random { Rng }
import ./job { Job }
import ./judging { Judgment }
import ./plan { Carton }
import ./refilling { Style, refilled }
import ./unstacking { cleared, unstacked }

// Returns a pallet that passes, with as many of the plan's cartons as it found places for.
pub fn reworked(start: Judgment, edit job: Job, edit rng: Rng) -> Judgment {
  var culprits = Set<Text>(), bases = List<Carton>()
  if start.faults.is_empty() or rng.chance(0.2) {
    bases = pick_bases(start.stack.cartons, edit culprits, job, edit rng)
  }

  // The cartons that go back may cure these two, and then fewer have to come off.
  keeps_tipping = rng.chance(0.2)
  keeps_lean = rng.chance(0.7)
  var site = cleared(
    unstacked(bases, start, edit job),
    edit culprits,
    edit job,
    edit rng,
    fault => {
      keeps_tipping and fault is :tipping(_) or keeps_lean and fault is :off_center(_)
    },
  )

  style = Style.draw(job, edit rng)
  site = refilled(site, culprits, style, edit job, edit rng)
  if site.faults.is_empty() { return site }

  site = cleared(site, edit culprits, edit job, edit rng, _ => false)
  site = refilled(site, culprits, Style { ..style, slack: 0.0 }, edit job, edit rng)
  cleared(site, edit culprits, edit job, edit rng, _ => false)
}

// Picks some cartons to take off, though they may not be at fault.
fn pick_bases(
  cartons: [Carton],
  edit culprits: Set<Text>,
  job: Job,
  edit rng: Rng,
) -> List<Carton> {
  if rng.chance(0.25) and rng.choice(cartons) is some(middle) { return around(middle, cartons) }

  moved = cartons.filter(carton => not job.is_home(carton))
  strays = job.missing_from(cartons) + moved
  var bases = List<Carton>()
  for _ in 0..=rng.below(3) {
    if rng.chance(0.3) and rng.choice(strays) is some(stray) {
      bases.append(in_the_way_of(job.home(stray.id), cartons))
    } else if pick_high(if rng.chance(0.5) { moved[..] } else { cartons }, edit rng)
        is some(carton) {
      bases.push(carton)
      if rng.chance(0.5) { culprits.add(carton.id) }
    }
  }

  bases
}

// Returns the carton and its neighbors, and what's higher than those.
fn around(middle: Carton, cartons: [Carton]) -> List<Carton> {
  near_mm = middle.width_mm / 10
  center = middle.block()
  cartons.filter(carton => {
    block = carton.block()
    block.z.to > center.z.from
      and max(block.x.gap_to(center.x), block.y.gap_to(center.y)) <= near_mm
  })
}

// Returns the cartons that have to come off for one to go back where it was, itself included.
fn in_the_way_of(home: Carton, cartons: [Carton]) -> List<Carton> {
  cartons.filter(carton => {
    carton.id == home.id
      or carton.block().overlaps(home.block())
      or carton.block().is_above(home.block())
  })
}

// `cartons` are from the bottom up. A high one is likelier, since it takes less with it.
fn pick_high(cartons: [Carton], edit rng: Rng) -> Carton? {
  if cartons.is_empty() { return none }
  cartons[max(rng.below(cartons.size), rng.below(cartons.size))]
}
