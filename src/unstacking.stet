// Takes cartons off a pallet until its faults are gone. There's often a choice of which, and it's
// made at random, so that each round of the search tries another way.
import random { Rng }
import ./balance { pull }
import ./faults { Fault }
import ./job { Job, piled_on }
import ./judging { Judgment }
import ./plan { Carton }

// Takes these cartons off, and all that are piled on them.
pub fn unstacked(bases: [Carton], site: Judgment, edit job: Job) -> Judgment {
  cartons = site.stack.cartons
  lifted = bases + piled_on(bases, cartons)
  job.judge(cartons.filter(carton => not lifted.has(carton)))
}

// Each carton that's picked, and isn't just in the way of one, is added to `culprits`. Faults that
// `may_stay` are left, for the cartons that go back to cure.
pub fn cleared(
  take start: Judgment,
  edit culprits: Set<Text>,
  edit job: Job,
  edit rng: Rng,
  may_stay: fn(Fault) -> Bool,
) -> Judgment {
  // How often an overloaded carton is moved, rather than some of its load.
  odds_of_victim = [0.0, 0.2, 1.0][rng.below(3)]
  var site = start
  while rng.choice(site.faults.filter(fault => not may_stay(fault))) is some(fault) {
    culprit = pick_culprit(fault, site, odds_of_victim, edit rng)
    culprits.add(culprit.id)
    site = unstacked([culprit], site, edit job)
  }

  site
}

fn pick_culprit(fault: Fault, site: Judgment, odds_of_victim: F64, edit rng: Rng) -> Carton {
  cartons = site.stack.cartons
  named = carton_named(fault.carton(), cartons)
  match fault {
    :crushed(_) | :tipping(_) => {
      if rng.chance(odds_of_victim) { return named }
      pick_light_work(piled_on([named], cartons), cartons, edit rng, each => each.weight_g)
        else named
    }
    :off_center(f) => pick_light_work(
      cartons,
      cartons,
      edit rng,
      each => pull(each, site.stack.pallet, f.side),
    ) else named
    :too_close(_) | :above(_) => {
      ids = fault.cartons()
      carton_named(ids[rng.below(ids.size)], cartons)
    }
    :unsupported(_) | :overhang(_) | :too_tall(_) => named
  }
}

// Favors the choices that do the most good and have the fewest cartons above them.
fn pick_light_work(
  choices: [Carton],
  cartons: [Carton],
  edit rng: Rng,
  good: fn(Carton) -> Int,
) -> Carton? {
  odds = choices.map(choice => {
    above = cartons.count(other => other.block().is_above(choice.block()))
    (F64(max(good(choice), 0)) / F64(1 + 2 * above)).powi(2)
  })

  choices[try rng.weighted(odds)]
}

fn carton_named(id: Str, cartons: [Carton]) -> Carton {
  cartons.first_where(carton => carton.id == id) else panic("a fault names a carton")
}
