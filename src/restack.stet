// Looks for the steps of a restack. It keeps a few rebuilt pallets, and reworks each again and
// again, mostly for the better. As the work runs out, it drops those that are doing worst.
import random { Rng }
import ./finishing { finished_off }
import ./job { Job }
import ./judging { Judgment }
import ./laws { can_be_judged }
import ./order { stripped }
import ./plan { Plan, Rules }
import ./relieving { relieving_route }
import ./rework { reworked }
import ./route { Cost, Route, find_route, least_cost }
import ./steps { Steps, is_restack }
import ./work { search_budget }

// The search stops after this many rounds, unless its budget of work is spent first.
const base_rounds = 1000
const rounds_per_carton = 200

const draft_count = 8

// A pallet that passes, though there may be no safe steps to it.
data Draft { site: Judgment, cost: Cost }

type Search {
  given: Judgment,
  drafts: List<Draft?>,
  best: Route? = none,
  has_stripped: Bool = false,
  // The seed is fixed, so that a plan always gets the same steps.
  rng: Rng = random.new(0),
}

pub fn find_restack(plan: Plan, rules: Rules) -> Steps? {
  claim if result is some(steps) { is_restack(steps, plan, rules) }
  claim if result is some(steps) and can_be_judged(plan, rules) { steps.are_safe(plan, rules) }

  var job = Job(plan, rules)
  route = try best_route(edit job)
  if not is_restack(route.steps, plan, rules) { panic("the search proposed unsafe steps") }
  route.steps
}

fn best_route(edit job: Job) -> Route? {
  found = searched_route(edit job).map(route => finished_off(route, edit job))
  if found is some(route) and route.cost.left_off == 0 { return found }

  whole = relieving_route(edit job) else return found
  finished_off(whole, edit job)
}

fn searched_route(edit job: Job) -> Route? {
  var search = Search { given: job.judge(job.plan.cartons), drafts: List.filled(draft_count, none) }
  rounds = base_rounds + rounds_per_carton * job.plan.cartons.size
  for round in 0..rounds {
    progress = max(F64(job.work.spent) / F64(search_budget), F64(round) / F64(rounds))
    if progress >= 1.0 { break }

    // Half of the drafts are dropped after each quarter of the search.
    if search.drafts.size > draft_count >> (4.0 * progress).to_int_clamped(0, 3) {
      search.drafts.sort_by(draft => draft.map(each => badness(each.cost)) else F64.infinity())
      search.drafts.truncate(search.drafts.size / 2)
    }

    search.rework_draft(round % search.drafts.size, progress, edit job)
  }

  search.best
}

fn Search.rework_draft(edit self, at: Size, progress: F64, edit job: Job) {
  starts_over = progress < 0.1 or @rng.chance(0.02)
  site = if @drafts[at] is some(draft) and not starts_over {
    reworked(draft.site, edit job, edit @rng)
  } else {
    reworked(@given, edit job, edit @rng)
  }

  var cost = least_cost(site.stack, job)
  if @is_best(cost) {
    // Steps take far longer to work out than a round does, so the other drafts go unchecked.
    route = find_route(site.stack, edit job) else {
      @drafts[at] = @safe_draft(edit job)
      return
    }

    cost = route.cost
    if @is_best(cost) { @best = route }
  }

  // A draft may get a little worse, above all early on, since that can lead somewhere better.
  allowance = -2.0 * (1.0 - progress) * (1.0 - @rng.float()).ln()
  if @drafts[at] is some(draft) and badness(cost) > badness(draft.cost) + allowance { return }
  @drafts[at] = Draft { site, cost }
}

// Returns the best pallet that has safe steps. If there's none yet, some cartons may be holding
// each other in place, and a pallet with just those on it may do.
fn Search.safe_draft(edit self, edit job: Job) -> Draft? {
  if @best is none and not replace(edit @has_stripped, true) {
    bare = stripped(@given, edit job)
    if bare.faults.is_empty() { @best = find_route(bare.stack, edit job) }
  }

  @best.map(best => Draft { site: job.judge(best.finished.cartons), cost: best.cost })
}

fn Search.is_best(self, cost: Cost) -> Bool {
  if @best is some(route) { cost < route.cost } else { true }
}

// Unlike a cost, this lets a draft trade one count against another on its way.
fn badness(cost: Cost) -> F64 {
  10.0 * F64(cost.left_off) + F64(cost.taken_off) + 0.3 * F64(cost.moved)
}
