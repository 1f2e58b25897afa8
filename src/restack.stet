// Looks for the steps of a restack, by rebuilding the pallet many times and keeping the best.
import random
import ./finishing { finished_off }
import ./job { Job }
import ./plan { Plan, Rules }
import ./rework { reworked }
import ./route { Cost, Route, find_route, least_cost }
import ./steps { Steps, is_restack }

const rounds = 100

pub fn find_restack(plan: Plan, rules: Rules) -> Steps? {
  claim if result is some(steps) { is_restack(steps, plan, rules) }

  var job = Job(plan, rules)
  route = finished_off(try search(edit job), edit job)
  if not is_restack(route.steps, plan, rules) { panic("the search proposed unsafe steps") }
  route.steps
}

fn search(edit job: Job) -> Route? {
  // The seed is fixed, so that a plan always gets the same steps.
  var rng = random.new(0), best: Route? = none
  given = job.judge(job.plan.cartons)
  for _ in 0..rounds {
    finished = reworked(given, edit job, edit rng).stack
    if not beats(least_cost(finished, job), best) { continue }
    if find_route(finished, edit job) is some(route) and beats(route.cost, best) { best = route }
  }

  best
}

fn beats(cost: Cost, best: Route?) -> Bool {
  if best is some(other) { cost < other.cost } else { true }
}
