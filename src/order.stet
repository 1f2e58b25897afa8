// Puts a restack's steps in order. Each is the first in the usual order that's safe, and that
// leaves a safe way to finish.
import ./faults { Fault }
import ./job { Job, piled_on }
import ./judging { Judgment }
import ./plan { Carton }
import ./steps { Steps, bearer_in_danger, newly_in_danger }
import ./work { backtracking_budget }

// No safe order was found. `blamed` are the cartons piled on those that a step would endanger.
pub data Stuck { blamed: Set<Text> }

pub fn in_safe_order(steps: Steps, edit job: Job) -> Steps fails Stuck {
  staying = steps.stage(job.plan, steps.take_off.size).cartons
  off = steps.take_off.map(id => copy job.home(id)).sorted_by(carton => turn_to_come_off(carton))
  moves = steps.put_back.sorted_by(move => (move.z_mm, move.x_mm, move.y_mm))
  back = moves.map(move => move.place(job.home(move.carton)))
  Steps {
    take_off: safe_order(:taking_off, off, staying, edit job).map(at => "{off[at].id}"),
    put_back: safe_order(:putting_back, back, staying, edit job).map(at => moves[at]),
  }
}

// Takes off every carton that can safely come off, in the usual order, with no looking ahead.
pub fn stripped(given: Judgment, edit job: Job) -> Judgment {
  var site = copy given
  while without_next(site, edit job) is some(after) { site = after }
  site
}

fn without_next(site: Judgment, edit job: Job) -> Judgment? {
  cartons = site.stack.cartons
  for carton in cartons.sorted_by(each => turn_to_come_off(each)) {
    if cartons.any(other => other.block().is_above(carton.block())) { continue }
    after = job.judge(cartons.filter(other => other.id != carton.id))
    if newly_in_danger(site.faults, after.faults) is none { return after }
  }

  none
}

fn turn_to_come_off(carton: Carton) -> (Int, Int, Int) { (-carton.z_mm, carton.x_mm, carton.y_mm) }

type Phase = taking_off | putting_back

type Queue {
  phase: Phase,
  // In the usual order.
  cartons: List<Carton>,
  // For each, those that have to go first, so that the picker never reaches under a carton.
  waits_for: List<List<Size>>,
  staying: List<Carton>,
  is_done: List<Bool>,
  dead_ends: List<DeadEnd> = [],
  gives_up_at: Int = 0,
}

// A carton's danger depends only on those that are piled on it. So there's no way on from any point
// at which the same ones of the blamed cartons are done.
data DeadEnd { stuck: Stuck, was_done: List<(Size, Bool)> }

// Returns positions in `cartons`.
fn safe_order(phase: Phase, cartons: [Carton], staying: [Carton], edit job: Job) -> List<Size> {
  waits_for = cartons.map(carton => {
    List<Size>.filled_by(cartons.size, at => at).filter(at => match phase {
      :taking_off => cartons[at].block().is_above(carton.block())
      :putting_back => carton.block().is_above(cartons[at].block())
    })
  })

  var queue = Queue {
    phase,
    cartons,
    waits_for,
    staying,
    is_done: List.filled(cartons.size, false),
  }

  faults = job.judge(queue.on_pallet()).faults
  queue.finish(faults, edit job).reversed()
}

// Returns the steps that are left, from the last to the first. `faults` are the pallet's now.
// allow(may-not-terminate): each level of the recursion marks one more step as done.
fn Queue.finish(edit self, faults: [Fault], edit job: Job) -> List<Size> fails Stuck {
  if not @is_done.has(false) { return [] }

  var blamed = Set<Text>(), tried = List<Size>()
  for at in 0..@cartons.size {
    if @is_done[at] or @waits_for[at].any(other => not @is_done[other]) { continue }

    @is_done[at] = true
    var rest = @finish_after(at, faults, edit job) catch stuck {
      @is_done[at] = false

      // If this carton had no part in it, the same would happen whichever one went next.
      if not stuck.blamed.has(@cartons[at].id) { fail stuck }
      if not @dead_ends.is_empty() and job.work.spent > @gives_up_at { fail stuck }
      blamed.add_all(stuck.blamed)
      tried.push(at)
      if @could_get_on(blamed, tried) { continue } else { break }
    }

    rest.push(at)
    return rest
  }

  if @dead_ends.is_empty() { @gives_up_at = job.work.spent + backtracking_budget }
  was_done = @positions_of(blamed).map(at => (at, @is_done[at]))
  @dead_ends.push(DeadEnd { stuck: Stuck { blamed }, was_done })
  fail Stuck { blamed }
}

// The same, once a step is marked as done that may not be safe. `faults` are from before it.
fn Queue.finish_after(edit self, step: Size, faults: [Fault], edit job: Job) -> List<Size>
    fails Stuck {
  job.work.add_step_trial(@dead_ends.size, @cartons.size)
  for end in @dead_ends {
    if end.was_done.all(((at, was)) => @is_done[at] == was) { fail end.stuck }
  }

  after = job.judge(@on_pallet())
  harmed = newly_in_danger(faults, after.faults) else match @phase {
    :taking_off => none
    :putting_back => bearer_in_danger(@cartons[step].id, after)
  }

  if harmed is some(id) { fail Stuck { blamed: Set.of(@ids_piled_on(id)) } }
  @finish(after.faults, edit job)
}

// Whether any of the blamed cartons that hasn't been tried could be the next of them to go.
fn Queue.could_get_on(self, blamed: Set<Text>, tried: [Size]) -> Bool {
  pending = @positions_of(blamed).filter(at => not @is_done[at])
  pending.any(at => not tried.has(at) and not @waits_for[at].any(other => pending.has(other)))
}

fn Queue.positions_of(self, ids: Set<Text>) -> List<Size> {
  ids.filter_map(id => @cartons.find_where(carton => carton.id == id))
}

fn Queue.on_pallet(self) -> List<Carton> {
  var cartons = copy @staying
  for at, carton in @cartons {
    if @is_done[at] == (@phase is :putting_back) { cartons.push(carton) }
  }

  cartons
}

fn Queue.ids_piled_on(self, id: Str) -> List<Text> {
  cartons = (@staying + @cartons).sorted_by(carton => carton.z_mm)
  piled_on(cartons.filter(carton => carton.id == id), cartons).map(carton => "{carton.id}")
}
