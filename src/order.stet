// Puts a restack's steps in order. Each is the first in the usual order that's safe, and that
// leaves a safe way to finish.
import ./faults { Fault }
import ./job { Job, piled_on }
import ./plan { Carton }
import ./steps { Steps, newly_in_danger }

// The work that's spent on other orders after the first dead end. It's enough to try every order of
// eight cartons that balance each other.
const backtracking_work = 20_000

// No safe order was found. `blamed` are the cartons piled on those that a step would endanger.
pub data Stuck { blamed: Set<Text> }

pub fn in_safe_order(steps: Steps, edit job: Job) -> Steps fails Stuck {
  staying = steps.stage(job.plan, steps.take_off.size).cartons
  off = steps.take_off
    .map(id => copy job.home(id))
    .sorted_by(carton => (-carton.z_mm, carton.x_mm, carton.y_mm))
  moves = steps.put_back.sorted_by(move => (move.z_mm, move.x_mm, move.y_mm))
  back = moves.map(move => move.place(job.home(move.carton)))
  Steps {
    take_off: safe_order(:taking_off, off, staying, edit job).map(at => "{off[at].id}"),
    put_back: safe_order(:putting_back, back, staying, edit job).map(at => moves[at]),
  }
}

type Phase = taking_off | putting_back

type Queue {
  phase: Phase,
  // In the usual order.
  cartons: List<Carton>,
  staying: List<Carton>,
  is_done: List<Bool>,
  dead_ends: Map<List<Bool>, Stuck>,
  gives_up_at: Int = 0,
}

// Returns positions in `cartons`.
fn safe_order(phase: Phase, cartons: [Carton], staying: [Carton], edit job: Job) -> List<Size> {
  is_done = List.filled(cartons.size, false)
  var queue = Queue { phase, cartons, staying, is_done, dead_ends: Map() }
  faults = job.judge(queue.on_pallet()).faults
  queue.finish(faults, edit job).reversed()
}

// Returns the steps that are left, from the last to the first. `faults` are the pallet's now.
fn Queue.finish(edit self, faults: [Fault], edit job: Job) -> List<Size> fails Stuck {
  if not @is_done.has(false) { return [] }
  if @dead_ends.get(@is_done) is some(stuck) { fail stuck }

  var blamed = Set<Text>()
  for at in 0..@cartons.size {
    if @is_done[at] or @has_to_wait(at) { continue }

    @is_done[at] = true
    after = job.judge(@on_pallet()).faults
    if newly_in_danger(faults, after) is some(id) {
      @is_done[at] = false
      blamed.extend(@ids_piled_on(id))
      continue
    }

    var rest = @finish(after, edit job) catch stuck {
      @is_done[at] = false

      // If this carton had no part in it, the same would happen whichever one went next.
      if not stuck.blamed.has(@cartons[at].id) or job.work > @gives_up_at { fail stuck }
      blamed.add_all(stuck.blamed)
      continue
    }

    rest.push(at)
    return rest
  }

  if @dead_ends.is_empty() { @gives_up_at = job.work + backtracking_work }
  @dead_ends[@is_done] = Stuck { blamed }
  fail Stuck { blamed }
}

// Whether the picker would have to reach under a carton, for this step or for a later one.
fn Queue.has_to_wait(self, at: Size) -> Bool {
  block = @cartons[at].block()
  for k, other in @cartons {
    is_in_the_way = match @phase {
      :taking_off => other.block().is_above(block)
      :putting_back => block.is_above(other.block())
    }

    if is_in_the_way and not @is_done[k] { return true }
  }

  false
}

fn Queue.on_pallet(self) -> List<Carton> {
  var cartons = copy @staying
  for at, carton in @cartons {
    if @is_done[at] == (@phase is :putting_back) { cartons.push(carton) }
  }

  cartons
}

fn Queue.ids_piled_on(self, id: Str) -> List<Text> {
  cartons = (@staying + @cartons).sorted_by(carton => carton.z_mm)
  piled_on(cartons.filter(carton => carton.id == id), cartons).map(carton => "{carton.id}")
}
