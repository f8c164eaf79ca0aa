// The order in which a sender deals its messages to the workers, and the proof that it's fair.
import ./pipeline { NodeCount }
import ./protocol { Node }

// A worker begins with itself. If all began with the same one, a burst would pile up there.
pub fn worker_in_turn(sender: Node, turn: Size, workers: NodeCount) -> Size {
  first = if sender is :worker(index) { index } else { 0 }
  (first + turn) % workers
}

// The source begins with worker 1 and a worker with itself, and the first follows the last.
pub proof fn turns_go_round(sender: Node, turn: Size, next_turn: Size, workers: NodeCount) {
  require next_turn == turn + 1

  claim worker_in_turn(:source, 0, workers) == 0
  claim if sender is :worker(index) and index < workers {
    worker_in_turn(sender, 0, workers) == index
  }

  claim worker_in_turn(sender, next_turn, workers)
    == if worker_in_turn(sender, turn, workers) == workers - 1 {
      0
    } else {
      worker_in_turn(sender, turn, workers) + 1
    }
}

// How many of a sender's first `turns` turns went to this worker.
spec fn share(worker: Int, sender: Node, turns: Size, workers: NodeCount) -> Int {
  if turns == 0 { return 0 }
  share(worker, sender, turns - 1, workers)
    + if worker_in_turn(sender, turns - 1, workers) == worker { 1 } else { 0 }
}

// However many turns a sender has taken, no worker has had two more than another.
pub proof fn turns_are_fair(a: Size, b: Size, sender: Node, turns: Size, workers: NodeCount) {
  require a < workers and b < workers

  claim share(a, sender, turns, workers) < share(b, sender, turns, workers) + 2

  shares_differ_by_lap(a, b, sender, turns, workers)
}

// Two workers' shares only differ by which of them the first lap skipped, and which of them the
// latest lap has passed.
proof fn shares_differ_by_lap(a: Size, b: Size, sender: Node, turns: Size, workers: NodeCount) {
  require a < workers and b < workers

  spec first = worker_in_turn(sender, 0, workers)
  spec next = worker_in_turn(sender, turns, workers)
  claim share(a, sender, turns, workers) + one_if_before(a, first) - one_if_before(a, next)
    == share(b, sender, turns, workers) + one_if_before(b, first) - one_if_before(b, next)

  if turns > 0 {
    shares_differ_by_lap(a, b, sender, turns - 1, workers)

    // The last turn added one to a single share, and moved `next` past that worker.
    turns_go_round(sender, turns - 1, turns, workers)
  }
}

spec fn one_if_before(worker: Int, other: Int) -> Int {
  if worker < other { 1 } else { 0 }
}
