// Gives each new message an id, and chooses the node that will hold it.
import fnv
import ./pipeline { NodeCount, Pipeline }
import ./protocol { Attempt, Life, Message, MessageId, Node, Payload }
import ./roster { Roster }

pub type Dispatcher { maker: Life, pub readonly last_serial: Size = 0, turns_taken: Size = 0 }

pub fn Dispatcher.new(maker: Life) -> Dispatcher {
  claim result.maker == maker and result.turns_taken == 0

  Dispatcher { maker }
}

pub fn Dispatcher.address(
  edit self,
  take payload: Payload,
  families: Set<Attempt>,
  pipeline: Pipeline,
  roster: Roster,
) -> Message {
  claim result.families == families and result.payload == old payload
  claim not roster.is_dead(result.id.holder)

  // Only a message that any worker could take uses up a turn.
  claim if fixed_holder(result.payload, pipeline) is some(fixed) {
    result.id.holder.node == fixed and @turns_taken == old @turns_taken
  } else {
    result.id.holder.node
        == :worker(worker_in_turn(@maker.node, old @turns_taken, pipeline.workers))
      and @turns_taken == old @turns_taken + 1
  }

  // No id is used twice, and none is the root's.
  claim result.id.maker == @maker and result.id.serial == @last_serial
  claim @last_serial == old @last_serial + 1

  node = fixed_holder(payload, pipeline) else @take_turn(pipeline.workers)
  @last_serial += 1
  id = MessageId { maker: @maker, holder: roster.latest(node), serial: @last_serial }
  Message { id, families, payload }
}

fn Dispatcher.take_turn(edit self, workers: NodeCount) -> Node {
  index = worker_in_turn(@maker.node, @turns_taken, workers)
  @turns_taken += 1
  :worker(index)
}

// A worker begins with itself. If all began with the same one, a burst would pile up there.
fn worker_in_turn(sender: Node, turn: Size, workers: NodeCount) -> Size {
  first = if sender is :worker(index) { index } else { 0 }
  (first + turn) % workers
}

// At a join or a `unique`, a key always goes to the same worker, which has it on disk. Returns none
// if any worker will do.
fn fixed_holder(payload: Payload, pipeline: Pipeline) -> Node? {
  claim (result is none)
    == (payload.target is :stage(index)
      and pipeline.stages.get(index)?.operation is some(:transform(_) | :fail(_)))

  :stage(index) = payload.target else return :sink
  stage = pipeline.stages[index]
  key = match stage.operation {
    :transform(_) | :fail(_) => return none
    :join(rule) => rule.key(payload.text)
    :unique(rule) => rule.key(payload.text)
  }

  :worker(hash(stage.name, key) % pipeline.workers)
}

fn hash(stage_name: Str, key: Str) -> Int { Int(fnv.hash_32("{stage_name} {key}")) }

// Two messages with one key never go to different workers, each of which would take its own for the
// first.
pub proof fn duplicates_meet(a: Payload, b: Payload, pipeline: Pipeline) {
  require a.target == b.target
  require a.target is :stage(index)
    and pipeline.stages.get(index)?.operation is some(:unique(rule))
    and rule.key(a.text) == rule.key(b.text)

  claim fixed_holder(a, pipeline) == fixed_holder(b, pipeline)
}

// The source begins with worker 1 and a worker with itself, and the first follows the last.
pub proof fn turns_go_round(sender: Node, turn: Size, next_turn: Size, workers: NodeCount) {
  require next_turn == turn + 1

  claim worker_in_turn(:source, 0, workers) == 0
  claim if sender is :worker(index) and index < workers {
    worker_in_turn(sender, 0, workers) == index
  }

  claim worker_in_turn(sender, next_turn, workers)
    == if worker_in_turn(sender, turn, workers) == workers - 1 {
      0
    } else {
      worker_in_turn(sender, turn, workers) + 1
    }
}

// How many of a sender's first `turns` turns went to this worker.
spec fn share(worker: Int, sender: Node, turns: Size, workers: NodeCount) -> Int {
  if turns == 0 { return 0 }
  share(worker, sender, turns - 1, workers)
    + if worker_in_turn(sender, turns - 1, workers) == worker { 1 } else { 0 }
}

// However many turns a sender has taken, no worker has had two more than another.
pub proof fn turns_are_fair(a: Size, b: Size, sender: Node, turns: Size, workers: NodeCount) {
  require a < workers and b < workers

  claim share(a, sender, turns, workers) < share(b, sender, turns, workers) + 2

  shares_differ_by_lap(a, b, sender, turns, workers)
}

// Two workers' shares only differ by which of them the first lap skipped, and which of them the
// latest lap has passed.
proof fn shares_differ_by_lap(a: Size, b: Size, sender: Node, turns: Size, workers: NodeCount) {
  require a < workers and b < workers

  spec first = worker_in_turn(sender, 0, workers)
  spec next = worker_in_turn(sender, turns, workers)
  claim share(a, sender, turns, workers) + one_if_before(a, first) - one_if_before(a, next)
    == share(b, sender, turns, workers) + one_if_before(b, first) - one_if_before(b, next)

  if turns > 0 {
    shares_differ_by_lap(a, b, sender, turns - 1, workers)

    // The last turn added one to a single share, and moved `next` past that worker.
    turns_go_round(sender, turns - 1, turns, workers)
  }
}

spec fn one_if_before(worker: Int, other: Int) -> Int {
  if worker < other { 1 } else { 0 }
}
