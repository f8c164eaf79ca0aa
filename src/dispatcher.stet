// Gives each new message an id, and chooses the node that will hold it.
import fnv
import ./pipeline { NodeCount, Pipeline }
import ./protocol { Attempt, Life, Message, MessageId, Node, Payload }
import ./roster { Roster }

pub type Dispatcher { maker: Life, pub readonly last_serial: Size = 0, turns_taken: Size = 0 }

pub fn Dispatcher.new(maker: Life) -> Dispatcher { Dispatcher { maker } }

pub fn Dispatcher.address(
  edit self,
  take payload: Payload,
  families: Set<Attempt>,
  pipeline: Pipeline,
  roster: Roster,
) -> Message {
  claim result.families == families and result.payload == old payload
  claim not roster.is_dead(result.id.holder)

  // Only a message that any worker could take uses up a turn.
  claim if fixed_holder(result.payload, pipeline) is some(fixed) {
    result.id.holder.node == fixed and @turns_taken == old @turns_taken
  } else {
    result.id.holder.node
        == :worker(worker_in_turn(@maker.node, old @turns_taken, pipeline.workers))
      and @turns_taken == old @turns_taken + 1
  }

  // No id is used twice, and none is the root's.
  claim result.id.maker == @maker and result.id.serial == @last_serial
  claim @last_serial == old @last_serial + 1

  node = fixed_holder(payload, pipeline) else @take_turn(pipeline.workers)
  @last_serial += 1
  id = MessageId { maker: @maker, holder: roster.latest(node), serial: @last_serial }
  Message { id, families, payload }
}

fn Dispatcher.take_turn(edit self, workers: NodeCount) -> Node {
  index = worker_in_turn(@maker.node, @turns_taken, workers)
  @turns_taken += 1
  :worker(index)
}

// A worker begins with itself. If all began with the same one, a burst would pile up there.
fn worker_in_turn(sender: Node, turn: Size, workers: NodeCount) -> Size {
  first = if sender is :worker(index) { index } else { 0 }
  (first + turn) % workers
}

// At a join or a `unique`, a key always goes to the same worker, which has it on disk. Returns none
// if any worker will do.
fn fixed_holder(payload: Payload, pipeline: Pipeline) -> Node? {
  :stage(index) = payload.target else return :sink
  stage = pipeline.stages[index]
  key = match stage.operation {
    :transform(_) | :check(_) => return none
    :join(rule) => rule.key(payload.text)
    :unique(rule) => rule.key(payload.text)
  }

  :worker(hash(stage.name, key) % pipeline.workers)
}

fn hash(stage_name: Str, key: Str) -> Int { Int(fnv.hash_32("{stage_name} {key}")) }

// Two messages with one key never go to different workers, each of which would take its own for the
// first.
pub proof fn duplicates_meet(a: Payload, b: Payload, pipeline: Pipeline) {
  require a.target == b.target
  require a.target is :stage(index)
    and pipeline.stages.get(index)?.operation is some(:unique(rule))
    and rule.key(a.text) == rule.key(b.text)

  claim fixed_holder(a, pipeline) is some(node) and fixed_holder(b, pipeline) == node
}
