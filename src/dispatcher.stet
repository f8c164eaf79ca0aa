// Gives each new message an id, and chooses the node that will hold it. An output goes to the sink,
// and a message for a join or a `unique` goes by its key (routing.stet). Any other goes to the
// worker whose turn it is (turns.stet).
import ./pipeline { NodeCount, Pipeline }
import ./protocol { Attempt, Life, Message, MessageId, Node, Payload }
import ./roster { Roster }
import ./routing { fixed_holder }
import ./turns { worker_in_turn }

pub type Dispatcher { maker: Life, pub readonly last_serial: Size = 0, turns_taken: Size = 0 }

pub fn Dispatcher.new(maker: Life) -> Dispatcher {
  claim result.maker == maker and result.turns_taken == 0

  Dispatcher { maker }
}

pub fn Dispatcher.address(
  edit self,
  take payload: Payload,
  families: Set<Attempt>,
  pipeline: Pipeline,
  roster: Roster,
) -> Message {
  claim result.families == families and result.payload == old payload
  claim not roster.is_dead(result.id.holder)

  // Only a message that any worker could take uses up a turn.
  claim if fixed_holder(result.payload, pipeline) is some(fixed) {
    result.id.holder.node == fixed and @turns_taken == old @turns_taken
  } else {
    result.id.holder.node
        == :worker(worker_in_turn(@maker.node, old @turns_taken, pipeline.workers))
      and @turns_taken == old @turns_taken + 1
  }

  // No id is used twice, and none is the root's.
  claim result.id.maker == @maker and result.id.serial == @last_serial
  claim @last_serial == old @last_serial + 1

  node = fixed_holder(payload, pipeline) else @take_turn(pipeline.workers)
  @last_serial += 1
  id = MessageId { maker: @maker, holder: roster.latest(node), serial: @last_serial }
  Message { id, families, payload }
}

fn Dispatcher.take_turn(edit self, workers: NodeCount) -> Node {
  index = worker_in_turn(@maker.node, @turns_taken, workers)
  @turns_taken += 1
  :worker(index)
}
