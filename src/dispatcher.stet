// Gives each new message an id, and chooses the node that will hold it.
import fnv
import ./pipeline { Pipeline }
import ./protocol { Attempt, Life, Message, MessageId, Node, Payload }
import ./roster { Roster }

pub type Dispatcher { maker: Life, pub readonly last_serial: Size = 0 }

pub fn Dispatcher.new(maker: Life) -> Dispatcher { Dispatcher { maker } }

pub fn Dispatcher.address(
  edit self,
  take payload: Payload,
  families: Set<Attempt>,
  pipeline: Pipeline,
  roster: Roster,
) -> Message {
  claim result.families == families and result.payload == old payload
  claim not roster.is_dead(result.id.holder)
  claim result.id.holder.node == route(result.payload, @last_serial, pipeline)

  // No id is used twice, and none is the root's.
  claim result.id.maker == @maker and result.id.serial == @last_serial
  claim @last_serial == old @last_serial + 1

  @last_serial += 1
  holder = roster.latest(route(payload, @last_serial, pipeline))
  Message { id: MessageId { maker: @maker, holder, serial: @last_serial }, families, payload }
}

// At a join or a `unique`, a key always goes to the same worker, which has it on disk. Otherwise
// they take turns.
fn route(payload: Payload, serial: Size, pipeline: Pipeline) -> Node {
  :stage(index) = payload.target else return :sink
  stage = pipeline.stages[index]
  turn = match stage.operation {
    :transform(_) | :check(_) => serial - 1
    :join(rule) => hash(stage.name, rule.key(payload.text))
    :unique(rule) => hash(stage.name, rule.key(payload.text))
  }

  :worker(turn % pipeline.workers)
}

fn hash(stage_name: Str, key: Str) -> Int { Int(fnv.hash_32("{stage_name} {key}")) }

// Two messages with one key never go to different workers, each of which would take its own for the
// first.
pub proof fn duplicates_meet(a: Payload, b: Payload, serials: (Size, Size), pipeline: Pipeline) {
  require a.target == b.target
  require a.target is :stage(index)
    and pipeline.stages.get(index)?.operation is some(:unique(rule))
    and rule.key(a.text) == rule.key(b.text)

  claim route(a, serials.0, pipeline) == route(b, serials.1, pipeline)
}
