// Finds the node for an output, or for a message that goes by key. Neither may go to just any node.
import fnv
import ./pipeline { Pipeline }
import ./protocol { Node, Payload }

// At a join or a `unique`, a key always goes to the same worker, which has it on disk. Returns none
// if any worker will do.
pub fn fixed_holder(payload: Payload, pipeline: Pipeline) -> Node? {
  claim (result is none)
    == (payload.target is :stage(index)
      and pipeline.stages.get(index)?.operation is some(:transform(_) | :fail(_)))

  :stage(index) = payload.target else return :sink
  stage = pipeline.stages[index]
  key = match stage.operation {
    :transform(_) | :fail(_) => return none
    :join(rule) => rule.key(payload.text)
    :unique(rule) => rule.key(payload.text)
  }

  :worker(hash(stage.name, key) % pipeline.workers)
}

fn hash(stage_name: Str, key: Str) -> Int { Int(fnv.hash_32("{stage_name} {key}")) }

// Two messages with one key never go to different workers, each of which would take its own for the
// first.
pub proof fn duplicates_meet(a: Payload, b: Payload, pipeline: Pipeline) {
  require a.target == b.target
  require a.target is :stage(index)
    and pipeline.stages.get(index)?.operation is some(:unique(rule))
    and rule.key(a.text) == rule.key(b.text)

  claim fixed_holder(a, pipeline) == fixed_holder(b, pipeline)
}
