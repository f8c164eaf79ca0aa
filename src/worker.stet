// A worker queues the messages that it's sent, and runs them through their stages one at a time.
import ./deduplicator { Deduplicator }
import ./dispatcher { Dispatcher }
import ./inbox { Inbox }
import ./joiner { BatchId, JoinRule, Joined, Joiner }
import ./pipeline { Pipeline }
import ./protocol { Life, Message, MessageId, Node, Payload, Piece }
import ./roster { Roster }
import ./step { Outcome, Step }

pub type Worker {
  node: Node,
  pub inbox: Inbox = Inbox.new(),
  queue: Deque<Message> = Deque(),
  joiner: Joiner = Joiner.new(),
  deduplicator: Deduplicator = Deduplicator.new(),
  dispatcher: Dispatcher,
}
  claim every method { @joiner.journal.keeps(old @joiner.journal) }
  claim every method {
    (old @deduplicator.answers).is_prefix_of(@deduplicator.answers)
  }

// A message that waits at a join stays unfinished, so its input is replayed if this worker dies.
pub type Progress = stepped(Step) | held(MessageId, alarm: (Int, BatchId)?)

pub fn Worker.new(life: Life) -> Worker {
  Worker { node: life.node, dispatcher: Dispatcher.new(life) }
}

// Only the joins' journal and the keys of the `unique` stages outlive a death.
pub fn Worker.restart(edit self, life: Life) {
  claim @joiner.knows_only(old @joiner.journal)
  claim identical(self, Worker {
    node: old @node,
    joiner: @joiner,
    deduplicator: old @deduplicator,
    dispatcher: Dispatcher.new(life),
  })

  @inbox = Inbox.new()
  @queue.clear()
  @joiner.restart()
  @dispatcher = Dispatcher.new(life)
}

pub fn Worker.is_idle(self) -> Bool { @queue.is_empty() }

pub fn Worker.on_message(edit self, take message: Message) {
  // A message is queued exactly if it has neither come before nor been refused as missing.
  claim if (old @inbox).statuses.has(old message.id) {
    identical(@queue, old @queue)
  } else {
    identical(@queue.stand_in(), (old @queue).stand_in() + [old message])
  }

  claim @inbox.has_received(old @inbox, old message.id)

  if @inbox.accept(message.id) { @queue.push_back(message) }
}

spec fn is_rejected(message: Message, pipeline: Pipeline) -> Bool {
  message.payload.target is :stage(index)
    and pipeline.stages.get(index) is some(stage)
    and stage.operation is :fail(rule)
    and rule.rejects(message)
}

spec fn Worker.has_deduplicated(
  self,
  was: Worker,
  payload: Payload,
  progress: Progress,
  pipeline: Pipeline,
) -> Bool {
  if payload.target is :stage(index)
      and pipeline.stages.get(index) is some(stage)
      and stage.operation is :unique(rule) {
    :stepped(step) = progress else return false
    is_passed = step.outcome == :transformed
    @deduplicator.has_answered(was.deduplicator, payload, index, rule, is_passed)
      and if is_passed {
        step.created.map(child => child.payload.target) == stage.next
          and every child in step.created { child.payload.text == payload.text }
      } else {
        step.outcome == :duplicate and step.created.size == 0
      }
  } else {
    identical(@deduplicator, was.deduplicator)
      and not (progress is :stepped(step) and step.outcome == :duplicate)
  }
}

// Processes the message that has been queued the longest, if there is one.
pub fn Worker.work(edit self, pipeline: Pipeline, roster: Roster) -> Progress? {
  // The message that leaves the queue is either finished by the step, or said to be waiting.
  claim match result {
    none => old @queue.size == 0
    some(:stepped(step)) => step.finished.has(old @queue[0])
    some(:held(id, _)) => id == old @queue[0].id
  }

  // The others keep their places.
  claim result is none or identical(@queue.stand_in(), (old @queue).stand_in()[1..])

  // A message fails exactly if its stage rejects it, and then it has no children.
  claim if result is some(progress) {
    (progress is :stepped(step) and step.outcome == :failed) == is_rejected(old @queue[0], pipeline)
  }

  claim if result is some(:stepped(step)) and step.outcome == :failed { step.created.size == 0 }

  // A `unique` stage acts on its deduplicator's answer. No other stage drops a duplicate, or takes
  // up a key.
  claim if result is some(progress) {
    @has_deduplicated(old self, old @queue[0].payload, progress, pipeline)
  }

  message = try @queue.pop_front()
  :stage(index) = message.payload.target else panic("only the sink is sent outputs")
  stage = pipeline.stages[index]
  text = message.payload.text
  results: List<Text> = match stage.operation {
    :transform(transform) => transform.apply(text)
    :fail(rule) => {
      if rule.rejects(message) { return :stepped(Step.childless(:failed, message)) }
      [text]
    }
    :unique(rule) => {
      // This also saves the key, if it's new.
      is_passed = @deduplicator.admit(message.payload, index, rule)
      if not is_passed { return :stepped(Step.childless(:duplicate, message)) }
      [text]
    }
    :join(rule) => return @join(message, index, rule, pipeline, roster)
  }

  children = stage.children(message.payload.piece, results)
  :stepped(Step.new(:transformed, [message], children, edit @dispatcher, pipeline, roster))
}

fn Worker.join(
  edit self,
  take message: Message,
  stage: Size,
  rule: JoinRule,
  pipeline: Pipeline,
  roster: Roster,
) -> Progress {
  match @joiner.offer(message, stage, rule) {
    :opened(batch) => :held(message.id, rule.wait.map(ticks => (Int(ticks), batch)))
    :held => :held(message.id, none)
    :joined(joined) => :stepped(@pass_on(:joined, joined, stage, pipeline, roster))
    :rebuilt(joined) => :stepped(@pass_on(:rebuilt, joined, stage, pipeline, roster))
    :already_joined => :stepped(Step.childless(:already_joined, message))
  }
}

pub fn Worker.on_wait_over(edit self, batch: BatchId, pipeline: Pipeline, roster: Roster) -> Step? {
  @pass_on(:joined, try @joiner.on_wait_over(batch), batch.key.stage, pipeline, roster)
}

fn Worker.pass_on(
  edit self,
  outcome: Outcome,
  joined: Joined,
  stage: Size,
  pipeline: Pipeline,
  roster: Roster,
) -> Step {
  // Every part finishes in this step, so the joined message is in all their families.
  claim identical(result.finished, joined.parts)

  piece = Piece { origin: :group(@node, joined.group) }
  children = pipeline.stages[stage].children(piece, [joined.text])
  Step.new(outcome, joined.parts, children, edit @dispatcher, pipeline, roster)
}
