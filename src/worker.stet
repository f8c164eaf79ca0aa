// A worker queues the messages that it's sent, and runs them through their stages one at a time.
import ./dispatcher { Dispatcher }
import ./inbox { Inbox }
import ./pipeline { Pipeline }
import ./protocol { Life, Message }
import ./roster { Roster }
import ./step { Step }

pub type Worker {
  pub inbox: Inbox = Inbox.new(),
  queue: Deque<Message> = Deque(),
  dispatcher: Dispatcher,
}

pub fn Worker.new(life: Life) -> Worker { Worker { dispatcher: Dispatcher.new(life) } }

pub fn Worker.is_idle(self) -> Bool { @queue.is_empty() }

pub fn Worker.on_message(edit self, take message: Message) {
  if @inbox.accept(message.id) { @queue.push_back(message) }
}

// Processes the message that has been queued the longest, if there is one.
pub fn Worker.work(edit self, pipeline: Pipeline, roster: Roster) -> Step? {
  message = try @queue.pop_front()
  :stage(index) = message.payload.target else panic("only the sink is sent outputs")
  stage = pipeline.stages[index]
  :transform(transform) = stage.operation
  children = stage.children(message.payload.piece, transform.apply(message.payload.text))
  created = children.map(child => @dispatcher.address(child, message.families, pipeline, roster))
  Step { outcome: :transformed, finished: [message], created }
}
