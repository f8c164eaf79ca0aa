// The sink keeps the final outputs. It stands for a database, so it never dies.
import ./inbox { Inbox }
import ./protocol { Message, Piece }
import ./step { Step }

pub data Output { piece: Piece, text: Text }

pub type Sink {
  pub inbox: Inbox = Inbox.new(),
  pub readonly outputs: List<Output> = [],
  written: Set<Piece> = Set(),
}
  claim every piece: Piece {
    @written.has(piece) == any output in @outputs { output.piece == piece }
  }
  // No piece is written twice.
  claim every later in 0..@outputs.size {
    every earlier in 0..later { @outputs[earlier].piece != @outputs[later].piece }
  }

pub fn Sink.new() -> Sink { Sink {} }

pub fn Sink.on_message(edit self, message: Message) -> Step? {
  // A message only finishes here once its piece is in the outputs, and no output is ever changed.
  claim if result is not none {
    any output in @outputs { output.piece == message.payload.piece }
  }

  claim @outputs == old @outputs
    or @outputs
      == old @outputs + [Output { piece: message.payload.piece, text: message.payload.text }]
  claim if result is some(step) {
    step.finished == [message]
      and step.created.size == 0
      and (step.outcome == :written) == (@outputs != old @outputs)
  }

  claim (result is none) == (old @inbox).statuses.has(message.id)
  claim @inbox.has_received(old @inbox, message.id)

  if not @inbox.accept(message.id) { return none }
  payload = message.payload
  if not @written.add(payload.piece) { return Step.childless(:already_written, message) }

  @outputs.push(Output { piece: payload.piece, text: payload.text })
  Step.childless(:written, message)
}
