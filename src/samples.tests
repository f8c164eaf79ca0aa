// Short ways for tests to name things.
import ./pipeline { Operation, Pipeline, Stage }
import ./protocol { Attempt, Life, Message, MessageId, Payload, Piece, source_life }
import ./roster { Roster }

pub fn worker(index: Size, life: Int = 1) -> Life { Life { node: :worker(index), number: life } }

pub fn attempt(input: Size, number: Int = 1) -> Attempt {
  Attempt { input, number, tracker: Life { node: :tracker(0) } }
}

pub fn id(serial: Int, holder: Life = worker(0), maker: Life = source_life) -> MessageId {
  MessageId { maker, holder, serial }
}

// A roster in which the first life of this worker has ended.
pub fn after_death_of(index: Size) -> Roster {
  var roster = Roster.new()
  roster.learn(worker(index, life: 2))
  roster
}

// A pipeline whose stages each send to the next, and the last to the output.
pub fn chain(operations: [Operation]) -> Pipeline {
  stages = List.filled_by(operations.size, at => Stage {
    name: "stage{at + 1}",
    operation: operations[at],
    next: [if at + 1 < operations.size { :stage(at + 1) } else { :output }],
  })

  Pipeline { stages }
}

// The first message of an attempt.
pub fn message(serial: Int, text: Str, input: Size, number: Int = 1) -> Message {
  Message {
    id: id(serial),
    families: Set.of([attempt(input, number)]),
    payload: Payload { target: :stage(0), piece: Piece { origin: :input(input) }, text },
  }
}
