// The names that the nodes share, and what they send to each other.

// Workers, trackers and inputs are counted from 0 in the code, and from 1 for the user.
pub type Node = source | sink | worker(Size) | tracker(Size)

pub Node is Shown {
  fn text(self) -> Text {
    match self {
      :source => "the source"
      :sink => "the sink"
      :worker(index) => "worker {index + 1}"
      :tracker(index) => "tracker {index + 1}"
    }
  }
}

// A node between one start and its next death. A restart begins a new life, with an empty memory.
pub data Life { node: Node, number: Int = 1 }

pub const source_life = Life { node: :source }

// One try at processing an input. A single life of a tracker follows it from start to end.
pub data Attempt { input: Size, number: Int, tracker: Life }

// A message is addressed to one life, so it's processed at most once, and its id is enough to tell
// a tracker whose death could lose it.
pub data MessageId { maker: Life, holder: Life, serial: Int }

// Stands for the input itself, at the top of each family. The source reports it as finished.
pub const root = MessageId { maker: source_life, holder: source_life, serial: 0 }

// Where a message is going: to a stage, by its position in the pipeline, or out of the pipeline.
pub type Target = stage(Size) | output

// What a message is, whichever attempt made it. `path` says which child it is at each stage since
// its origin, so a replay makes the same pieces again, and equal texts are still different pieces.
pub data Piece { origin: Origin, path: List<Size> = [] }
pub type Origin = input(Size) | group(joined_by: Node, number: Size)

pub data Payload { target: Target, piece: Piece, text: Text }

// A message has one family until it's joined, and then it has those of all its parts.
pub data Message { id: MessageId, families: Set<Attempt>, payload: Payload }

// Says that a message has finished, and names its children in this attempt. The two travel together
// so that no order of arrival can show a parent as finished while its children are unknown.
pub data Report { attempt: Attempt, finished: MessageId, created: List<MessageId> }

// A message as one of its families sees it.
pub data Descendant { attempt: Attempt, id: MessageId }

// All that one node can say to another. The network may delay, reorder or repeat any of it.
pub type Letter =
  | message(Message)
  | report(Report)
  | message_failed(Descendant)  // A worker tells a tracker that this failed, in place of a report.
  | inquiry(Descendant)         // A tracker asks if this arrived before its maker died.
  | missing(Descendant)         // It didn't arrive, and won't be accepted now.
  | complete(Attempt)           // A tracker tells the source to acknowledge the input.
  | replay(Descendant)          // A tracker asks the source to try again, since this was lost.
  | attempt_failed(Descendant)  // A tracker tells the source that this failed its attempt.
  | restarted(Notice)           // A node tells another that it has died and started again.

pub data Notice { started: Life, to: Life }

pub fn Letter.recipient(self) -> Life {
  match self {
    :message(message) => message.id.holder
    :report(report) => report.attempt.tracker
    :inquiry(message) => message.id.holder
    :message_failed(message) | :missing(message) => message.attempt.tracker
    :complete(_) | :replay(_) | :attempt_failed(_) => source_life
    :restarted(notice) => notice.to
  }
}
