// The stages that the user describes, and what each does to a message's text.
import unicode
import ./deduplicator { UniqueRule }
import ./joiner { JoinRule }
import ./protocol { Message, Node, Payload, Piece, Target }
import ./retry { RetryPolicy }

pub type NodeCount = Int where 1 <= it <= 10_000
pub type Separator = Text where not it.is_empty()

pub const default_workers = 3
pub const default_trackers = 2

// Every input enters at the first stage. A stage only sends to later ones, so families are finite.
pub data Pipeline {
  stages: Stages,
  workers: NodeCount = default_workers,
  trackers: NodeCount = default_trackers,
  policy: RetryPolicy = RetryPolicy {},
}

pub type Stages = List<Stage> where not it.is_empty()

pub fn Pipeline.nodes(self) -> List<Node> {
  [Node.source, :sink]
    + List.filled_by(@workers, index => Node.worker(index))
    + List.filled_by(@trackers, index => Node.tracker(index))
}

// Each result of a stage goes to all of `next`.
pub data Stage { name: Text, operation: Operation, next: List<Target> }
pub type Operation = transform(Transform) | join(JoinRule) | fail(FailRule) | unique(UniqueRule)

pub type AttemptCount = Int where it >= 1

// Fails the messages that contain `text`, in every attempt or only in an input's `first` few.
pub data FailRule { text: Text, first: AttemptCount? = none }

pub fn FailRule.rejects(self, message: Message) -> Bool {
  // A joined message goes by its highest attempt number, so one late attempt is enough to pass.
  claim result
    == (message.payload.text.contains(@text)
      and not any attempt in message.families { @first is some(last) and attempt.number > last })

  if not message.payload.text.contains(@text) { return false }
  last = @first else return true
  message.families.all(attempt => attempt.number <= last)
}

// A replay relies on each of these giving the same results every time.
pub type Transform =
  | words
  | split(Separator)
  | upper
  | lower
  | prefix(Text)
  | keep(Text)
  | drop(Text)

pub fn Transform.apply(self, text: Str) -> List<Text> {
  match self {
    :words => text.words().map(word => copy word)
    :split(separator) => text.split_text(separator).map(part => copy part)
    :upper => [unicode.upper(text)]
    :lower => [unicode.lower(text)]
    :prefix(start) => ["{start}{text}"]
    :keep(wanted) => if text.contains(wanted) { [text] } else { [] }
    :drop(unwanted) => if text.contains(unwanted) { [] } else { [text] }
  }
}

// Makes a child of `parent` for each of this stage's results and each place that it sends to.
pub fn Stage.children(self, parent: Piece, results: [Text]) -> List<Payload> {
  claim if results is [text] {
    result.map(child => child.target) == @next and every child in result { child.text == text }
  }

  var children = List<Payload>()
  for text in results {
    for target in @next {
      piece = Piece { origin: parent.origin, path: parent.path + [children.size] }
      children.push(Payload { target, piece, text })
    }
  }

  children
}
