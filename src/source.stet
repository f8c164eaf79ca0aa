// The source keeps each input until it's acknowledged, and starts a new attempt when a tracker
// asks. It stands for a durable queue, so it never dies.
import ./dispatcher { Dispatcher }
import ./pipeline { Pipeline }
import ./protocol { Attempt, Letter, Message, Payload, Piece, Report, root, source_life }
import ./roster { Roster }

pub type State = running | acknowledged | set_aside

// `attempt` is the latest one.
pub data Input { text: Text, attempt: Attempt, state: State = :running }

pub type Source { pub readonly inputs: List<Input> = [], dispatcher: Dispatcher }
  claim every index, input in @inputs { input.attempt.input == index }
  // An input that's acknowledged or set aside stays so, and has no more attempts.
  claim every method {
    every index, was in old @inputs {
      if was.state is :acknowledged | :set_aside { @inputs.get(index) == was }
    }
  }

// An attempt and its first message.
pub data Start { attempt: Attempt, message: Message }

pub fn Start.letters(self) -> List<Letter> {
  // The message is sent, and the root never finishes without naming it.
  claim result.has(:message(@message))
  claim any letter in result { letter is :report(_) }
  claim every letter in result {
    if letter is :report(report) {
      report.attempt == @attempt and report.finished == root and report.created == [@message.id]
    }
  }

  [
    :message(@message),
    :report(Report { attempt: @attempt, finished: root, created: [@message.id] }),
  ]
}

// Its message has this input's text, is the same piece every time, and is in this attempt alone.
spec fn Start.begins(self, input: Input) -> Bool {
  payload = @message.payload
  @attempt == input.attempt
    and (every attempt: Attempt { @message.families.has(attempt) == (attempt == @attempt) })
    and payload.text == input.text
    and payload.target == :stage(0)
    and payload.piece == Piece { origin: :input(@attempt.input) }
}

pub fn Source.new() -> Source { Source { dispatcher: Dispatcher.new(source_life) } }

pub fn Source.admit(edit self, text: Str, pipeline: Pipeline, roster: Roster) -> Start {
  claim @inputs == old @inputs + [Input { text, attempt: result.attempt }]
  claim result.begins(@inputs[old @inputs.size]) and not roster.is_dead(result.attempt.tracker)

  input = @inputs.size
  tracker = roster.latest(:tracker(input % pipeline.trackers))
  @inputs.push(Input { text, attempt: Attempt { input, number: 1, tracker } })
  @start(input, pipeline, roster)
}

// A verdict only counts if it's about an input's latest attempt, and is the first on that attempt.
fn Source.is_pending(self, attempt: Attempt) -> Bool {
  @inputs.get(attempt.input) is some(input) and input.attempt == attempt and input.state == :running
}

// Returns whether this acknowledged the input.
pub fn Source.on_complete(edit self, attempt: Attempt) -> Bool {
  claim result == (old self).is_pending(attempt)
  claim @inputs.size == old @inputs.size

  // An input is acknowledged by the completion of its latest attempt, and by no other.
  claim every index, was in old @inputs {
    @inputs[index]
      == if result and was.attempt == attempt { Input { ..was, state: :acknowledged } } else { was }
  }

  if not @is_pending(attempt) { return false }
  @inputs[attempt.input].state = :acknowledged
  true
}

// Returns whether this set the input aside.
pub fn Source.on_failure(edit self, attempt: Attempt) -> Bool {
  if not @is_pending(attempt) { return false }
  @inputs[attempt.input].state = :set_aside
  true
}

pub fn Source.replay(edit self, failed: Attempt, pipeline: Pipeline, roster: Roster) -> Start? {
  claim (result is not none) == (old self).is_pending(failed)
  claim if result is some(start) {
    start.begins(@inputs[failed.input]) and not roster.is_dead(start.attempt.tracker)
  }

  claim @inputs.size == old @inputs.size

  // Only the input that was asked for is replayed, under a higher number, and never once its
  // attempt has ended.
  claim every index, was in old @inputs {
    now = @inputs[index]
    if was.attempt == failed and was.state == :running {
      now.attempt.number == failed.number + 1 and now.text == was.text and now.state == :running
    } else {
      now == was
    }
  }

  if not @is_pending(failed) { return none }
  tracker = roster.latest(failed.tracker.node)
  @inputs[failed.input].attempt = Attempt { ..failed, number: failed.number + 1, tracker }
  @start(failed.input, pipeline, roster)
}

// A tracker that restarts has forgotten its families, so its announcement asks for all of these.
pub fn Source.untracked(self, roster: Roster) -> List<Attempt> {
  claim every attempt: Attempt {
    result.has(attempt) == (@is_pending(attempt) and roster.is_dead(attempt.tracker))
  }

  @inputs
    .filter(input => input.state == :running and roster.is_dead(input.attempt.tracker))
    .map(input => input.attempt)
}

fn Source.start(edit self, index: Size, pipeline: Pipeline, roster: Roster) -> Start {
  input = @inputs[index]
  payload = Payload { target: :stage(0), piece: Piece { origin: :input(index) }, text: input.text }
  message = @dispatcher.address(payload, Set.of([input.attempt]), pipeline, roster)
  Start { attempt: input.attempt, message }
}
