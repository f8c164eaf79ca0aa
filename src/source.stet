// The source keeps each input until it's acknowledged or set aside, and starts a new attempt when
// one is lost or fails. It stands for a durable queue, so it never dies.
import ./context { Context }
import ./dispatcher { Dispatcher }
import ./network { Ticks }
import ./protocol { Attempt, Letter, Message, MessageId, Payload, Piece, Report, root, source_life }
import ./retry { RetryPolicy }
import ./roster { Roster }

pub type State = running | backing_off | acknowledged | set_aside

pub data Input {
  text: Text,
  attempt: Attempt,  // The latest one.
  deadline: Int?,    // The tick at which that attempt times out.
  state: State = :running,
  failures: Size = 0,  // This leaves out the attempts that were given up for a death.
}

fn Input.is_overdue(self, now: Int) -> Bool { @deadline is some(tick) and tick <= now }

pub type Source { pub readonly inputs: List<Input> = [], dispatcher: Dispatcher }
  claim every index, input in @inputs { input.attempt.input == index }
  // An input that's acknowledged or set aside stays so, and has no more attempts.
  claim every method {
    every index, was in old @inputs {
      if was.state is :acknowledged | :set_aside { @inputs.get(index) == was }
    }
  }

// An attempt and its first message.
pub data Start { attempt: Attempt, message: Message }

pub fn Start.letters(self) -> List<Letter> {
  // The message is sent, and the root never finishes without naming it.
  claim result.has(:message(@message))
  claim any letter in result { letter is :report(_) }
  claim every letter in result {
    if letter is :report(report) {
      report.attempt == @attempt and report.finished == root and report.created == [@message.id]
    }
  }

  [
    :message(@message),
    :report(Report { attempt: @attempt, finished: root, created: [@message.id] }),
  ]
}

// Its message has this input's text, is the same piece every time, and is in this attempt alone.
spec fn Start.begins(self, input: Input) -> Bool {
  payload = @message.payload
  @attempt == input.attempt
    and (every attempt: Attempt { @message.families.has(attempt) == (attempt == @attempt) })
    and payload.text == input.text
    and payload.target == :stage(0)
    and payload.piece == Piece { origin: :input(@attempt.input) }
}

pub fn Source.new() -> Source { Source { dispatcher: Dispatcher.new(source_life) } }

pub fn Source.admit(edit self, text: Str, context: Context) -> Start {
  claim @inputs
    == old @inputs + [
      Input {
        text,
        attempt: result.attempt,
        deadline: context.pipeline.policy.deadline(context.now),
      },
    ]
  claim result.begins(@inputs[old @inputs.size])
    and not context.roster.is_dead(result.attempt.tracker)

  input = @inputs.size
  tracker = context.roster.latest(:tracker(input % context.pipeline.trackers))
  deadline = context.pipeline.policy.deadline(context.now)
  @inputs.push(Input { text, attempt: Attempt { input, number: 1, tracker }, deadline })
  @start(input, context)
}

// This is its input's latest attempt, and the input is in this state.
fn Source.is_in_state(self, attempt: Attempt, state: State) -> Bool {
  @inputs.get(attempt.input) is some(input) and input.attempt == attempt and input.state == state
}

// A verdict or a death can only end an attempt that's pending: it's running, and isn't overdue. So
// on the tick of its deadline it can only time out, even if some news comes before the alarm.
fn Source.is_pending(self, attempt: Attempt, now: Int) -> Bool {
  // The claims below call this too, so here is what it means without any helper.
  claim result == any input in @inputs {
    input.attempt == attempt
      and input.state == :running
      and not (input.deadline is some(tick) and tick <= now)
  }

  @is_in_state(attempt, :running) and not @inputs[attempt.input].is_overdue(now)
}

// Returns whether this acknowledged the input.
pub fn Source.on_complete(edit self, attempt: Attempt, now: Int) -> Bool {
  claim result == (old self).is_pending(attempt, now)
  claim @inputs.size == old @inputs.size

  // An input is acknowledged by the completion of its latest attempt, and by no other.
  claim every index, was in old @inputs {
    @inputs[index]
      == if result and was.attempt == attempt { Input { ..was, state: :acknowledged } } else { was }
  }

  if not @is_pending(attempt, now) { return false }
  @inputs[attempt.input].state = :acknowledged
  true
}

pub type Failure = message(MessageId) | timeout
pub type Decision = retry_after(Ticks) | set_aside

// Returns what's to become of the input, or none if the attempt had ended already.
pub fn Source.on_failure(
  edit self,
  attempt: Attempt,
  failure: Failure,
  policy: RetryPolicy,
  now: Int,
) -> Decision? {
  claim (result is not none) == match failure {
    :message(_) => (old self).is_pending(attempt, now)
    :timeout => any was in old @inputs { was.attempt == attempt and was.state == :running }
  }

  claim @has_failed(old self, attempt, policy, result)

  counts = match failure {
    :message(_) => @is_pending(attempt, now)
    // A timeout's alarm comes at the deadline, when its attempt is overdue and so never pending.
    :timeout => @is_in_state(attempt, :running)
  }

  if not counts { return none }
  edit input = @inputs[attempt.input]
  wait = policy.wait(input.failures)
  input.failures += 1
  input.state = if wait is none { :set_aside } else { :backing_off }
  if wait is some(ticks) { :retry_after(ticks) } else { :set_aside }
}

// A decision counts one failure against one input, and sets it aside just if that's one too many.
spec fn Source.has_failed(
  self,
  before: Source,
  attempt: Attempt,
  policy: RetryPolicy,
  decision: Decision?,
) -> Bool {
  @inputs.size == before.inputs.size and every index, was in before.inputs {
    input = @inputs[index]
    if was.attempt == attempt and decision is some(decided) {
      input.attempt == attempt
        and input.text == was.text
        and input.failures == was.failures + 1
        and match decided {
          :set_aside => input.state == :set_aside and input.failures > policy.retries
          :retry_after(ticks) => input.state == :backing_off
            and input.failures <= policy.retries
            and policy.wait(was.failures) == ticks
        }
    } else {
      input == was
    }
  }
}

// Starts the next attempt at once, since a death spoiled this one.
pub fn Source.replay(edit self, given_up: Attempt, context: Context) -> Start? {
  claim (result is not none) == (old self).is_pending(given_up, context.now)
  claim if result is some(start) {
    @has_followed(old self, given_up, start, context.pipeline.policy.deadline(context.now))
      and not context.roster.is_dead(start.attempt.tracker)
  } else {
    @inputs == old @inputs
  }

  if not @is_pending(given_up, context.now) { return none }
  @start_next(given_up, context)
}

// Starts the next attempt, once the wait after this one's failure is over.
pub fn Source.retry(edit self, failed: Attempt, context: Context) -> Start {
  require @is_in_state(failed, :backing_off)
  claim @has_followed(old self, failed, result, context.pipeline.policy.deadline(context.now))
    and not context.roster.is_dead(result.attempt.tracker)

  @start_next(failed, context)
}

// Only this attempt's input is replayed, under the next number, and that counts no failure.
spec fn Source.has_followed(
  self,
  before: Source,
  ended: Attempt,
  start: Start,
  deadline: Int?,
) -> Bool {
  @inputs.size == before.inputs.size and every index, was in before.inputs {
    input = @inputs[index]
    if index == ended.input {
      start.begins(input)
        and input.attempt.number == ended.number + 1
        and input == Input { ..was, attempt: input.attempt, deadline, state: :running }
    } else {
      input == was
    }
  }
}

// A tracker that restarts has forgotten its families, so its announcement asks for all of these.
pub fn Source.untracked(self, roster: Roster, now: Int) -> List<Attempt> {
  claim every attempt: Attempt {
    result.has(attempt) == (@is_pending(attempt, now) and roster.is_dead(attempt.tracker))
  }

  @inputs
    .filter(
      input => input.state == :running
        and not input.is_overdue(now)
        and roster.is_dead(input.attempt.tracker)
    )
    .map(input => input.attempt)
}

fn Source.start_next(edit self, ended: Attempt, context: Context) -> Start {
  proved require @is_in_state(ended, :running) or @is_in_state(ended, :backing_off)

  tracker = context.roster.latest(ended.tracker.node)
  edit input = @inputs[ended.input]
  input.attempt = Attempt { ..ended, number: ended.number + 1, tracker }
  input.deadline = context.pipeline.policy.deadline(context.now)
  input.state = :running
  @start(ended.input, context)
}

fn Source.start(edit self, index: Size, context: Context) -> Start {
  input = @inputs[index]
  payload = Payload { target: :stage(0), piece: Piece { origin: :input(index) }, text: input.text }
  message = @dispatcher.address(payload, Set.of([input.attempt]), context.pipeline, context.roster)
  Start { attempt: input.attempt, message }
}
