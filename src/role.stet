// What each kind of node does about each letter and alarm. It answers with actions, and knows
// nothing of packets or of the simulation.
import ./context { Context }
import ./history { Cause, Event }
import ./joiner { BatchId }
import ./pipeline { Pipeline }
import ./protocol { Attempt, Letter, Life }
import ./sink { Sink }
import ./source { Failure, Source, Start }
import ./step { Step }
import ./tracker { Tracker }
import ./worker { Progress, Worker }

pub type Role = source(Source) | sink(Sink) | worker(Worker) | tracker(Tracker)

pub type Alarm =
  | input(Text)
  | timeout(Attempt)
  | retry(Attempt, Failure)
  | work
  | wait_over(BatchId)  // This batch has waited as long as its join's `wait` allows.

pub type Action = send(Letter) | set_alarm(ticks: Int, Alarm) | note(Event)

// A worker processes one message in each tick.
const work_next = Action.set_alarm(1, :work)

pub fn Role.new(life: Life) -> Role {
  match life.node {
    :source => :source(Source.new())
    :sink => :sink(Sink.new())
    :worker(_) => :worker(Worker.new(life))
    :tracker(_) => :tracker(Tracker.new())
  }
}

pub fn Role.restart(edit self, life: Life) {
  // Any node but a worker keeps nothing at all.
  claim (old self) is :worker(_) or identical(self, Role.new(life))

  if edit self is :worker(worker) { worker.restart(life) } else { self = Role.new(life) }
}

pub fn Role.on_letter(edit self, letter: Letter, context: Context) -> List<Action> {
  match edit self {
    :source(source) => match letter {
      :complete(attempt) => if source.on_complete(attempt, context.now) {
        [:note(:acknowledged(attempt))]
      } else {
        []
      }
      :replay(lost) => replay(edit source, lost.attempt, :lost(lost.id), context)
      :attempt_failed(message) =>
        fail_attempt(edit source, message.attempt, :message(message.id), context)
      :restarted(_) => source.untracked(context.roster, context.now)
        .flat_map(attempt => replay(edit source, attempt, :tracker_died, context))
      else => misdelivered()
    }
    :tracker(tracker) => send_all(match letter {
      :report(report) => tracker.on_report(report, context.roster)
      :message_failed(message) => tracker.on_message_failed(message)
      :missing(message) => tracker.on_missing(message)
      :restarted(_) => tracker.on_death(context.roster)
      else => misdelivered()
    })
    :worker(worker) => match letter {
      :message(message) => {
        was_idle = worker.is_idle()
        worker.on_message(message)
        if was_idle and not worker.is_idle() { [work_next] } else { [] }
      }
      :inquiry(message) => send_all(worker.inbox.on_inquiry(message))
      :restarted(_) => []
      else => misdelivered()
    }
    :sink(sink) => match letter {
      :message(message) => publish(sink.on_message(message))
      :inquiry(message) => send_all(sink.inbox.on_inquiry(message))
      :restarted(_) => []
      else => misdelivered()
    }
  }
}

pub fn Role.on_alarm(edit self, alarm: Alarm, context: Context) -> List<Action> {
  match alarm {
    :input(text) => {
      :source(source) = edit self else misdelivered()
      launch(source.admit(text, context), context.pipeline)
    }
    :timeout(attempt) => {
      :source(source) = edit self else misdelivered()
      fail_attempt(edit source, attempt, :timeout, context)
    }
    :retry(failed, failure) => {
      :source(source) = edit self else misdelivered()
      retry(edit source, failed, failure, context)
    }
    :work => {
      :worker(worker) = edit self else misdelivered()
      progress = worker.work(context.pipeline, context.roster)
        else panic("this alarm is set for a queued message")
      var actions = follow_up(progress)
      if not worker.is_idle() { actions.push(work_next) }
      actions
    }
    :wait_over(batch) => {
      :worker(worker) = edit self else misdelivered()
      publish(worker.on_wait_over(batch, context.pipeline, context.roster))
    }
  }
}

fn replay(edit source: Source, given_up: Attempt, cause: Cause, context: Context) -> List<Action> {
  start = source.replay(given_up, context) else return []
  [Action.note(:replayed(given_up, cause))] + launch(start, context.pipeline)
}

fn fail_attempt(
  edit source: Source,
  failed: Attempt,
  failure: Failure,
  context: Context,
) -> List<Action> {
  decision = source.on_failure(failed, failure, context.pipeline.policy, context.now) else return []
  next: List<Action> = match decision {
    :set_aside => [:note(:set_aside(failed, failure))]
    :retry_after(0) => retry(edit source, failed, failure, context)
    :retry_after(ticks) => [:set_alarm(ticks, :retry(failed, failure))]
  }

  [Action.note(:failed(failed, failure))] + next
}

fn retry(edit source: Source, failed: Attempt, failure: Failure, context: Context) -> List<Action> {
  [Action.note(:retried(failed, failure))] + launch(source.retry(failed, context), context.pipeline)
}

fn launch(start: Start, pipeline: Pipeline) -> List<Action> {
  claim every letter: Letter { result.has(:send(letter)) == start.letters().has(letter) }
  claim if pipeline.policy.timeout is some(ticks) {
    result.has(:set_alarm(ticks, :timeout(start.attempt)))
  }

  var actions = [Action.note(:started(start))] + send_all(start.letters())
  if pipeline.policy.timeout is some(ticks) {
    actions.push(:set_alarm(ticks, :timeout(start.attempt)))
  }

  actions
}

fn follow_up(take progress: Progress) -> List<Action> {
  match take progress {
    :stepped(step) => publish(step)
    :held(id, none) => [:note(:held(id))]
    :held(id, some((ticks, batch))) => [:note(:held(id)), :set_alarm(ticks, :wait_over(batch))]
  }
}

fn publish(done: Step?) -> List<Action> {
  claim every letter: Letter {
    result.has(:send(letter)) == (done is some(step) and step.letters().has(letter))
  }

  step = done else return []
  [Action.note(:stepped(step))] + send_all(step.letters())
}

fn send_all(letters: [Letter]) -> List<Action> { letters.map(letter => Action.send(letter)) }

fn misdelivered() -> never {
  panic("a letter or an alarm only goes to the kind of node that it's for")
}
