// What the source does about each letter and alarm. source.stet decides whether an attempt ends and
// what follows, and this turns its decisions into letters, alarms and notes for the history.
//
// An attempt ends in one of three ways. If it's complete, its input is acknowledged. If it's given
// up for a death, it's replayed at once. If it fails or times out, it's retried after a backoff, or
// its input is set aside.
import ./action { Action, Alarm, misdelivered, send_all }
import ./context { Context }
import ./history { Cause }
import ./pipeline { Pipeline }
import ./protocol { Attempt, Letter }
import ./source { Failure, Source, Start }

pub fn on_letter(edit source: Source, letter: Letter, context: Context) -> List<Action> {
  match letter {
    :complete(attempt) => acknowledge(edit source, attempt, context.now)
    :replay(lost) => replay(edit source, lost.attempt, :lost(lost.id), context)
    :attempt_failed(message) =>
      fail_attempt(edit source, message.attempt, :message(message.id), context)
    :restarted(_) => source.untracked(context.roster, context.now)
      .flat_map(attempt => replay(edit source, attempt, :tracker_died, context))
    else => misdelivered()
  }
}

pub fn on_alarm(edit source: Source, alarm: Alarm, context: Context) -> List<Action> {
  match alarm {
    :input(text) => launch(source.admit(text, context), context.pipeline)
    :timeout(attempt) => fail_attempt(edit source, attempt, :timeout, context)
    :retry(failed, failure) => retry(edit source, failed, failure, context)
    else => misdelivered()
  }
}

fn acknowledge(edit source: Source, attempt: Attempt, now: Int) -> List<Action> {
  if source.on_complete(attempt, now) { [:note(:acknowledged(attempt))] } else { [] }
}

fn replay(edit source: Source, given_up: Attempt, cause: Cause, context: Context) -> List<Action> {
  start = source.replay(given_up, context) else return []
  [Action.note(:replayed(given_up, cause))] + launch(start, context.pipeline)
}

fn fail_attempt(
  edit source: Source,
  failed: Attempt,
  failure: Failure,
  context: Context,
) -> List<Action> {
  decision = source.on_failure(failed, failure, context.pipeline.policy, context.now) else return []
  next: List<Action> = match decision {
    :set_aside => [:note(:set_aside(failed, failure))]
    :retry_after(0) => retry(edit source, failed, failure, context)
    :retry_after(ticks) => [:set_alarm(ticks, :retry(failed, failure))]
  }

  [Action.note(:failed(failed, failure))] + next
}

fn retry(edit source: Source, failed: Attempt, failure: Failure, context: Context) -> List<Action> {
  [Action.note(:retried(failed, failure))] + launch(source.retry(failed, context), context.pipeline)
}

fn launch(start: Start, pipeline: Pipeline) -> List<Action> {
  claim every letter: Letter { result.has(:send(letter)) == start.letters().has(letter) }
  claim if pipeline.policy.timeout is some(ticks) {
    result.has(:set_alarm(ticks, :timeout(start.attempt)))
  }

  var actions = [Action.note(:started(start))] + send_all(start.letters())
  if pipeline.policy.timeout is some(ticks) {
    actions.push(:set_alarm(ticks, :timeout(start.attempt)))
  }

  actions
}
