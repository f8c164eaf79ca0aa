import ./pipeline { Pipeline }
import ./protocol { Life }
import ./samples { after_death_of, chain, id, worker }

const words = chain([:transform(:words)])

fn at_start(roster: Roster) -> Context { Context { pipeline: words, roster, now: 0 } }

test "inputs are spread over the trackers and the workers" {
  var source = Source.new()
  starts = ["a", "b", "c"].map(text => source.admit(text, at_start(after_death_of(1))))
  expect starts.map(start => start.attempt.tracker.node) == [:tracker(0), :tracker(1), :tracker(0)]
  expect starts.map(start => start.message.id.holder) == [worker(0), worker(1, life: 2), worker(2)]
}

test "a replay sends the same piece again, and verdicts on the earlier attempt then do nothing" {
  var source = Source.new()
  first = source.admit("a", at_start(Roster.new()))
  second = source.replay(first.attempt, at_start(Roster.new())) else panic("it's pending")
  expect second.message.payload == first.message.payload and second.message.id != first.message.id

  expect source.replay(first.attempt, at_start(Roster.new())) is none
  expect not source.on_complete(first.attempt, 0)
  expect source.on_complete(second.attempt, 0)
  expect not source.on_complete(second.attempt, 0)
  expect source.replay(second.attempt, at_start(Roster.new())) is none
}

test "a tracker's death replays just its own inputs that are still pending" {
  var source = Source.new(), roster = Roster.new()
  attempts = ["a", "b", "c"].map(text => source.admit(text, at_start(roster)).attempt)
  expect source.on_complete(attempts[0], 0)

  restarted = Life { node: :tracker(0), number: 2 }
  roster.learn(restarted)
  expect source.untracked(roster, 0) == [attempts[2]]
  expect source.replay(attempts[2], at_start(roster))?.attempt.tracker == restarted
  expect source.untracked(roster, 0) == []
}

test "only a failure uses up a retry, and no news ends a wait or revives an input" {
  policy = RetryPolicy { retries: 1, backoff: 7 }
  var source = Source.new(), roster = Roster.new()
  first = source.admit("a", at_start(roster)).attempt
  second = source.replay(first, at_start(roster))?.attempt else panic("it's pending")
  expect source.on_failure(first, :message(id(1)), policy, 0) is none
  expect source.on_failure(second, :message(id(1)), policy, 0) == :retry_after(7)
  source.expect_ended(second, policy, edit roster)

  third = source.retry(second, at_start(roster)).attempt
  expect third.number == 3 and not roster.is_dead(third.tracker)
  expect source.on_failure(third, :message(id(1)), policy, 0) == :set_aside
  source.expect_ended(third, policy, edit roster)
}

// No verdict, timeout or death does anything to this attempt now.
fn Source.expect_ended(edit self, attempt: Attempt, policy: RetryPolicy, edit roster: Roster) {
  roster.learn(Life { ..attempt.tracker, number: attempt.tracker.number + 1 })
  expect @untracked(roster, 0) == [] and @replay(attempt, at_start(roster)) is none
  expect @on_failure(attempt, :message(id(1)), policy, 0) is none and not @on_complete(attempt, 0)
  expect @on_failure(attempt, :timeout, policy, 0) is none
}

test "from the tick of its deadline, only the timeout can end an attempt" {
  policy = RetryPolicy { timeout: 5 }
  pipeline = Pipeline { ..words, policy }
  var source = Source.new(), roster = Roster.new()
  attempt = source.admit("a", Context { pipeline, roster, now: 10 }).attempt
  roster.learn(Life { node: :tracker(0), number: 2 })
  expect source.untracked(roster, 14) == [attempt] and source.untracked(roster, 15) == []
  expect source.replay(attempt, Context { pipeline, roster, now: 15 }) is none
    and not source.on_complete(attempt, 15)
  expect source.on_failure(attempt, :message(id(1)), policy, 15) is none
  expect source.on_failure(attempt, :timeout, policy, 15) == :retry_after(0)
}
