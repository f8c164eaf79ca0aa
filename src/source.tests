import ./protocol { Life }
import ./samples { after_death_of, chain, worker }

fn words() -> Pipeline { chain([:transform(:words)]) }

test "inputs are spread over the trackers and the workers" {
  var source = Source.new()
  starts = ["a", "b", "c"].map(text => source.admit(text, words(), after_death_of(1)))
  expect starts.map(start => start.attempt.tracker.node) == [:tracker(0), :tracker(1), :tracker(0)]
  expect starts.map(start => start.message.id.holder) == [worker(0), worker(1, life: 2), worker(2)]
}

test "a replay sends the same piece again, and verdicts on the earlier attempt then do nothing" {
  var source = Source.new()
  first = source.admit("a", words(), Roster.new())
  second = source.replay(first.attempt, words(), Roster.new()) else panic("it's pending")
  expect second.message.payload == first.message.payload and second.message.id != first.message.id

  expect source.replay(first.attempt, words(), Roster.new()) is none
  expect not source.on_complete(first.attempt)
  expect source.on_complete(second.attempt)
  expect not source.on_complete(second.attempt)
  expect source.replay(second.attempt, words(), Roster.new()) is none
}

test "a tracker's death replays just its own inputs that are still pending" {
  var source = Source.new(), roster = Roster.new()
  attempts = ["a", "b", "c"].map(text => source.admit(text, words(), roster).attempt)
  expect source.on_complete(attempts[0])

  restarted = Life { node: :tracker(0), number: 2 }
  roster.learn(restarted)
  expect source.untracked(roster) == [attempts[2]]
  expect source.replay(attempts[2], words(), roster)?.attempt.tracker == restarted
  expect source.untracked(roster) == []
}

test "only a failure uses up a retry, and no news ends a wait or revives an input" {
  policy = RetryPolicy { retries: 1, backoff: 7 }
  var source = Source.new(), roster = Roster.new()
  first = source.admit("a", words(), roster).attempt
  second = source.replay(first, words(), roster)?.attempt else panic("it's pending")
  expect source.on_failure(first, policy) is none
  expect source.on_failure(second, policy) == :retry_after(7)
  source.expect_ended(second, policy, edit roster)

  third = source.retry(second, words(), roster).attempt
  expect third.number == 3 and not roster.is_dead(third.tracker)
  expect source.on_failure(third, policy) == :set_aside
  source.expect_ended(third, policy, edit roster)
}

// Neither a verdict nor its tracker's death does anything to this attempt now.
fn Source.expect_ended(edit self, attempt: Attempt, policy: RetryPolicy, edit roster: Roster) {
  roster.learn(Life { ..attempt.tracker, number: attempt.tracker.number + 1 })
  expect @untracked(roster) == [] and @replay(attempt, words(), roster) is none
  expect @on_failure(attempt, policy) is none and not @on_complete(attempt)
}
