import ./protocol { Life }
import ./samples { after_death_of, chain, worker }

fn words() -> Pipeline { chain([:transform(:words)]) }

test "inputs are spread over the trackers and the workers" {
  var source = Source.new()
  starts = ["a", "b", "c"].map(text => source.admit(text, words(), after_death_of(1)))
  expect starts.map(start => start.attempt.tracker.node) == [:tracker(0), :tracker(1), :tracker(0)]
  expect starts.map(start => start.message.id.holder) == [worker(0), worker(1, life: 2), worker(2)]
}

test "a replay sends the same piece again, and verdicts on the earlier attempt then do nothing" {
  var source = Source.new()
  first = source.admit("a", words(), Roster.new())
  second = source.replay(first.attempt, words(), Roster.new()) else panic("it's pending")
  expect second.message.payload == first.message.payload and second.message.id != first.message.id

  expect source.replay(first.attempt, words(), Roster.new()) is none
  expect not source.on_complete(first.attempt)
  expect source.on_complete(second.attempt)
  expect not source.on_complete(second.attempt)
  expect source.replay(second.attempt, words(), Roster.new()) is none
}

test "a tracker's death replays just its own inputs that are still pending" {
  var source = Source.new(), roster = Roster.new()
  attempts = ["a", "b", "c"].map(text => source.admit(text, words(), roster).attempt)
  expect source.on_complete(attempts[0])

  restarted = Life { node: :tracker(0), number: 2 }
  roster.learn(restarted)
  expect source.untracked(roster) == [attempts[2]]
  expect source.replay(attempts[2], words(), roster)?.attempt.tracker == restarted
  expect source.untracked(roster) == []
}
