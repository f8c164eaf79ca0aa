import ./protocol { root }
import ./samples { after_death_of, attempt, id, worker }

fn Tracker.tell(
  edit self,
  attempt: Attempt,
  finished: MessageId,
  created: [MessageId] = [],
) -> List<Letter> {
  @on_report(Report { attempt, finished, created }, Roster.new())
}

test "a family is completed once, even if all its reports come again" {
  var tracker = Tracker.new()
  expect tracker.tell(attempt(0), id(1)) == []
  expect tracker.tell(attempt(0), root, [id(1)]) == [:complete(attempt(0))]
  expect tracker.tell(attempt(0), root, [id(1)]) == []
  expect tracker.tell(attempt(0), id(1)) == []
}

test "an earlier attempt's report doesn't complete a later one, even with the same ids" {
  var tracker = Tracker.new()
  expect tracker.tell(attempt(0, number: 2), root, [id(1)]) == []
  expect tracker.tell(attempt(0, number: 1), id(1)) == []
  expect tracker.tell(attempt(0, number: 2), id(1)) == [:complete(attempt(0, number: 2))]
}

test "a death replays each input of a lost joined message, and leaves the others alone" {
  joined = id(1, holder: worker(1))
  var tracker = Tracker.new()
  for input in [0, 1] { expect tracker.tell(attempt(input), root, [joined]) == [] }
  expect tracker.tell(attempt(2), root, [id(2, holder: worker(0))]) == []
  expect tracker.tell(attempt(3), root, [id(3, holder: worker(1, life: 2))]) == []

  expect tracker.on_death(after_death_of(1)) == [
    :replay(Descendant { attempt: attempt(0), id: joined }),
    :replay(Descendant { attempt: attempt(1), id: joined }),
  ]
  expect tracker.tell(attempt(0), joined) == []
}

test "a late report of a child that went to a dead worker replays its input" {
  var tracker = Tracker.new()
  report = Report { attempt: attempt(0), finished: root, created: [id(1, holder: worker(1))] }
  expect tracker.on_report(report, after_death_of(1))
    == [:replay(Descendant { attempt: attempt(0), id: report.created[0] })]
}

test "a child that finished before its worker died isn't lost" {
  child = id(1, holder: worker(1))
  var tracker = Tracker.new()
  expect tracker.tell(attempt(0), child) == []
  expect tracker.on_death(after_death_of(1)) == []
  report = Report { attempt: attempt(0), finished: root, created: [child] }
  expect tracker.on_report(report, after_death_of(1)) == [:complete(attempt(0))]
}

test "news that a message is missing is ignored unless that message is open" {
  var tracker = Tracker.new()
  expect tracker.tell(attempt(0), root, [id(1)]) == []
  expect tracker.on_missing(Descendant { attempt: attempt(0), id: id(2) }) == []
  expect tracker.tell(attempt(0), id(1)) == [:complete(attempt(0))]
}

test "a message whose maker died is replayed only if its holder says that it's missing" {
  orphan = Descendant { attempt: attempt(0), id: id(1, holder: worker(0), maker: worker(1)) }
  var tracker = Tracker.new()
  expect tracker.tell(attempt(0), root, [orphan.id]) == []
  expect tracker.on_death(after_death_of(1)) == [:inquiry(orphan)]
  expect tracker.on_missing(orphan) == [:replay(orphan)]
  expect tracker.on_missing(orphan) == []
}

test "a late report of a child whose maker has died asks whether that child arrived" {
  orphan = Descendant { attempt: attempt(0), id: id(2, holder: worker(0), maker: worker(1)) }
  parent = id(1, holder: worker(1))
  var tracker = Tracker.new()
  expect tracker.on_death(after_death_of(1)) == []
  report = Report { attempt: attempt(0), finished: parent, created: [orphan.id] }
  expect tracker.on_report(report, after_death_of(1)) == [:inquiry(orphan)]
  expect tracker.on_missing(orphan) == [:replay(orphan)]
}

test "a family that a death doesn't touch keeps its reports, and still completes" {
  var tracker = Tracker.new()
  expect tracker.tell(attempt(0), root, [id(1, holder: worker(0))]) == []
  expect tracker.on_death(after_death_of(1)) == []
  expect tracker.tell(attempt(0), id(1, holder: worker(0))) == [:complete(attempt(0))]
}

test "a failure gives one verdict, even if it's repeated or overtakes its parent's report" {
  bad = Descendant { attempt: attempt(0), id: id(1, holder: worker(1)) }
  var tracker = Tracker.new()
  expect tracker.on_message_failed(bad) == [:attempt_failed(bad)]
  expect tracker.tell(attempt(0), root, [bad.id]) == []
  expect tracker.on_message_failed(bad) == []
  expect tracker.on_death(after_death_of(1)) == []
}

test "a failure in an attempt that has lost a message gives no second verdict" {
  var tracker = Tracker.new()
  expect tracker.tell(attempt(0), root, [id(1), id(2, holder: worker(1))]) == []
  expect tracker.on_death(after_death_of(1)).size == 1
  expect tracker.on_message_failed(Descendant { attempt: attempt(0), id: id(1) }) == []
}
