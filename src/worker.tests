import ./pipeline { FailRule }
import ./protocol { Descendant, Letter, Report }
import ./samples { attempt, chain, id, message, worker }

test "a split reports its message and all the children in one report, even if it came twice" {
  pipeline = chain([:transform(:words), :transform(:upper)])
  var node = Worker.new(worker(0))
  for _ in 0..2 { node.on_message(message(1, "a b", input: 0)) }

  some(:stepped(step)) = node.work(pipeline, Roster.new()) else panic("a message is queued")
  children = [id(1, worker(0), maker: worker(0)), id(2, worker(1), maker: worker(0))]
  expect step.created.map(child => copy child.payload.text) == ["a", "b"]
  expect step.reports() == [Report { attempt: attempt(0), finished: id(1), created: children }]
  expect node.work(pipeline, Roster.new()) is none
}

test "a message that's filtered out is reported to each of its families, with no children" {
  var node = Worker.new(worker(0))
  node.on_message(Message {
    ..message(1, "a", input: 0),
    families: Set.of([attempt(0), attempt(1)]),
  })

  some(:stepped(step)) =
    node.work(chain([:transform(:drop("a"))]), Roster.new()) else panic("a message is queued")
  expect step.letters() == [0, 1].map(input => Letter.report(Report {
    attempt: attempt(input),
    finished: id(1),
    created: [],
  }))
}

test "a failed message has no children, and each of its families hears of it once" {
  var node = Worker.new(worker(0))
  node.on_message(Message {
    ..message(1, "bad", input: 0),
    families: Set.of([attempt(0), attempt(1)]),
  })

  pipeline = chain([:fail(FailRule { text: "bad" })])
  some(:stepped(step)) = node.work(pipeline, Roster.new()) else panic("a message is queued")
  expect step.letters()
    == [0, 1].map(input => Letter.message_failed(Descendant { attempt: attempt(input), id: id(1) }))
}
