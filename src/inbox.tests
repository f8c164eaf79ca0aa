import ./samples { attempt, id }

test "a message is accepted once, and isn't missing afterward" {
  var inbox = Inbox.new()
  expect inbox.accept(id(1))
  expect not inbox.accept(id(1))
  expect inbox.on_inquiry(Descendant { attempt: attempt(0), id: id(1) }) == []
}

test "a message that was refused is missing for all its families, even if it then comes" {
  var inbox = Inbox.new()
  for input in [0, 1] {
    asked = Descendant { attempt: attempt(input), id: id(1) }
    expect inbox.on_inquiry(asked) == [:missing(asked)]
    expect not inbox.accept(id(1))
  }
}
