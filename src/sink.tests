import ./samples { message }

test "a replayed piece finishes without being written again, but an equal text is written" {
  var sink = Sink.new()
  expect sink.on_message(message(1, "tea", input: 0))?.outcome == :written
  expect sink.on_message(message(1, "tea", input: 0)) is none
  expect sink.on_message(message(2, "tea", input: 0, number: 2))?.outcome == :already_written
  expect sink.on_message(message(3, "tea", input: 1))?.outcome == :written
  expect sink.outputs.map(output => output.piece.origin) == [:input(0), :input(1)]
}
