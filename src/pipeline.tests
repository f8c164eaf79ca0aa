import ./samples { attempt, message }

test "what each transform makes of a text" {
  expect Transform.words.apply(" a  b ") == ["a", "b"]
  expect Transform.words.apply("") == []
  expect Transform.split(", ").apply("a, , b") == ["a", "", "b"]
  expect Transform.upper.apply("café") == ["CAFÉ"]
  expect Transform.lower.apply("CAFÉ") == ["café"]
  expect Transform.prefix("re").apply("play") == ["replay"]
  expect Transform.keep("la").apply("play") == ["play"] and Transform.keep("x").apply("play") == []
  expect Transform.drop("la").apply("play") == [] and Transform.drop("x").apply("play") == ["play"]
}

test "equal texts, and copies for different stages, are all different pieces" {
  stage = Stage { name: "words", operation: :transform(:words), next: [:stage(1), :output] }
  children = stage.children(Piece { origin: :input(0), path: [7] }, ["a", "a"])
  expect children.map(child => child.target) == [:stage(1), :output, :stage(1), :output]
  expect children.map(child => copy child.piece.path) == [[7, 0], [7, 1], [7, 2], [7, 3]]
}

test "a stage fails the messages that contain its text, in all attempts or in the first few" {
  poison = FailRule { text: "ad" }
  expect poison.rejects(message(1, "bad", input: 0, number: 9))
  expect not poison.rejects(message(1, "good", input: 0))

  flaky = FailRule { text: "ad", first: 2 }
  expect [1, 2, 3].map(number => flaky.rejects(message(1, "bad", input: 0, number)))
    == [true, true, false]
}

test "a joined message goes by its highest attempt number" {
  families = Set.of([attempt(0), attempt(1, number: 3), attempt(2, number: 2)])
  joined = Message { ..message(1, "bad", input: 0), families }
  expect FailRule { text: "bad", first: 3 }.rejects(joined)
  expect not FailRule { text: "bad", first: 2 }.rejects(joined)
}
