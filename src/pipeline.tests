test "what each transform makes of a text" {
  expect Transform.words.apply(" a  b ") == ["a", "b"]
  expect Transform.words.apply("") == []
  expect Transform.split(", ").apply("a, , b") == ["a", "", "b"]
  expect Transform.upper.apply("café") == ["CAFÉ"]
  expect Transform.lower.apply("CAFÉ") == ["café"]
  expect Transform.prefix("re").apply("play") == ["replay"]
  expect Transform.keep("la").apply("play") == ["play"] and Transform.keep("x").apply("play") == []
  expect Transform.drop("la").apply("play") == [] and Transform.drop("x").apply("play") == ["play"]
}

test "equal texts, and copies for different stages, are all different pieces" {
  stage = Stage { name: "words", operation: :transform(:words), next: [:stage(1), :output] }
  children = stage.children(Piece { origin: :input(0), path: [7] }, ["a", "a"])
  expect children.map(child => child.target) == [:stage(1), :output, :stage(1), :output]
  expect children.map(child => copy child.piece.path) == [[7, 0], [7, 1], [7, 2], [7, 3]]
}
