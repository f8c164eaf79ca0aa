test "a key is the text up to the first separator, or all of it, with its case and spaces" {
  expect UniqueRule {}.key(" Ann: tea") == " Ann: tea"
  rule = UniqueRule { key_end: "::" }
  expect ["Ann ::a::b", "a:b", "::a", "é:::", ""].map(text => rule.key(text))
    == ["Ann ", "a:b", "", "é", ""]
}
