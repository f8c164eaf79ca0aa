import ./samples { attempt, message }

const pairs = JoinRule { size: 2, key_end: ":" }

fn Joiner.offer_pair(edit self, message: Message) -> Answer { @offer(message, 0, pairs) }

test "messages are joined by key and by stage" {
  var joiner = Joiner.new()
  tea = message(1, "ann:tea", input: 0)
  jam = message(4, "ann:jam", input: 3)
  expect joiner.offer_pair(tea) is :opened(_)
  expect joiner.offer_pair(message(2, "bo:pie", input: 1)) is :opened(_)
  expect joiner.offer(message(3, "ann:egg", input: 2), 1, pairs) is :opened(_)
  expect joiner.offer_pair(jam)
    == :joined(Joined { parts: [tea, jam], group: 0, text: "ann:jam+ann:tea" })
}

test "a piece isn't joined with its own replay" {
  var joiner = Joiner.new()
  parts = [
    message(1, "a:1", input: 0),
    message(2, "a:1", input: 0, number: 2),
    message(3, "a:2", input: 1),
  ]
  expect joiner.offer_pair(parts[0]) is :opened(_)
  expect joiner.offer_pair(parts[1]) == :held
  expect joiner.offer_pair(parts[2]) == :joined(Joined { parts, group: 0, text: "a:1+a:2" })
}

test "after a restart, a replayed piece gets its old group, once, and not a new partner" {
  var joiner = Joiner.new()
  for input in [0, 1] { _ = joiner.offer_pair(message(input, "a:{input}", input)) }
  joiner.restart()
  expect joiner.offer_pair(message(2, "a:2", input: 2)) is :opened(_)

  replayed = message(3, "a:0", input: 0, number: 2)
  expect joiner.offer_pair(replayed)
    == :rebuilt(Joined { parts: [replayed], group: 0, text: "a:0+a:1" })
  expect joiner.offer_pair(Message { ..message(4, "a:1", input: 1), families: replayed.families })
    == :already_joined
}

test "a restart forgets who has had a group, and what was waiting" {
  var joiner = Joiner.new()
  for input in [0, 1, 2] { _ = joiner.offer_pair(message(input, "a:{input}", input)) }
  again = message(3, "a:0", input: 0)
  expect joiner.offer_pair(again) == :already_joined

  joiner.restart()
  expect joiner.offer_pair(again) == :rebuilt(Joined { parts: [again], group: 0, text: "a:0+a:1" })
  expect joiner.offer_pair(message(4, "a:4", input: 4)) is :opened(_)
}

test "a group is rebuilt if even one of a message's families hasn't had it" {
  var joiner = Joiner.new()
  for input in [0, 1] { _ = joiner.offer_pair(message(input, "a:{input}", input)) }

  families = Set.of([attempt(0), attempt(1, number: 2)])
  expect joiner.offer_pair(Message { ..message(2, "a:0", input: 0), families }) is :rebuilt(_)
}

test "the end of a wait closes its own batch, and not a later one" {
  var joiner = Joiner.new()
  :opened(first) = joiner.offer_pair(message(1, "a:1", input: 1)) else panic("it's the first")
  _ = joiner.offer_pair(message(2, "a:2", input: 2))
  :opened(second) = joiner.offer_pair(message(3, "a:3", input: 3)) else panic("it's the first")
  expect joiner.on_wait_over(first) is none
  expect joiner.on_wait_over(second)?.text == "a:3"
  expect joiner.on_wait_over(second) is none
}
