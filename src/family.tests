import ./samples { attempt, id }

// The input becomes message 1, which splits into 2 and 3. Those are joined into 4.
fn diamond() -> List<Report> {
  [
    Report { attempt: attempt(0), finished: root, created: [id(1)] },
    Report { attempt: attempt(0), finished: id(1), created: [id(2), id(3)] },
    Report { attempt: attempt(0), finished: id(2), created: [id(4)] },
    Report { attempt: attempt(0), finished: id(3), created: [id(4)] },
    Report { attempt: attempt(0), finished: id(4), created: [] },
  ]
}

type Pick = Int where 0 <= it < 5

test "a family completes with its last missing report, in any order and with any repeats" (
  picks: List<Pick>,
) {
  var family = Family.new(attempt(0)), delivered = Set<Int>()
  for pick in picks + [4, 2, 0, 3, 1] {
    family.record(diamond()[pick])
    delivered.add(pick)
    expect family.is_complete() == (delivered.size == 5)
  }
}

test "a child that finished before its parent's report came isn't opened again" {
  var family = Family.new(attempt(0))
  for pick in [2, 0, 1] { family.record(diamond()[pick]) }
  expect family.open == Set.of([id(3), id(4)])
}
