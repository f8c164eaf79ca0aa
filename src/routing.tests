import ./deduplicator { UniqueRule }
import ./joiner { JoinRule }
import ./pipeline { Operation }
import ./samples { chain, message }

test "a unique stage's key goes to the worker that a join with its name would choose" (text: Text) {
  workers = each(2, 7, 10_000)
  at_join = holder(:join(JoinRule { size: 2, key_end: ":" }), text, workers)
  expect holder(:unique(UniqueRule { key_end: ":" }), text, workers) == at_join
  expect holder(:unique(UniqueRule {}), text.cut(':').0, workers) == at_join
}

fn holder(operation: Operation, text: Str, workers: Int) -> Node {
  fixed_holder(message(1, text, input: 0).payload, Pipeline { ..chain([operation]), workers })
    else panic("it goes by key")
}
