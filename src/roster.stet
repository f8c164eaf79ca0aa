// What one node knows about the lives of the others. The news of a restart may be late, but it's
// never false.
import ./protocol { Life, Node }

pub type Roster { restarted: Map<Node, Int> = Map() }

pub fn Roster.new() -> Roster {
  // With the claim on `learn`, this pins down `is_dead`, which many other claims call.
  claim every life: Life { result.is_dead(life) == (life.number < 1) }

  Roster {}
}

pub fn Roster.latest(self, node: Node) -> Life {
  Life { node, number: @restarted.get(node) else 1 }
}

pub fn Roster.is_dead(self, life: Life) -> Bool { life.number < @latest(life.node).number }

pub fn Roster.learn(edit self, started: Life) {
  // A restart ends that node's earlier lives and no others, and late news revives nobody.
  claim every life: Life {
    @is_dead(life)
      == ((old self).is_dead(life) or (life.node == started.node and life.number < started.number))
  }

  if not @is_dead(started) { @restarted[started.node] = started.number }
}

test "news of restarts may come out of order" {
  var roster = Roster.new()
  for number in [3, 2] { roster.learn(Life { node: :worker(0), number }) }
  expect roster.latest(:worker(0)).number == 3
  expect roster.is_dead(Life { node: :worker(0), number: 2 })
  expect not roster.is_dead(Life { node: :worker(1) })
}
