import ./audit { check_rules }
import ./network { Delay, Network }
import ./pipeline { Pipeline, Stage }
import ./samples { chain }
import ./scenario { Kill }

fn Run.texts(self) -> List<Text> { @outputs.map(output => copy output.text).sorted() }

fn Run.replayed_inputs(self) -> List<Int> {
  @history
    .filter_map(entry => if entry.event is :replayed(attempt, _) {
      Int(attempt.input)
    } else {
      none
    })
    .sorted()
}

fn checked_run(scenario: Scenario, seed: Int = 1) -> Run {
  result = run(scenario, seed)
  check_rules(scenario, result)
  result
}

// Every packet takes one tick, so these runs are the same for every seed.
const steady = Network { delay: Delay { shortest: 1, longest: 1 } }

// Gives a scenario a random cluster and network, and up to 11 deaths while it's busy.
fn with_faults(take scenario: Scenario, edit rng: random.Rng) -> Scenario {
  pipeline = Pipeline {
    ..scenario.pipeline,
    workers: rng.between(1, 4),
    trackers: rng.between(1, 3),
  }

  longest = rng.between(0, 8)
  network = Network {
    delay: Delay { shortest: rng.between(0, longest), longest },
    loss: [0, 0, 10, 50][rng.below(4)],
    repeat: [0, 50][rng.below(2)],
  }

  kills = List.filled_by(rng.below(12), _ => Kill {
    node: pipeline.nodes()[rng.between(2, pipeline.nodes().size - 1)],
    tick: rng.below(10 * longest + 20),
  })

  Scenario { ..scenario, pipeline, network, kills, spacing: rng.below(4) }
}

test "however bad the network, each input is acknowledged once, and none is replayed" (seed: Int) {
  scenario = Scenario {
    pipeline: chain([:transform(:words), :transform(:drop("x")), :transform(:upper)]),
    inputs: ["a b a", "", "x c"],
    network: Network { delay: Delay { shortest: 0, longest: 30 }, loss: 40, repeat: 40 },
  }

  result = checked_run(scenario, seed)
  expect result.texts() == ["A", "A", "B", "C"] and result.replayed_inputs() == []
  expect run(scenario, seed) == result
}

// The inputs reach workers 1, 2 and 3 at tick 1, and are processed at tick 2.
fn three_inputs(node: Node, tick: Int) -> Run {
  checked_run(Scenario {
    pipeline: chain([:transform(:upper)]),
    inputs: ["a", "b", "c"],
    spacing: 0,
    network: steady,
    kills: [Kill { node, tick }],
  })
}

test "a worker's death replays just the input that it held" {
  result = three_inputs(:worker(1), each(0..=2))
  expect result.replayed_inputs() == [1] and result.texts() == ["A", "B", "C"]
}

test "a worker that dies with its report still on the way causes no replay" {
  expect three_inputs(:worker(1), 3).replayed_inputs() == []
}

test "a tracker's death replays its own inputs, whose outputs aren't written again" {
  result = three_inputs(:tracker(0), 4)
  expect result.replayed_inputs() == [0, 2] and result.texts() == ["A", "B", "C"]
  expect result.history.count(
    entry => entry.event is :stepped(step) and step.outcome == :already_written
  ) == 2
}

test "whatever dies, a branching pipeline keeps the rules and gives the same outputs" (seed: Int) {
  stages = [
    Stage { name: "words", operation: :transform(:words), next: [:stage(1), :stage(2)] },
    Stage { name: "letters", operation: :transform(:split("-")), next: [:stage(2), :output] },
    Stage { name: "loud", operation: :transform(:upper), next: [:output] },
  ]
  var rng = random.new(seed)
  plain = Scenario { pipeline: Pipeline { stages }, inputs: ["a-a b", "", "b", "c-d"] }
  expect checked_run(with_faults(plain, edit rng), seed).texts()
    == "A A A-A B B B B C C-D D a a b b c d".words().map(word => copy word)
}
