import ./audit { Wire, check_rules, finished_ids }
import ./deduplicator { UniqueRule }
import ./joiner { JoinRule }
import ./ledger { check_outputs }
import ./network { Delay, Network }
import ./pipeline { FailRule, Operation, Pipeline, Stage }
import ./protocol { Piece, Target }
import ./random_scenarios { Kind, random_scenario, with_faults }
import ./retry { RetryPolicy }
import ./samples { chain }
import ./scenario { Kill }

fn Run.texts(self) -> List<Text> { @outputs.map(output => copy output.text).sorted() }

fn Run.replayed_inputs(self) -> List<Int> {
  @history
    .filter_map(entry => if entry.event is :replayed(attempt, _) {
      Int(attempt.input)
    } else {
      none
    })
    .sorted()
}

fn Run.acknowledged_count(self) -> Int { @history.count(entry => entry.event is :acknowledged(_)) }

// Does what `run` does, and also returns each packet that was delivered. With `has_late_packets`,
// it holds some of them back for much longer than the network would.
fn watched_run(
  scenario: Scenario,
  seed: Int,
  has_late_packets: Bool = false,
) -> (Run, List<Packet>) {
  var world = World.new(scenario, seed), delivered = List<Packet>()
  while world.advance() is some(happening) {
    if happening is :delivery(packet) {
      if has_late_packets and world.rng.chance(0.2) {
        world.schedule(world.rng.below(10 * scenario.network.resend_interval()), happening)
        continue
      }

      delivered.push(packet)
    }

    world.happen(happening)
  }

  (world.finish(), delivered)
}

// Runs a scenario, and checks the result with the audit and the ledger.
fn checked_run(scenario: Scenario, seed: Int = 1) -> Run {
  (result, delivered) = watched_run(scenario, seed)
  var wire = Wire { is_reliable: scenario.network.loss == 0 }
  for packet in delivered { wire.record(packet) }
  check_rules(scenario, result, wire)
  check_outputs(scenario, result)
  result
}

// Every packet takes one tick, so these runs are the same for every seed.
const steady = Network { delay: Delay { shortest: 1, longest: 1 } }

test "however bad the network, each input is acknowledged once, and none is replayed" (seed: Int) {
  scenario = Scenario {
    pipeline: chain([:transform(:words), :transform(:drop("x")), :transform(:upper)]),
    inputs: ["a b a", "", "x c"],
    network: Network { delay: Delay { shortest: 0, longest: 30 }, loss: 40, repeat: 40 },
  }

  result = checked_run(scenario, seed)
  expect result.texts() == ["A", "A", "B", "C"] and result.replayed_inputs() == []
  expect run(scenario, seed) == result
}

test "the counts of packets add up to those that were delivered" (seed: Int) {
  (result, delivered) = watched_run(random_scenario(:plain, seed), seed)
  expect delivered.size == result.traffic.sent - result.traffic.dropped + result.traffic.repeated
}

// The inputs reach workers 1, 2 and 3 at tick 1, and are processed at tick 2.
fn three_inputs(node: Node, tick: Int) -> Run {
  checked_run(Scenario {
    pipeline: chain([:transform(:upper)]),
    inputs: ["a", "b", "c"],
    spacing: 0,
    network: steady,
    kills: [Kill { node, tick }],
  })
}

test "a worker's death replays just the input that it held" {
  result = three_inputs(:worker(1), each(0..=2))
  expect result.replayed_inputs() == [1] and result.texts() == ["A", "B", "C"]
}

test "a worker that dies with its report still on the way causes no replay" {
  expect three_inputs(:worker(1), 3).replayed_inputs() == []
}

test "a tracker's death replays its own inputs, whose outputs aren't written again" {
  result = three_inputs(:tracker(0), 4)
  expect result.replayed_inputs() == [0, 2] and result.texts() == ["A", "B", "C"]
  expect result.history.count(
    entry => entry.event is :stepped(step) and step.outcome == :already_written
  ) == 2
}

test "whatever dies, a branching pipeline keeps the rules and gives the same outputs" (seed: Int) {
  stages = [
    Stage { name: "words", operation: :transform(:words), next: [:stage(1), :stage(2)] },
    Stage { name: "letters", operation: :transform(:split("-")), next: [:stage(2), :output] },
    Stage { name: "loud", operation: :transform(:upper), next: [:output] },
  ]
  var rng = random.new(seed)
  plain = Scenario { pipeline: Pipeline { stages }, inputs: ["a-a b", "", "b", "c-d"] }
  expect checked_run(with_faults(plain, edit rng), seed).texts()
    == "A A A-A B B B B C C-D D a a b b c d".words().map(word => copy word)
}

fn orders(inputs: [Text]) -> Scenario {
  by_customer = JoinRule { size: 2, key_end: ":" }
  pipeline = chain([:transform(:words), :join(by_customer), :transform(:upper)])
  Scenario { pipeline, inputs, network: steady }
}

test "losing a joined message replays both of its inputs" {
  scenario = orders(["ann:tea", "ann:jam"])
  calm = checked_run(scenario)
  joined = calm.history.first_where(
    entry => entry.event is :stepped(step) and step.outcome == :joined
  ) else panic("they're joined")
  :stepped(step) = joined.event else panic("it's a step")

  kill = Kill { node: step.created[0].id.holder.node, tick: joined.tick + 1 }
  result = checked_run(Scenario { ..scenario, kills: [kill] })
  expect result.replayed_inputs() == [0, 1] and result.texts() == ["ANN:JAM+ANN:TEA"]
}

// See "Rebuilt copies" in NOTES.md. The first input is replayed for its tracker's death,
// and its copy of the joined message is lost after the second input has been acknowledged.
test "losing a rebuilt copy of a joined message doesn't replay a partner that has had its own" {
  result = checked_run(Scenario {
    pipeline: Pipeline {
      stages: [
        Stage { name: "pack", operation: :join(JoinRule { size: 2 }), next: [:stage(1)] },
        Stage { name: "loud", operation: :transform(:upper), next: [:output] },
      ],
    },
    inputs: ["a", "b"],
    network: steady,
    kills: [Kill { node: :tracker(0), tick: 4 }, Kill { node: :worker(0), tick: 11 }],
  })

  expect result.situations().has("rebuilt") and result.situations().has("lost with its holder")
  expect result.replayed_inputs() == [0, 0] and result.texts() == ["A+B"]
}

test "an input isn't acknowledged while one of its messages waits for a partner" {
  result = checked_run(orders(["ann:tea bo:pie", "ann:jam"]))
  expect result.acknowledged_count() == 1 and result.texts() == ["ANN:JAM+ANN:TEA"]
}

test "whatever dies, joins by key keep the rules and give the same outputs" (seed: Int) {
  var rng = random.new(seed)
  plain = orders(["a:1 b:1 c:1", "a:2", "b:2 d:1 d:1", "c:2 e:1"])
  result = checked_run(with_faults(plain, edit rng), seed)
  expect result.texts() == ["A:1+A:2", "B:1+B:2", "C:1+C:2", "D:1+D:1"]
  expect result.acknowledged_count() == 3
}

// Which words are grouped depends on timing here, so this counts the words in all the outputs. A
// word has to come out once for each route from the first stage to the output.
test "whatever dies, and however the stages branch and join, no word is lost or doubled" (
  seed: Int,
) {
  var rng = random.new(seed)
  stage_count = rng.between(2, 5)
  var stages = List<Stage>(), routes = List.filled(stage_count + 1, 0)
  routes[0] = 1
  for index in 0..stage_count {
    next = List.filled_by(rng.between(1, 2), _ => rng.between(index + 1, stage_count))
    for later in next { routes[later] += routes[index] }
    rule = JoinRule { size: rng.between(2, 4), wait: rng.below(20) }
    stages.push(Stage {
      name: "stage{index}",
      operation: if rng.chance(0.5) { :join(rule) } else { :transform(:split("+")) },
      next: next.map(later => if later == stage_count {
        Target.output
      } else {
        Target.stage(later)
      }),
    })
  }

  plain = Scenario { pipeline: Pipeline { stages }, inputs: ["a+b", "c", "d+e+f", "g"] }
  result = checked_run(with_faults(plain, edit rng), seed)
  expect result.acknowledged_count() == 4
  words = result.texts().flat_map(text => text.split('+').map(word => copy word))
  expect words.sorted().join("")
    == "abcdefg".char_list().map(c => "{c}".repeat(routes[stage_count])).join("")
}

test "if no packet is dropped, one death replays an input at most once" (seed: Int) {
  var rng = random.new(seed)
  kill = Kill { node: :worker(rng.below(3)), tick: rng.below(30) }
  network = Network { delay: Delay { shortest: 0, longest: 9 } }
  scenario = Scenario { ..orders(["a:1 b:1", "a:2", "b:2", "c:1 c:2"]), network, kills: [kill] }
  replayed = checked_run(scenario, seed).replayed_inputs()
  expect Set.of(replayed).size == replayed.size
}

// Worker 1 makes 50 messages and dies while they're waiting at worker 3's join. Then worker 2,
// which has had no work, dies this many times.
fn packets_with_idle_deaths(count: Size) -> Int {
  rule = JoinRule { size: 51, wait: 1000 }
  idle_deaths = List.filled_by(count, at => Kill { node: :worker(1), tick: 200 + 20 * at })
  result = checked_run(Scenario {
    pipeline: chain([:transform(:words), :join(rule)]),
    inputs: ["a ".repeat(50)],
    network: steady,
    kills: [Kill { node: :worker(0), tick: 100 }] + idle_deaths,
  })

  expect result.replayed_inputs() == []
  result.traffic.sent
}

test "an idle worker's death only costs a notice to each other node, and a receipt" {
  expect packets_with_idle_deaths(10) == packets_with_idle_deaths(0) + 10 * 6 * 2
}

// The tick of the last acknowledgment, when 1,000 inputs come at once and none may be set aside.
fn ticks_for_burst(workers: Int) -> Int {
  pipeline = Pipeline {
    ..chain([:transform(:upper), :transform(:lower)]),
    workers,
    policy: RetryPolicy { timeout: 300 },
  }

  result = run(Scenario { pipeline, inputs: List.filled_by(1000, at => "{at + 1}"), spacing: 0 }, 1)
  expect result.acknowledged_count() == 1000
  last = result.history.last_where(entry => entry.event is :acknowledged(_)) else panic("one was")
  last.tick
}

test "1,000 workers get through a burst of inputs sooner than 10" {
  expect ticks_for_burst(1000) < ticks_for_burst(10)
}

fn unique_then(operation: Operation, inputs: [Text]) -> Scenario {
  Scenario { pipeline: chain([:unique(UniqueRule {}), operation]), inputs, network: steady }
}

// See "A key stays with its first message" in NOTES.md.
test "a retry of the first message with a key isn't dropped as its own duplicate" {
  result = checked_run(unique_then(:fail(FailRule { text: "a", first: 1 }), ["a", "a"]))
  expect result.texts() == ["a"] and result.acknowledged_count() == 2
}

test "whichever node dies, and whenever, a repeated text is written exactly once" {
  kill = Kill { node: each(Node.worker(each(0..3)), Node.tracker(each(0..2))), tick: each(0..12) }
  result =
    checked_run(Scenario { ..unique_then(:transform(:upper), ["a", "b", "a"]), kills: [kill] })
  expect result.texts() == ["A", "B"] and result.acknowledged_count() == 3
}

// The network's delays reorder the two words, differently in each attempt.
test "a retry passes on the same message as before, even if its duplicate now comes first" (
  seed: Int,
) {
  result = checked_run(
    Scenario {
      pipeline: chain([
        :transform(:words),
        :unique(UniqueRule { key_end: ":" }),
        :fail(FailRule { text: "k", first: 2 }),
      ]),
      inputs: ["k:1 k:2"],
    },
    seed,
  )

  passed = result.history.filter_map(entry => match entry.event {
    :stepped(step) if step.outcome == :failed => copy step.finished[0].payload.text
    else => none
  })

  expect passed.size == 2 and passed.all(text => result.texts() == [text])
}

// See "A key stays with its first message" in NOTES.md.
test "an input that's set aside keeps its key" {
  result = checked_run(Scenario {
    ..unique_then(:fail(FailRule { text: "a", first: 3 }), ["a", "a"]),
    spacing: 100,
  })

  expect result.situations().last() == "duplicate"
  expect result.texts() == [] and result.acknowledged_count() == 1
}

test "whatever dies, any pipeline keeps the rules" (seed: Int) {
  _ = checked_run(random_scenario(:plain, seed), seed)
}

test "whatever dies, fails or times out, any pipeline keeps the rules" (seed: Int) {
  _ = checked_run(random_scenario(:failing, seed), seed)
}

test "whatever dies, fails or times out, any pipeline that drops duplicates keeps the rules" (
  seed: Int,
) {
  _ = checked_run(random_scenario(:deduplicating, seed), seed)
}

test "whatever dies, fails or times out, a dead letter lists just what its input displaced" (
  seed: Int,
) {
  _ = checked_run(random_scenario(:displacing, seed), seed)
}

// Names the rarer things that can happen in a run.
fn Run.situations(self) -> List<Text> {
  finished = finished_ids(@history)
  @history.filter_map(entry => match entry.event {
    :stepped(step) if step.created.is_empty() and step.outcome == :transformed => "filtered out"
    :stepped(step) => "{step.outcome.name}"
    :replayed(_, :tracker_died) => "tracker died"
    :replayed(_, :lost(id)) if finished.has(id) => "report lost"
    :replayed(_, :lost(id)) if @history.any(other => other.event == :died(id.holder)) =>
      "lost with its holder"
    :replayed(_, :lost(_)) => "lost with its sender"
    :retried(_, :message(_)) => "retried for a message"
    :retried(_, :timeout) => "retried for a timeout"
    :set_aside(_, :message(_)) => "set aside for a message"
    :set_aside(_, :timeout) => "set aside for a timeout"
    else => none
  })
}

// An audit says nothing about what the runs never do.
test "the random runs reach every kind of step and of replay, and leave some inputs waiting" {
  var seen = Set<Text>()
  for seed in 0..100 {
    scenario = random_scenario(:plain, seed)
    result = checked_run(scenario, seed)
    seen.extend(result.situations())
    if result.acknowledged_count() < scenario.inputs.size { seen.add("left waiting") }
  }

  expect seen.keys().sorted() == [
    "already_joined",
    "already_written",
    "filtered out",
    "joined",
    "left waiting",
    "lost with its holder",
    "lost with its sender",
    "rebuilt",
    "report lost",
    "tracker died",
    "transformed",
    "written",
  ]
}

test "the failing runs reach every kind of retry, among joins and deaths" {
  var seen = Set<Text>()
  for seed in 0..100 {
    seen.extend(checked_run(random_scenario(:failing, seed), seed).situations())
  }

  expect seen.has_all(Set.of([
    "failed",
    "lost with its holder",
    "rebuilt",
    "retried for a message",
    "retried for a timeout",
    "set aside for a message",
    "set aside for a timeout",
    "tracker died",
  ]))
}

test "the deduplicating runs bring back first messages and duplicates, also after a restart" {
  var seen = Set<(Text, Bool)>()
  for seed in 0..100 {
    scenario = random_scenario(:deduplicating, seed)
    var holders = Map<Piece, Life>()
    for entry in checked_run(scenario, seed).history {
      :stepped(step) = entry.event else continue
      message = step.finished[0]
      :stage(index) = message.payload.target else continue
      if scenario.pipeline.stages[index].operation is not :unique(_) { continue }
      if holders.put(message.payload.piece, message.id.holder) is some(earlier) {
        seen.add((step.outcome.name, earlier != message.id.holder))
      }
    }
  }

  expect seen.keys().sorted()
    == [("duplicate", false), ("duplicate", true), ("transformed", false), ("transformed", true)]
}

// The simulated network always delivers a node's last packets before the news of its restart. The
// nodes mustn't need that for anything but rule 3, so this holds some packets back for much longer.
test "the rules hold even if a packet is overtaken by the news of its sender's death" (seed: Int) {
  set_time_limit(120s)
  scenario = random_scenario(each(Kind.plain, :failing, :deduplicating), seed)
  (result, _) = watched_run(scenario, seed, has_late_packets: true)

  // A late packet can cause a replay just as a dropped one does, so none counts as having got
  // through.
  check_rules(scenario, result, Wire { is_reliable: false })
  check_outputs(scenario, result)
}
