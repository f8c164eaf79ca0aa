import ./network { Delay, Network }
import ./samples { chain }

fn Run.texts(self) -> List<Text> { @outputs.map(output => copy output.text).sorted() }

test "however bad the network, each input is acknowledged once, and none is replayed" (seed: Int) {
  scenario = Scenario {
    pipeline: chain([:transform(:words), :transform(:drop("x")), :transform(:upper)]),
    inputs: ["a b a", "", "x c"],
    network: Network { delay: Delay { shortest: 0, longest: 30 }, loss: 40, repeat: 40 },
  }

  result = run(scenario, seed)
  expect result.texts() == ["A", "A", "B", "C"]
  expect result.history.count(entry => entry.event is :acknowledged(_)) == 3
  expect result.history.count(entry => entry.event is :started(_)) == 3
  expect run(scenario, seed) == result
}
