// All that the user says about a run.
import ./network { Network, Ticks }
import ./pipeline { Pipeline }
import ./protocol { Node }

pub data Scenario {
  pipeline: Pipeline,
  inputs: List<Text>,
  spacing: Ticks = 1,  // The time between one input and the next.
  network: Network = Network {},
  kills: List<Kill> = [],
}

pub data Kill { node: Node, tick: Ticks } where node is :worker(_) | :tracker(_)
