// All that the user says about a run.
import ./network { Network, Ticks }
import ./pipeline { Pipeline }
import ./protocol { Node }

pub const default_spacing = 1

pub data Scenario {
  pipeline: Pipeline,
  inputs: List<Text>,
  spacing: Ticks = default_spacing,  // The time between one input and the next.
  network: Network = Network {},
  kills: List<Kill> = [],
}

pub data Kill { node: Node, tick: Ticks } where node is :worker(_) | :tracker(_)
