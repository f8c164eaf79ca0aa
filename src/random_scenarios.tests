// Makes the random scenarios that simulation.tests runs.
import random
import ./deduplicator { UniqueRule }
import ./joiner { JoinRule }
import ./network { Delay, Network }
import ./pipeline { FailRule, Operation, Pipeline, Separator, Stage, Transform }
import ./protocol { Target }
import ./retry { RetryPolicy }
import ./samples { chain }
import ./scenario { Kill, Scenario }

// Every kind has a random network and random deaths.
pub type Kind =
  | plain          // Joins and transforms, in up to five stages that branch and meet again.
  | failing        // Those and `fail` stages, with a random retry policy.
  | deduplicating  // Either of those, with `unique` stages too.
  | displacing     // A chain in which many messages fail or time out after a `unique`.

pub fn random_scenario(kind: Kind, seed: Int) -> Scenario {
  var rng = random.new(seed)
  mix = match kind {
    :plain => Mix {}
    :failing | :displacing => Mix { has_failures: true }
    :deduplicating => Mix { has_failures: rng.chance(0.5), has_uniques: true }
  }

  stages = if kind == :displacing {
    displacing_stages(edit rng)
  } else {
    branching_stages(mix, edit rng)
  }

  calm = Scenario { pipeline: Pipeline { stages }, inputs: random_inputs(edit rng) }
  var scenario = with_faults(calm, edit rng)
  if mix.has_failures {
    scenario.pipeline.policy = random_policy(scenario.network, edit rng)
  }

  scenario
}

// Gives a scenario a random cluster and network, and up to 11 deaths while it's busy.
pub fn with_faults(take scenario: Scenario, edit rng: random.Rng) -> Scenario {
  pipeline = Pipeline {
    ..scenario.pipeline,
    workers: rng.between(1, 4),
    trackers: rng.between(1, 3),
  }

  longest = rng.between(0, 8)
  network = Network {
    delay: Delay { shortest: rng.between(0, longest), longest },
    loss: [0, 0, 10, 50][rng.below(4)],
    repeat: [0, 50][rng.below(2)],
  }

  kills = List.filled_by(rng.below(12), _ => Kill {
    node: pipeline.nodes()[rng.between(2, pipeline.nodes().size - 1)],
    tick: rng.below(10 * longest + 20),
  })

  Scenario { ..scenario, pipeline, network, kills, spacing: rng.below(4) }
}

// They're made of a few words, so that many have the same key or the same text.
fn random_inputs(edit rng: random.Rng) -> List<Text> {
  words = ["a:1", "a:2", "b:1", "B:1", "c"]
  List.filled_by(
    rng.between(1, 6),
    _ => List.filled_by(rng.below(3), _ => words[rng.below(words.size)]).join(" "),
  )
}

// A timeout is at most eight round trips, so that some attempts meet it and others don't.
fn random_policy(network: Network, edit rng: random.Rng) -> RetryPolicy {
  RetryPolicy {
    retries: rng.below(4),
    backoff: [0, 1, 10][rng.below(3)],
    timeout: if rng.chance(0.5) { rng.between(1, 8 * network.resend_interval()) } else { none },
  }
}

// What a pipeline may have besides joins and transforms.
data Mix { has_failures: Bool = false, has_uniques: Bool = false }

// Each stage sends to the next, and maybe to one more. Half of the pipelines with `unique` stages
// end in one that's the only way to the output, as rule 10 in NOTES.md has it.
fn branching_stages(mix: Mix, edit rng: random.Rng) -> List<Stage> {
  count = rng.between(1, 5)
  ends_in_unique = mix.has_uniques and rng.chance(0.5)
  var stages = List.filled_by(count, index => Stage {
    name: "stage{index}",
    operation: random_operation(mix, edit rng),
    next: List.filled_by(rng.between(1, 2), at => {
      later = if at == 0 { index + 1 } else { rng.between(index + 1, count) }
      if later == count and not ends_in_unique { Target.output } else { Target.stage(later) }
    }),
  })

  if ends_in_unique {
    stages.push(Stage { name: "last", operation: random_unique(edit rng), next: [:output] })
  }

  stages
}

// A join may come before either `unique`, so that joined messages have duplicates too.
fn displacing_stages(edit rng: random.Rng) -> List<Stage> {
  chain([
    :transform(:words),
    random_operation(Mix {}, edit rng),
    random_unique(edit rng),
    random_operation(Mix {}, edit rng),
    random_unique(edit rng),
    :fail(FailRule { text: ["1", "a", "+"][rng.below(3)] }),
  ]).stages
}

fn random_operation(mix: Mix, edit rng: random.Rng) -> Operation {
  if rng.chance(0.4) { return random_join(edit rng) }
  if mix.has_failures and rng.chance(0.5) { return random_fail(edit rng) }
  if mix.has_uniques and rng.chance(0.5) { return random_unique(edit rng) }
  random_transform(edit rng)
}

fn random_join(edit rng: random.Rng) -> Operation {
  :join(JoinRule {
    size: rng.between(2, 3),
    key_end: if rng.chance(0.5) { ":" } else { none },
    wait: if rng.chance(0.5) { rng.below(20) } else { none },
  })
}

fn random_fail(edit rng: random.Rng) -> Operation {
  :fail(FailRule {
    text: [":", "1", "a", "+"][rng.below(4)],
    first: if rng.chance(0.6) { rng.between(1, 3) } else { none },
  })
}

fn random_unique(edit rng: random.Rng) -> Operation {
  key_ends: List<Separator?> = [none, none, ":", "+", " "]
  :unique(UniqueRule { key_end: key_ends[rng.below(key_ends.size)] })
}

fn random_transform(edit rng: random.Rng) -> Operation {
  transforms: List<Transform> = [
    :words,
    :split("+"),
    :split(":"),
    :upper,
    :lower,
    :prefix("b:"),
    :keep("1"),
    :drop("2"),
  ]
  :transform(transforms[rng.below(transforms.size)])
}
