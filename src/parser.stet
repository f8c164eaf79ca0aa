// Reads a scenario, which has one instruction on each line. README.md lists them.
import shlex
import ./deduplicator { UniqueRule }
import ./joiner { GroupSize, JoinRule }
import ./network { Delay, Network, Percent, Ticks }
import ./pipeline {
  AttemptCount, FailRule, NodeCount, Operation, Pipeline, Separator, Stage, Stages,
  default_trackers, default_workers,
}
import ./protocol { Target }
import ./retry { RetryCount, RetryPolicy, TimeLimit }
import ./scenario { Kill, Scenario, default_spacing }

// `line` is none if the fault is in the file as a whole.
pub data Invalid { line: Int?, message: Text }

// A fault in the line that's being read.
data Mistake { message: Text }

// These can refer to later lines, so they're resolved at the end.
data StageLine { line: Int, name: Text, operation: Operation, next: List<Text> }
data KillLine { line: Int, kill: Kill }

type Draft {
  settings_given: Set<Text> = Set(),
  workers: NodeCount = default_workers,
  trackers: NodeCount = default_trackers,
  spacing: Ticks = default_spacing,
  network: Network = Network {},
  policy: RetryPolicy = RetryPolicy {},
  stages: Map<Text, StageLine> = Map(),
  inputs: List<Text> = [],
  kills: List<KillLine> = [],
}

pub fn parse(text: Str) -> Scenario {
  claim if succeeds { skips_none(result.pipeline.stages) }

  var draft = Draft {}
  for index, line in text.trim_prefix("\u{feff}").lines() {
    draft.read_line(line.trim_start(), index + 1) catch mistake {
      fail Invalid { line: index + 1, message: mistake.message }
    }
  }

  draft.finish()
}

// Each stage has an earlier one that sends to it, so there's a way from the first to every other.
spec fn skips_none(stages: [Stage]) -> Bool {
  every later in 1..stages.size {
    any earlier in 0..later { stages[earlier].next.has(:stage(later)) }
  }
}

fn Draft.read_line(edit self, text: Str, line: Int) {
  keyword = text.words().first() else return
  if keyword.starts_with("#") { return }
  rest = text.trim_prefix(keyword)
  match keyword {
    "input" => @inputs.push(rest.trim())
    "stage" => @add_stage(split_words(rest), line)  // It isn't trimmed: a last space may be quoted.
    "kill" => @kills.push(KillLine { line, kill: read_kill(split_words(rest)) })
    else => @set(keyword, rest.trim())
  }
}

fn Draft.set(edit self, name: Str, value: Str) {
  match name {
    "workers" => @workers = read_node_count(value)
    "trackers" => @trackers = read_node_count(value)
    "spacing" => @spacing = read_ticks(value)
    "delay" => @network.delay = read_delay(value)
    "loss" => @network.loss = read_percent(value)
    "repeat" => @network.repeat = read_percent(value)
    "timeout" => @policy.timeout = read_time_limit(value)
    "retries" => @policy.retries = read_retries(value)
    "backoff" => @policy.backoff = read_ticks(value)
    else => fail Mistake { message: "there's no instruction called '{name}'" }
  }

  if not @settings_given.add(name) { fail Mistake { message: "{name} is already set" } }
}

fn Draft.add_stage(edit self, words: [Text], line: Int) {
  [name, _, ..] = words else fail expected("stage NAME OPERATION")
  if name == "output" or @stages.has(name) {
    fail Mistake { message: "the name '{name}' is taken" }
  }

  (operation, rest) = read_operation(words[1..])
  next = match rest {
    [] => rest
    ["->", _, ..] => rest[1..]
    else => fail expected("the end of the line, or '->' and where to send to")
  }

  @stages[name] = StageLine { line, name, operation, next }
}

fn Draft.finish(self) -> Scenario {
  stages = Stages.of(List.filled_by(@stages.size, index => @stage_at(index)))
    else fail Invalid { line: none, message: "there has to be at least one stage" }
  pipeline = Pipeline { stages, workers: @workers, trackers: @trackers, policy: @policy }
  nodes = Set.of(pipeline.nodes())
  if @kills.first_where(written => not nodes.has(written.kill.node)) is some(written) {
    fail Invalid { line: written.line, message: "there's no {written.kill.node}" }
  }

  if first_skipped(pipeline.stages) is some(index) {
    skipped = @stages.value_at(index)
    fail Invalid { line: skipped.line, message: "no stage sends to '{skipped.name}'" }
  }

  kills = @kills.map(written => written.kill)
  Scenario { pipeline, inputs: @inputs, spacing: @spacing, network: @network, kills }
}

fn Draft.stage_at(self, index: Size) -> Stage {
  written = @stages.value_at(index)
  var next = List<Target>()
  for name in written.next {
    next.push(match @stages.position(name) {
      some(later) if later > index => :stage(later)
      none if name == "output" => :output
      else => fail Invalid { line: written.line, message: "no later stage is called '{name}'" }
    })
  }

  if next.is_empty() {
    next.push(if index + 1 < @stages.size { :stage(index + 1) } else { :output })
  }

  Stage { name: written.name, operation: written.operation, next }
}

fn first_skipped(stages: [Stage]) -> Size? {
  claim (result is none) == skips_none(stages)

  var reached = Set.of([Target.stage(0)])
  for index, stage in stages {
    invariant skips_none(stages[..index])
    invariant every target: Target {
      reached.has(target)
        == (target == :stage(0) or any earlier in 0..index { stages[earlier].next.has(target) })
    }

    if not reached.has(:stage(index)) { return index }
    reached.extend(stage.next)
  }

  none
}

// Also returns the words that follow the operation.
fn read_operation(words: [Text]) -> (Operation, [Text]) {
  match words {
    ["words", ..] => (:transform(:words), words[1..])
    ["upper", ..] => (:transform(:upper), words[1..])
    ["lower", ..] => (:transform(:lower), words[1..])
    ["split", text, ..] => (:transform(:split(read_separator(text))), words[2..])
    ["prefix", text, ..] => (:transform(:prefix(text)), words[2..])
    ["keep", text, ..] => (:transform(:keep(text)), words[2..])
    ["drop", text, ..] => (:transform(:drop(text)), words[2..])
    ["unique", "by", text, ..] =>
      (:unique(UniqueRule { key_end: read_separator(text) }), words[3..])
    ["unique", ..] => (:unique(UniqueRule {}), words[1..])
    ["fail", text, "first", count, ..] =>
      (:fail(FailRule { text, first: read_attempt_count(count) }), words[4..])
    ["fail", text, ..] => (:fail(FailRule { text }), words[2..])
    ["join", size, ..] => read_join(size, words[2..])
    else => fail expected(
      "words, upper, lower, split TEXT, prefix TEXT, keep TEXT, drop TEXT, unique, fail TEXT or join N"
    )
  }
}

fn read_join(size_text: Str, options: [Text]) -> (Operation, [Text]) {
  size = GroupSize.of(read_number(size_text)) else fail expected("a join of at least 2")
  var rule = JoinRule { size }, rest = options
  loop {
    match rest {
      ["by", text, ..] if rule.key_end is none => rule.key_end = read_separator(text)
      ["wait", ticks, ..] if rule.wait is none => rule.wait = read_ticks(ticks)
      else => return (:join(rule), rest)
    }

    rest = rest[2..]
  }
}

fn read_kill(words: [Text]) -> Kill {
  match words {
    ["worker", number, "at", tick] => Kill {
      node: :worker(read_node_count(number) - 1),
      tick: read_ticks(tick),
    }
    ["tracker", number, "at", tick] => Kill {
      node: :tracker(read_node_count(number) - 1),
      tick: read_ticks(tick),
    }
    else => fail expected("'kill worker N at TICK' or 'kill tracker N at TICK'")
  }
}

fn read_delay(text: Str) -> Delay {
  (first, last) = text.cut_text("..")
  shortest = read_ticks(first)
  longest = read_ticks(last else first)
  if shortest > longest { fail expected("the shorter delay first") }
  Delay { shortest, longest }
}

fn read_separator(text: Str) -> Separator {
  Separator.of(text) else fail expected("a separator that isn't empty")
}

fn read_node_count(text: Str) -> NodeCount {
  NodeCount.of(read_number(text)) else fail expected("a number from 1 to 10000")
}

fn read_attempt_count(text: Str) -> AttemptCount {
  AttemptCount.of(read_number(text)) else fail expected("at least 1 attempt")
}

fn read_retries(text: Str) -> RetryCount {
  RetryCount.of(read_number(text)) else fail expected("0 to 1000 retries")
}

fn read_time_limit(text: Str) -> TimeLimit {
  TimeLimit.of(read_number(text)) else fail expected("1 to 1000000000 ticks")
}

fn read_ticks(text: Str) -> Ticks {
  Ticks.of(read_number(text)) else fail expected("0 to 1000000000 ticks")
}

fn read_percent(text: Str) -> Percent {
  Percent.of(read_number(text.trim_suffix("%"))) else fail expected("0% to 99%")
}

fn read_number(text: Str) -> Int {
  text.to_int() else fail expected("a whole number of at most 18 digits, not '{text}'")
}

fn split_words(text: Str) -> List<Text> { shlex.split(text) else fail expected("a closing quote") }

fn expected(what: Str) -> Mistake { Mistake { message: "expected {what}" } }
