test "a scenario with every instruction" {
  text = """
    # Settings may come after the lines that need them.
    kill worker 4 at 12
    kill tracker 1 at 0
    workers 4
    trackers 1
    spacing 7
    delay 2..9
    loss 10%
    repeat 20
    retries 1000
    backoff 6
    timeout 1

    stage items split ", " -> arrows pack output
    stage arrows split "->"
    stage pack join 2 wait 30 by :
      input it's #1,  really
    input
    """
  stages = [
    Stage {
      name: "items",
      operation: :transform(:split(", ")),
      next: [:stage(1), :stage(2), :output],
    },
    Stage { name: "arrows", operation: :transform(:split("->")), next: [:stage(2)] },
    Stage {
      name: "pack",
      operation: :join(JoinRule { size: 2, key_end: ":", wait: 30 }),
      next: [:output],
    },
  ]
  policy = RetryPolicy { retries: 1000, backoff: 6, timeout: 1 }
  expect parse(text) == Scenario {
    pipeline: Pipeline { stages, workers: 4, trackers: 1, policy },
    inputs: ["it's #1,  really", ""],
    spacing: 7,
    network: Network { delay: Delay { shortest: 2, longest: 9 }, loss: 10, repeat: 20 },
    kills: [Kill { node: :worker(3), tick: 12 }, Kill { node: :tracker(0), tick: 0 }],
  }
}

fn operation(text: Str) -> Operation { parse("stage s {text}").pipeline.stages[0].operation }

test operation {
  "words"                    => :transform(:words)
  "upper"                    => :transform(:upper)
  "lower"                    => :transform(:lower)
  "prefix 'a '"              => :transform(:prefix("a "))
  "keep a"                   => :transform(:keep("a"))
  "drop a"                   => :transform(:drop("a"))
  "unique"                   => :unique(UniqueRule { key_end: none })
  "unique by ': ' -> output" => :unique(UniqueRule { key_end: ": " })
  "fail first"               => :fail(FailRule { text: "first", first: none })
  "fail a first 1 -> output" => :fail(FailRule { text: "a", first: 1 })
  "join 3"                   => :join(JoinRule { size: 3, key_end: none, wait: none })
}

test "a space at the end of a line may be quoted with a backslash" {
  expect operation(`split ,\ `) == :transform(:split(", "))
}

test "any text is read back, however it's quoted" (drawn: Text) {
  // A line feed would end the line, and so would a carriage return just before it.
  text = drawn.replace("\n", "").replace("\r", "") + each("x", " ", "\t")
  quoted = each(shlex.quote(text), text.char_list().map(c => "\\{c}").join(""))
  line_end = each("", "\n", "\r\n", " \t\n")
  expect operation("prefix {quoted}{line_end}") == :transform(:prefix(text))
}

test "a byte-order mark and Windows line ends are ignored, and a delay may be one number" {
  scenario = parse("\u{feff}stage s words\r\ndelay 3\r\ninput a\r\n")
  expect scenario.inputs == ["a"] and scenario.network.delay == Delay { shortest: 3, longest: 3 }
}

// The message for a faulty third line.
fn complaint(line: Str) -> Text {
  _ = parse("stage first words\nspacing 1\n{line}") catch invalid {
    expect invalid.line == 3
    return invalid.message
  }

  "none"
}

test complaint {
  "wokers 3"                 => "there's no instruction called 'wokers'"
  "workers 0"                => "expected a number from 1 to 10000"
  "trackers many"            => "expected a whole number of at most 18 digits, not 'many'"
  "spacing 2"                => "spacing is already set"
  "loss 100%"                => "expected 0% to 99%"
  "delay 5..1"               => "expected the shorter delay first"
  "delay -1"                 => "expected 0 to 1000000000 ticks"
  "timeout 0"                => "expected 1 to 1000000000 ticks"
  "timeout 1000000001"       => "expected 1 to 1000000000 ticks"
  "retries 1001"             => "expected 0 to 1000 retries"
  "retries -1"               => "expected 0 to 1000 retries"
  "backoff 1000000001"       => "expected 0 to 1000000000 ticks"
  "stage s"                  => "expected stage NAME OPERATION"
  "stage first upper"        => "the name 'first' is taken"
  "stage output upper"       => "the name 'output' is taken"
  "stage s split ''"         => "expected a separator that isn't empty"
  "stage s split 'a"         => "expected a closing quote"
  "stage s split"            => "expected words, upper, lower, split TEXT, prefix TEXT, keep TEXT, drop TEXT, unique, fail TEXT or join N"
  "stage s fail a first 0"   => "expected at least 1 attempt"
  "stage s fail a first"     => "expected the end of the line, or '->' and where to send to"
  "stage s unique by ''"     => "expected a separator that isn't empty"
  "stage s unique by"        => "expected the end of the line, or '->' and where to send to"
  "stage s unique by a by b" => "expected the end of the line, or '->' and where to send to"
  "stage s join 1"           => "expected a join of at least 2"
  "stage s upper ->"         => "expected the end of the line, or '->' and where to send to"
  "stage s join 2 by a by b" => "expected the end of the line, or '->' and where to send to"
  "stage s upper -> first"   => "no later stage is called 'first'"
  "stage s upper -> s"       => "no later stage is called 's'"
  "stage s upper -> nowhere" => "no later stage is called 'nowhere'"
  "kill worker 4 at 1"       => "there's no worker 4"
  "kill sink 1 at 1"         => "expected 'kill worker N at TICK' or 'kill tracker N at TICK'"
}

test "a retry setting may be given only once" {
  name = each("timeout", "retries", "backoff")
  expect parse("{name} 1\n{name} 1") fails Invalid { line: some(2), .. }
}

test "a pipeline needs a stage" { expect parse("input a") fails Invalid { line: none, .. } }

fn fault_in(text: Str) -> Invalid? {
  _ = parse(text) catch invalid { return invalid }
  none
}

// This tries every way to connect four stages, and follows a message from the first.
test "a pipeline is refused exactly if a stage would be skipped, and the earliest is named" {
  var text = "# Stage 0 is on line 2.\n", reached = Set.of([0])
  for index in 0..4 {
    listed = List.filled_by(4 - index, at => index + 1 + at).filter(_ => each(false, true))
    names = listed.map(later => if later == 4 { "output" } else { "s{later}" })
    text.add("stage s{index} upper {if listed.is_empty() { "" } else { "->" }} {names.join(" ")}\n")
    if reached.has(index) {
      reached.extend(if listed.is_empty() { [index + 1] } else { listed })
    }
  }

  if [1, 2, 3].first_where(index => not reached.has(index)) is some(skipped) {
    expect fault_in(text)
      == Invalid { line: skipped + 2, message: "no stage sends to 's{skipped}'" }
  } else {
    expect fault_in(text) is none
  }
}
