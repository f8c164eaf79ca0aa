// These tests run the real main on a simulated machine. They're about the command itself: its
// options, its exit codes and how it prints a text. Whole printouts, by subject, are in printouts/.
import json
import server/scenarios { CommandResult, run_command, write_file }

const readme: Str = embed "../README.md"
const hello: Str = embed "../examples/hello.txt"
const poison: Str = embed "../examples/poison.txt"
const orders: [u8] = embed "../examples/orders.txt"
pub const storm: [u8] = embed "../examples/storm.txt"

pub fn with_tool(scene: fn()) {
  scenarios.run(main, autostart: false, () => {
    write_file("orders.txt", orders)
    write_file("storm.txt", storm)
    scene()
  })
}

test "all that's printed for a scenario on standard input, with the default cluster"
    with scenarios {
  expected = """
    Input 1
      attempt 1, from tick 0 on tracker 1: given up at tick 7
      └─ #1 loud "hi" on worker 1: finished at tick 2
         └─ #2 output "HI": written at tick 3
      attempt 2, from tick 7 on tracker 1: acknowledged at tick 12
      └─ #3 loud "hi" on worker 2: finished at tick 9
         └─ #4 output "HI": skipped as a repeat at tick 10

    Deaths and replays
      tick 4: tracker 1 died
      tick 6: tracker 1 restarted
      tick 7: input 1 replayed, as tracker 1 died

    Final outputs
      "HI"

    1 of 1 input acknowledged, 1 replay, 1 output
    34 packets sent, 0 dropped, 0 repeated

    """
  with_tool(() => {
    expect run_command("", input: "delay 1\nstage loud upper\ninput hi\nkill tracker 1 at 4")
      == CommandResult { stdout: expected }
  })
}

// The joined message #7 is lost, so inputs 3 and 4 are replayed. Inputs 1 and 2 aren't.
test "all that's printed for a scenario in a file, with a seed" with scenarios {
  scenario = """
    workers 1
    trackers 2
    delay 1..1
    spacing 10
    stage pack join 2 by :
    stage loud upper
    input ann:tea
    input ann:jam
    input bo:egg
    input bo:pie
    kill worker 1 at 33
    """
  expected = """
    Input 1
      attempt 1, from tick 0 on tracker 1: acknowledged at tick 17
      └─ #1 pack "ann:tea" on worker 1: joined at tick 12
         └─ #3 loud "ann:jam+ann:tea" on worker 1 (shared with input 2): finished at tick 14
            └─ #4 output "ANN:JAM+ANN:TEA": written at tick 15

    Input 2
      attempt 1, from tick 10 on tracker 2: acknowledged at tick 17
      └─ #2 pack "ann:jam" on worker 1: joined at tick 12
         └─ #3 loud "ann:jam+ann:tea" on worker 1 (shared with input 1): finished at tick 14
            └─ #4 output "ANN:JAM+ANN:TEA": written at tick 15

    Input 3
      attempt 1, from tick 20 on tracker 1: given up at tick 40
      └─ #5 pack "bo:egg" on worker 1: joined at tick 32
         └─ #7 loud "bo:egg+bo:pie" on worker 1 (shared with input 4): LOST
      attempt 2, from tick 40 on tracker 1: acknowledged at tick 47
      └─ #8 pack "bo:egg" on worker 1: had its join rebuilt at tick 42
         └─ #10 loud "bo:egg+bo:pie" on worker 1: finished at tick 44
            └─ #12 output "BO:EGG+BO:PIE": written at tick 45

    Input 4
      attempt 1, from tick 30 on tracker 2: given up at tick 40
      └─ #6 pack "bo:pie" on worker 1: joined at tick 32
         └─ #7 loud "bo:egg+bo:pie" on worker 1 (shared with input 3): LOST
      attempt 2, from tick 40 on tracker 2: acknowledged at tick 48
      └─ #9 pack "bo:pie" on worker 1: had its join rebuilt at tick 43
         └─ #11 loud "bo:egg+bo:pie" on worker 1: finished at tick 45
            └─ #13 output "BO:EGG+BO:PIE": skipped as a repeat at tick 46

    Deaths and replays
      tick 33: worker 1 died
      tick 35: worker 1 restarted
      tick 40: input 3 replayed, as #7 was lost with worker 1
      tick 40: input 4 replayed, as #7 was lost with worker 1

    Final outputs
      "ANN:JAM+ANN:TEA"
      "BO:EGG+BO:PIE"

    4 of 4 inputs acknowledged, 2 replays, 2 outputs
    85 packets sent, 0 dropped, 0 repeated

    """
  with_tool(() => {
    write_file("pairs.txt", scenario)
    expect run_command("pairs.txt --seed 9") == CommandResult { stdout: expected }
  })
}

// README.md shows a scenario or a printout as a block that's indented by four spaces.
fn is_in_readme(text: Str) -> Bool {
  readme.contains(text.lines().map(line => if line == "" { "\n" } else { "    {line}\n" }).join(""))
}

test "the README's scenarios print what it shows" with scenarios {
  expect is_in_readme(hello) and is_in_readme(poison)
  with_tool(() => {
    whole = run_command("", input: hello)
    expect whole.exit_code == 0 and is_in_readme(whole.stdout)

    result = run_command("", input: poison)
    start = result.stdout.find_bytes("Dead letters") else panic("an input is set aside")
    expect result.exit_code == 4 and is_in_readme(result.stdout[start..])
  })
}

test "in examples/orders.txt, just the inputs of the lost joined message are replayed"
    with scenarios {
  with_tool(() => {
    result = run_command("orders.txt")
    expect result.exit_code == 0
    expect result.stdout.contains("""
      Deaths and replays
        tick 17: worker 3 died
        tick 23: worker 3 restarted
        tick 40: input 1 replayed, as #13 was lost with worker 3
        tick 40: input 2 replayed, as #13 was lost with worker 3

      Final outputs
        "CY:FIG+CY:NUT"
        "BO:EGG+BO:PIE"
        "ANN:JAM+ANN:TEA"

      4 of 4 inputs acknowledged, 2 replays, 3 outputs
      """)
  })
}

test "a seed repeats its run, and another seed gives another" with scenarios {
  with_tool(() => {
    first = run_command("storm.txt --seed 5")
    expect first.exit_code == 0 and first.stdout.contains("3 of 3 inputs acknowledged")
    expect run_command("storm.txt --seed 5") == first
    expect run_command("storm.txt --seed 6") != first
  })
}

test "an input that's left waiting at a join gives exit code 1" with scenarios {
  with_tool(() => {
    result = run_command("", input: "stage pack join 2\ninput alone")
    expect result.exit_code == 1 and result.stdout.contains("0 of 1 input acknowledged")
  })
}

test "an input that's set aside gives exit code 4, unless another is left waiting" with scenarios {
  with_tool(() => {
    scenario = "stage check fail bad\nstage pack join 2\ninput bad\n"
    result = run_command("", input: scenario)
    expect result.exit_code == 4 and result.stdout.contains("0 outputs, 1 set aside\n")
    expect run_command("", input: scenario + "input alone").exit_code == 1
  })
}

test "a scenario can't send control characters to the terminal" with scenarios {
  with_tool(() => {
    result = run_command("", input: "stage a\u{1b}[2J upper\ninput b\u{1b}[2J")
    expect result.exit_code == 0 and not result.stdout.contains("\u{1b}")
  })
}

test "outputs that differ only in a direction mark are printed differently" with scenarios {
  with_tool(() => {
    result = run_command("", input: "delay 1\nstage s upper\ninput a\u{200e}\ninput a\u{200f}")
    expect result.stdout.contains("Final outputs\n  \"A\\u200e\"\n  \"A\\u200f\"\n")
  })
}

// Sends a text through unchanged, and reads it back from the tree and from the final outputs.
fn expect_printed_exactly(text: Str) {
  with_tool(() => {
    lines = run_command("", input: "stage s keep ''\ninput {text}").stdout.lines()
    expect lines.all(line => line.chars.all(c => not c.is_unsafe_to_print()))

    // The text is in quotes on three lines: two of the tree, and the output.
    quoted = lines.filter_map(line => line[try line.find('"')..=try line.find_last('"')])
    expect quoted.map(literal => json.decode<Text>(literal)) == [text, text, text]
  })
}

// A line feed would end the input, and the brackets keep its spaces from being trimmed.
fn as_input(text: Str) -> Text { "[{text.replace("\n", "")}]" }

test "any text can be read back from what's printed" (text: Text) with scenarios {
  expect_printed_exactly(as_input(text))
}

test "so can every character of the first and last planes of Unicode" with scenarios {
  var text = ""
  plane = each(0, 16)
  for code in plane * 0x10000..(plane + 1) * 0x10000 {
    if Char.of(u32(code)) is some(c) { text.push_char(c) }
  }

  expect_printed_exactly(as_input(text))
}

fn refusal(message: Str) -> CommandResult {
  CommandResult { exit_code: 2, stderr: "descendants: {message}\n" }
}

test "a scenario that can't be read gives exit code 2" with scenarios {
  with_tool(() => {
    write_file("binary", [u8(0xff)])
    expect run_command("binary") == refusal("the scenario isn't UTF-8")
    expect run_command("absent") == refusal("\"absent\": no such file or folder")
    expect run_command("", input: "") == refusal("there has to be at least one stage")
    expect run_command("", input: "\nloss 100%") == refusal("line 2: expected 0% to 99%")
    expect run_command("", input: "stage call fail x\nretries 1\ntimeout 0\ninput x\n")
      == refusal("line 3: expected 1 to 1000000000 ticks")
    expect run_command("", input: "stage cut words\nstage once unique by \"\"\ninput tea\n")
      == refusal("line 2: expected a separator that isn't empty")
    expect run_command("", input: "workers 2\n# Then more.\nworkers 4\nstage loud upper\ninput a\n")
      == refusal("line 3: workers is already set")
  })
}

test "a stage that nothing sends to is refused, unless there's another mistake" with scenarios {
  with_tool(() => {
    skipped = "stage a upper -> output\nstage check fail X\nstage last lower\ninput x\n"
    expect run_command("", input: skipped) == refusal("line 2: no stage sends to 'check'")
    expect run_command("", input: skipped + "kill worker 4 at 1")
      == refusal("line 5: there's no worker 4")

    misspelled = "stage a upper -> output\nstage b lower -> chek\nstage check fail X\ninput x\n"
    expect run_command("", input: misspelled) == refusal("line 2: no later stage is called 'chek'")
  })
}

test "a bad option gives exit code 2" with scenarios {
  with_tool(() => {
    result = run_command("orders.txt --seed many")
    expect result.exit_code == 2 and result.stdout == ""
  })
}
