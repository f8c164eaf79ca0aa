// These tests run the real main on a simulated machine. They're about the command itself: its
// options, its exit codes and how it prints a text. Whole printouts, by subject, are in printouts/.
import json
import server/scenarios { CommandResult, run_command, write_file }

const orders: [u8] = embed "../examples/orders.txt"
const storm: [u8] = embed "../examples/storm.txt"

pub fn with_tool(scene: fn()) {
  scenarios.run(main, autostart: false, () => {
    write_file("orders.txt", orders)
    write_file("storm.txt", storm)
    scene()
  })
}

test "all that's printed when a tracker dies" with scenarios {
  expected = """
    Input 1
      attempt 1, from tick 0 on tracker 1: given up at tick 7
      └─ #1 loud "hi" on worker 1: finished at tick 2
         └─ #2 output "HI": written at tick 3
      attempt 2, from tick 7 on tracker 1: acknowledged at tick 12
      └─ #3 loud "hi" on worker 2: finished at tick 9
         └─ #4 output "HI": skipped as a repeat at tick 10

    Deaths and replays
      tick 4: tracker 1 died
      tick 6: tracker 1 restarted
      tick 7: input 1 replayed, as tracker 1 died

    Final outputs
      "HI"

    1 of 1 input acknowledged, 1 replay, 1 output
    34 packets sent, 0 dropped, 0 repeated

    """
  with_tool(() => {
    expect run_command("", input: "delay 1\nstage loud upper\ninput hi\nkill tracker 1 at 4")
      == CommandResult { stdout: expected }
  })
}

test "the README's example" with scenarios {
  with_tool(() => {
    result = run_command("orders.txt")
    expect result.exit_code == 0
    expect result.stdout.contains("""
      Deaths and replays
        tick 17: worker 3 died
        tick 23: worker 3 restarted
        tick 40: input 1 replayed, as #13 was lost with worker 3
        tick 40: input 2 replayed, as #13 was lost with worker 3

      Final outputs
        "CY:FIG+CY:NUT"
        "BO:EGG+BO:PIE"
        "ANN:JAM+ANN:TEA"

      4 of 4 inputs acknowledged, 2 replays, 3 outputs
      """)
  })
}

test "a replay's reason tells a dropped report from a message that was never delivered"
    with scenarios {
  with_tool(() => {
    finished = run_command("storm.txt --seed 13").stdout
    expect finished.contains(`#2 cut "jumps over" on worker 2: finished`)
    expect finished.contains("input 2 replayed, as the report on #2 was lost with worker 2")

    undelivered = run_command("storm.txt --seed 1415").stdout
    expect undelivered.lines().any(line => line.contains("#16 ") and line.ends_with(": LOST"))
    expect undelivered.contains("input 2 replayed, as #16 was lost with its sender, worker 2")
  })
}

test "a message isn't said to be lost with a holder that only died later" with scenarios {
  with_tool(() => {
    late_kills = [1, 2, 3, 4].map(number => "kill worker {number} at 900\n").join("")
    printed = run_command("--seed 1415", input: concat([storm, late_kills])).stdout
    expect printed.contains("input 2 replayed, as #16 was lost with its sender, worker 2")
  })
}

test "a seed repeats its run, and another seed gives another" with scenarios {
  with_tool(() => {
    first = run_command("storm.txt --seed 5")
    expect first.exit_code == 0 and first.stdout.contains("3 of 3 inputs acknowledged")
    expect run_command("storm.txt --seed 5") == first
    expect run_command("storm.txt --seed 6") != first
  })
}

test "an input that's left waiting at a join gives exit code 1" with scenarios {
  with_tool(() => {
    result = run_command("", input: "stage pack join 2\ninput alone")
    expect result.exit_code == 1 and result.stdout.contains("0 of 1 input acknowledged")
  })
}

test "an input that's set aside gives exit code 4, unless another is left waiting" with scenarios {
  with_tool(() => {
    scenario = "stage check fail bad\nstage pack join 2\ninput bad\n"
    result = run_command("", input: scenario)
    expect result.exit_code == 4 and result.stdout.contains("0 outputs, 1 set aside\n")
    expect run_command("", input: scenario + "input alone").exit_code == 1
  })
}

test "a scenario can't send control characters to the terminal" with scenarios {
  with_tool(() => {
    result = run_command("", input: "stage a\u{1b}[2J upper\ninput b\u{1b}[2J")
    expect result.exit_code == 0 and not result.stdout.contains("\u{1b}")
  })
}

test "outputs that differ only in a direction mark are printed differently" with scenarios {
  with_tool(() => {
    result = run_command("", input: "delay 1\nstage s upper\ninput a\u{200e}\ninput a\u{200f}")
    expect result.stdout.contains("Final outputs\n  \"A\\u200e\"\n  \"A\\u200f\"\n")
  })
}

// Sends a text through unchanged, and reads it back from the tree and from the final outputs.
fn expect_printed_exactly(text: Str) {
  with_tool(() => {
    lines = run_command("", input: "stage s keep ''\ninput {text}").stdout.lines()
    expect lines.all(line => line.chars.all(c => not c.is_unsafe_to_print()))

    // The text is in quotes on three lines: two of the tree, and the output.
    quoted = lines.filter_map(line => line[try line.find('"')..=try line.find_last('"')])
    expect quoted.map(literal => json.decode<Text>(literal)) == [text, text, text]
  })
}

// A line feed would end the input, and the brackets keep its spaces from being trimmed.
fn as_input(text: Str) -> Text { "[{text.replace("\n", "")}]" }

test "any text can be read back from what's printed" (text: Text) with scenarios {
  expect_printed_exactly(as_input(text))
}

test "so can every character of the first and last planes of Unicode" with scenarios {
  var text = ""
  plane = each(0, 16)
  for code in plane * 0x10000..(plane + 1) * 0x10000 {
    if Char.of(u32(code)) is some(c) { text.push_char(c) }
  }

  expect_printed_exactly(as_input(text))
}

fn refusal(message: Str) -> CommandResult {
  CommandResult { exit_code: 2, stderr: "descendants: {message}\n" }
}

test "a scenario that can't be read gives exit code 2" with scenarios {
  with_tool(() => {
    write_file("binary", [u8(0xff)])
    expect run_command("binary") == refusal("the scenario isn't UTF-8")
    expect run_command("absent") == refusal("\"absent\": no such file or folder")
    expect run_command("", input: "") == refusal("there has to be at least one stage")
    expect run_command("", input: "\nloss 100%") == refusal("line 2: expected 0% to 99%")
    expect run_command("", input: "stage call fail x\nretries 1\ntimeout 0\ninput x\n")
      == refusal("line 3: expected 1 to 1000000000 ticks")
    expect run_command("", input: "stage cut words\nstage once unique by \"\"\ninput tea\n")
      == refusal("line 2: expected a separator that isn't empty")
  })
}

test "a stage that nothing sends to is refused, unless there's another mistake" with scenarios {
  with_tool(() => {
    skipped = "stage a upper -> output\nstage check fail X\nstage last lower\ninput x\n"
    expect run_command("", input: skipped) == refusal("line 2: no stage sends to 'check'")
    expect run_command("", input: skipped + "kill worker 4 at 1")
      == refusal("line 5: there's no worker 4")

    misspelled = "stage a upper -> output\nstage b lower -> chek\nstage check fail X\ninput x\n"
    expect run_command("", input: misspelled) == refusal("line 2: no later stage is called 'chek'")
  })
}

test "a bad option gives exit code 2" with scenarios {
  with_tool(() => {
    result = run_command("orders.txt --seed many")
    expect result.exit_code == 2 and result.stdout == ""
  })
}

test "a poison input is set aside, and what it wrote is listed" with scenarios {
  input = """
    workers 1
    trackers 1
    delay 1..1
    spacing 40
    stage cut words
    stage check fail bad
    input ok bad
    input fine
    """
  stdout = """
    Input 1
      attempt 1, from tick 0 on tracker 1: failed at tick 7
      └─ #1 cut "ok bad" on worker 1: finished at tick 2
         ├─ #2 check "ok" on worker 1: finished at tick 4
         │  └─ #4 output "ok": written at tick 5
         └─ #3 check "bad" on worker 1: FAILED at tick 5
      attempt 2, from tick 7 on tracker 1: failed at tick 14
      └─ #5 cut "ok bad" on worker 1: finished at tick 9
         ├─ #6 check "ok" on worker 1: finished at tick 11
         │  └─ #8 output "ok": skipped as a repeat at tick 12
         └─ #7 check "bad" on worker 1: FAILED at tick 12
      attempt 3, from tick 14 on tracker 1: failed at tick 21
      └─ #9 cut "ok bad" on worker 1: finished at tick 16
         ├─ #10 check "ok" on worker 1: finished at tick 18
         │  └─ #12 output "ok": skipped as a repeat at tick 19
         └─ #11 check "bad" on worker 1: FAILED at tick 19

    Input 2
      attempt 1, from tick 40 on tracker 1: acknowledged at tick 47
      └─ #13 cut "fine" on worker 1: finished at tick 42
         └─ #14 check "fine" on worker 1: finished at tick 44
            └─ #15 output "fine": written at tick 45

    Deaths and replays
      tick 7: input 1 replayed, as #3 failed at check
      tick 14: input 1 replayed, as #7 failed at check
      tick 21: input 1 set aside, as #11 failed at check

    Final outputs
      "ok"
      "fine"

    Dead letters
      input 1 "ok bad"
        wrote "ok"

    1 of 2 inputs acknowledged, 2 replays, 2 outputs, 1 set aside
    76 packets sent, 0 dropped, 0 repeated

    """
  with_tool(() => {
    expect run_command("", input) == CommandResult { exit_code: 4, stdout }
  })
}

test "a dead letter lists an output that its partner's replay wrote" with scenarios {
  input = """
    workers 1
    trackers 1
    delay 1..1
    spacing 30
    retries 0
    timeout 15
    stage pair join 2
    stage label upper
    input a
    input b
    kill worker 1 at 33
    """
  stdout = """
    Input 1
      attempt 1, from tick 0 on tracker 1: timed out at tick 15
      └─ #1 pair "a" on worker 1: joined at tick 32
         └─ #3 label "a+b" on worker 1 (shared with input 2): LOST

    Input 2
      attempt 1, from tick 30 on tracker 1: given up at tick 40
      └─ #2 pair "b" on worker 1: joined at tick 32
         └─ #3 label "a+b" on worker 1 (shared with input 1): LOST
      attempt 2, from tick 40 on tracker 1: acknowledged at tick 47
      └─ #4 pair "b" on worker 1: had its join rebuilt at tick 42
         └─ #5 label "a+b" on worker 1: finished at tick 44
            └─ #6 output "A+B": written at tick 45

    Deaths and replays
      tick 15: input 1 set aside, as it timed out
      tick 33: worker 1 died
      tick 35: worker 1 restarted
      tick 40: input 2 replayed, as #3 was lost with worker 1

    Final outputs
      "A+B"

    Dead letters
      input 1 "a"
        wrote "A+B"

    1 of 2 inputs acknowledged, 1 replay, 1 output, 1 set aside
    39 packets sent, 0 dropped, 0 repeated

    """
  with_tool(() => {
    expect run_command("", input) == CommandResult { exit_code: 4, stdout }
  })
}

test "one input is set aside, and another is left waiting" with scenarios {
  input = """
    workers 1
    trackers 1
    delay 1..1
    spacing 30
    retries 1
    backoff 4
    stage cut words
    stage check fail bad
    stage pair join 2
    input bad bad
    input ok
    """
  stdout = """
    Input 1
      attempt 1, from tick 0 on tracker 1: failed at tick 6
      └─ #1 cut "bad bad" on worker 1: finished at tick 2
         ├─ #2 check "bad" on worker 1: FAILED at tick 4
         └─ #3 check "bad" on worker 1: FAILED at tick 5
      attempt 2, from tick 10 on tracker 1: failed at tick 16
      └─ #4 cut "bad bad" on worker 1: finished at tick 12
         ├─ #5 check "bad" on worker 1: FAILED at tick 14
         └─ #6 check "bad" on worker 1: FAILED at tick 15

    Input 2
      attempt 1, from tick 30 on tracker 1: NOT ACKNOWLEDGED
      └─ #7 cut "ok" on worker 1: finished at tick 32
         └─ #8 check "ok" on worker 1: finished at tick 34
            └─ #9 pair "ok" on worker 1: STILL WAITING for partners

    Deaths and replays
      tick 10: input 1 replayed, as #2 failed at check
      tick 16: input 1 set aside, as #5 failed at check

    Final outputs
      none

    Dead letters
      input 1 "bad bad"

    0 of 2 inputs acknowledged, 1 replay, 0 outputs, 1 set aside
    44 packets sent, 0 dropped, 0 repeated

    """
  with_tool(() => {
    expect run_command("", input) == CommandResult { exit_code: 1, stdout }
  })
}

test "a duplicate contributes to no output in the dead letters" with scenarios {
  input = """
    workers 1
    trackers 1
    delay 1..1
    retries 0
    stage cut words -> once check
    stage once unique -> output
    stage check fail bad -> sieve
    stage sieve keep none
    input tea
    input tea bad
    """
  stdout = """
    Input 1
      attempt 1, from tick 0 on tracker 1: acknowledged at tick 12
      └─ #1 cut "tea" on worker 1: finished at tick 2
         ├─ #3 once "tea" on worker 1: finished at tick 4
         │  └─ #9 output "tea": written at tick 5
         └─ #4 check "tea" on worker 1: finished at tick 5
            └─ #10 sieve "tea" on worker 1: finished at tick 10

    Input 2
      attempt 1, from tick 1 on tracker 1: failed at tick 11
      └─ #2 cut "tea bad" on worker 1: finished at tick 3
         ├─ #5 once "tea" on worker 1: dropped as a duplicate at tick 6
         ├─ #6 check "tea" on worker 1: finished at tick 7
         │  └─ #11 sieve "tea" on worker 1: finished at tick 11
         ├─ #7 once "bad" on worker 1: finished at tick 8
         │  └─ #12 output "bad": written at tick 9
         └─ #8 check "bad" on worker 1: FAILED at tick 9

    Deaths and replays
      tick 11: input 2 set aside, as #8 failed at check

    Final outputs
      "tea"
      "bad"

    Dead letters
      input 2 "tea bad"
        wrote "bad"

    1 of 2 inputs acknowledged, 0 replays, 2 outputs, 1 set aside
    56 packets sent, 0 dropped, 0 repeated

    """
  with_tool(() => {
    expect run_command("", input) == CommandResult { exit_code: 4, stdout }
  })
}

test "a dead letter lists the good message that its input displaced" with scenarios {
  input = """
    workers 1
    trackers 1
    delay 1..1
    spacing 10
    retries 1
    stage once unique by :
    stage check fail bad
    input 7:bad
    input 7:good
    input 8:tea
    input 8:jam
    """
  stdout = """
    Input 1
      attempt 1, from tick 0 on tracker 1: failed at tick 6
      └─ #1 once "7:bad" on worker 1: finished at tick 2
         └─ #2 check "7:bad" on worker 1: FAILED at tick 4
      attempt 2, from tick 6 on tracker 1: failed at tick 12
      └─ #3 once "7:bad" on worker 1: finished at tick 8
         └─ #4 check "7:bad" on worker 1: FAILED at tick 10

    Input 2
      attempt 1, from tick 10 on tracker 1: acknowledged at tick 14
      └─ #5 once "7:good" on worker 1: dropped as a duplicate at tick 12

    Input 3
      attempt 1, from tick 20 on tracker 1: acknowledged at tick 27
      └─ #6 once "8:tea" on worker 1: finished at tick 22
         └─ #7 check "8:tea" on worker 1: finished at tick 24
            └─ #8 output "8:tea": written at tick 25

    Input 4
      attempt 1, from tick 30 on tracker 1: acknowledged at tick 34
      └─ #9 once "8:jam" on worker 1: dropped as a duplicate at tick 32

    Deaths and replays
      tick 6: input 1 replayed, as #2 failed at check
      tick 12: input 1 set aside, as #4 failed at check

    Final outputs
      "8:tea"

    Dead letters
      input 1 "7:bad"
        displaced #5 "7:good" at once

    3 of 4 inputs acknowledged, 1 replay, 1 output, 1 set aside
    56 packets sent, 0 dropped, 0 repeated

    """
  with_tool(() => {
    expect run_command("", input) == CommandResult { exit_code: 4, stdout }
  })
}

test "a displaced message is listed once, even one of the same input whose key got an output"
    with scenarios {
  input = """
    workers 1
    trackers 1
    delay 1..1
    spacing 20
    retries 1
    stage cut words
    stage once unique
    stage check fail bad
    input ok bad ok
    input bad
    """
  stdout = """
    Input 1
      attempt 1, from tick 0 on tracker 1: failed at tick 10
      └─ #1 cut "ok bad ok" on worker 1: finished at tick 2
         ├─ #2 once "ok" on worker 1: finished at tick 4
         │  └─ #5 check "ok" on worker 1: finished at tick 7
         │     └─ #7 output "ok": written at tick 8
         ├─ #3 once "bad" on worker 1: finished at tick 5
         │  └─ #6 check "bad" on worker 1: FAILED at tick 8
         └─ #4 once "ok" on worker 1: dropped as a duplicate at tick 6
      attempt 2, from tick 10 on tracker 1: failed at tick 20
      └─ #8 cut "ok bad ok" on worker 1: finished at tick 12
         ├─ #9 once "ok" on worker 1: finished at tick 14
         │  └─ #12 check "ok" on worker 1: finished at tick 17
         │     └─ #14 output "ok": skipped as a repeat at tick 18
         ├─ #10 once "bad" on worker 1: finished at tick 15
         │  └─ #13 check "bad" on worker 1: FAILED at tick 18
         └─ #11 once "ok" on worker 1: dropped as a duplicate at tick 16

    Input 2
      attempt 1, from tick 20 on tracker 1: acknowledged at tick 26
      └─ #15 cut "bad" on worker 1: finished at tick 22
         └─ #16 once "bad" on worker 1: dropped as a duplicate at tick 24

    Deaths and replays
      tick 10: input 1 replayed, as #6 failed at check
      tick 20: input 1 set aside, as #13 failed at check

    Final outputs
      "ok"

    Dead letters
      input 1 "ok bad ok"
        wrote "ok"
        displaced #4 "ok" at once
        displaced #16 "bad" at once

    1 of 2 inputs acknowledged, 1 replay, 1 output, 1 set aside
    76 packets sent, 0 dropped, 0 repeated

    """
  with_tool(() => {
    expect run_command("", input) == CommandResult { exit_code: 4, stdout }
  })
}

test "a duplicate of a joined message is in the dead letter of each of its inputs" with scenarios {
  input = """
    workers 1
    trackers 1
    delay 1..1
    spacing 2
    retries 0
    stage pair join 2
    stage once unique by :
    stage check fail bad
    input 7:bad
    input x
    input 7:good
    input y
    """
  stdout = """
    Input 1
      attempt 1, from tick 0 on tracker 1: failed at tick 11
      └─ #1 pair "7:bad" on worker 1: joined at tick 4
         └─ #4 once "7:bad+x" on worker 1 (shared with input 2): finished at tick 7
            └─ #6 check "7:bad+x" on worker 1: FAILED at tick 9

    Input 2
      attempt 1, from tick 2 on tracker 1: failed at tick 11
      └─ #2 pair "x" on worker 1: joined at tick 4
         └─ #4 once "7:bad+x" on worker 1 (shared with input 1): finished at tick 7
            └─ #6 check "7:bad+x" on worker 1: FAILED at tick 9

    Input 3
      attempt 1, from tick 4 on tracker 1: acknowledged at tick 12
      └─ #3 pair "7:good" on worker 1: joined at tick 8
         └─ #7 once "7:good+y" on worker 1 (shared with input 4): dropped as a duplicate at tick 10

    Input 4
      attempt 1, from tick 6 on tracker 1: acknowledged at tick 12
      └─ #5 pair "y" on worker 1: joined at tick 8
         └─ #7 once "7:good+y" on worker 1 (shared with input 3): dropped as a duplicate at tick 10

    Deaths and replays
      tick 11: input 1 set aside, as #6 failed at check
      tick 11: input 2 set aside, as #6 failed at check

    Final outputs
      none

    Dead letters
      input 1 "7:bad"
        displaced #7 "7:good+y" at once
      input 2 "x"
        displaced #7 "7:good+y" at once

    2 of 4 inputs acknowledged, 0 replays, 0 outputs, 2 set aside
    50 packets sent, 0 dropped, 0 repeated

    """
  with_tool(() => {
    expect run_command("", input) == CommandResult { exit_code: 4, stdout }
  })
}

test "each worker deals from itself onward, and an output uses up no turn" with scenarios {
  input = """
    workers 3
    trackers 1
    delay 1..1
    spacing 0
    stage a upper -> output b
    stage b lower
    input a
    input b
    input c
    input d
    input e
    """
  stdout = """
    Input 1
      attempt 1, from tick 0 on tracker 1: acknowledged at tick 7
      └─ #1 a "a" on worker 1: finished at tick 2
         ├─ #6 output "A": written at tick 3
         └─ #7 b "A" on worker 1: finished at tick 4
            └─ #16 output "a": written at tick 5

    Input 2
      attempt 1, from tick 0 on tracker 1: acknowledged at tick 7
      └─ #2 a "b" on worker 2: finished at tick 2
         ├─ #8 output "B": written at tick 3
         └─ #9 b "B" on worker 2: finished at tick 4
            └─ #17 output "b": written at tick 5

    Input 3
      attempt 1, from tick 0 on tracker 1: acknowledged at tick 7
      └─ #3 a "c" on worker 3: finished at tick 2
         ├─ #10 output "C": written at tick 3
         └─ #11 b "C" on worker 3: finished at tick 4
            └─ #18 output "c": written at tick 5

    Input 4
      attempt 1, from tick 0 on tracker 1: acknowledged at tick 8
      └─ #4 a "d" on worker 1: finished at tick 3
         ├─ #12 output "D": written at tick 4
         └─ #13 b "D" on worker 2: finished at tick 5
            └─ #19 output "d": written at tick 6

    Input 5
      attempt 1, from tick 0 on tracker 1: acknowledged at tick 8
      └─ #5 a "e" on worker 2: finished at tick 3
         ├─ #14 output "E": written at tick 4
         └─ #15 b "E" on worker 3: finished at tick 5
            └─ #20 output "e": written at tick 6

    Deaths and replays
      none

    Final outputs
      "A"
      "B"
      "C"
      "D"
      "E"
      "a"
      "b"
      "c"
      "d"
      "e"

    5 of 5 inputs acknowledged, 0 replays, 10 outputs
    100 packets sent, 0 dropped, 0 repeated

    """
  with_tool(() => { expect run_command("", input) == CommandResult { stdout } })
}

test "a message for a unique stage uses up no turn, and a restarted worker begins again"
    with scenarios {
  input = """
    workers 3
    trackers 1
    delay 1..1
    spacing 20
    stage cut words -> once loud
    stage once unique -> output
    stage loud upper
    input a
    input b c
    input
    input
    input d e
    kill worker 2 at 50
    """
  stdout = """
    Input 1
      attempt 1, from tick 0 on tracker 1: acknowledged at tick 8
      └─ #1 cut "a" on worker 1: finished at tick 2
         ├─ #2 once "a" on worker 1: finished at tick 4
         │  └─ #4 output "a": written at tick 5
         └─ #3 loud "a" on worker 1: finished at tick 5
            └─ #5 output "A": written at tick 6

    Input 2
      attempt 1, from tick 20 on tracker 1: acknowledged at tick 28
      └─ #6 cut "b c" on worker 2: finished at tick 22
         ├─ #7 once "b" on worker 3: finished at tick 24
         │  └─ #11 output "b": written at tick 25
         ├─ #8 loud "b" on worker 2: finished at tick 24
         │  └─ #12 output "B": written at tick 25
         ├─ #9 once "c" on worker 2: finished at tick 25
         │  └─ #14 output "c": written at tick 26
         └─ #10 loud "c" on worker 3: finished at tick 25
            └─ #13 output "C": written at tick 26

    Input 3
      attempt 1, from tick 40 on tracker 1: acknowledged at tick 44
      └─ #15 cut "" on worker 3: finished at tick 42

    Input 4
      attempt 1, from tick 60 on tracker 1: acknowledged at tick 64
      └─ #16 cut "" on worker 1: finished at tick 62

    Input 5
      attempt 1, from tick 80 on tracker 1: acknowledged at tick 88
      └─ #17 cut "d e" on worker 2: finished at tick 82
         ├─ #18 once "d" on worker 3: finished at tick 84
         │  └─ #22 output "d": written at tick 85
         ├─ #19 loud "d" on worker 2: finished at tick 84
         │  └─ #23 output "D": written at tick 85
         ├─ #20 once "e" on worker 2: finished at tick 85
         │  └─ #25 output "e": written at tick 86
         └─ #21 loud "e" on worker 3: finished at tick 85
            └─ #24 output "E": written at tick 86

    Deaths and replays
      tick 50: worker 2 died
      tick 52: worker 2 restarted

    Final outputs
      "a"
      "A"
      "b"
      "B"
      "C"
      "c"
      "d"
      "D"
      "E"
      "e"

    5 of 5 inputs acknowledged, 0 replays, 10 outputs
    130 packets sent, 0 dropped, 0 repeated

    """
  with_tool(() => { expect run_command("", input) == CommandResult { stdout } })
}

test "runs of three or more inputs are shortened after 'shared with'" with scenarios {
  input = """
    workers 1
    trackers 1
    delay 1..1
    stage pack join 6 by : wait 20
    input a:1
    input a:2
    input a:3
    input a:4
    input b:5
    input a:6
    input a:7
    """
  stdout = """
    Input 1
      attempt 1, from tick 0 on tracker 1: acknowledged at tick 11
      └─ #1 pack "a:1" on worker 1: joined at tick 8
         └─ #8 output "a:1+a:2+a:3+a:4+a:6+a:7" (shared with inputs 2-4, 6, 7): written at tick 9

    Input 2
      attempt 1, from tick 1 on tracker 1: acknowledged at tick 11
      └─ #2 pack "a:2" on worker 1: joined at tick 8
         └─ #8 output "a:1+a:2+a:3+a:4+a:6+a:7" (shared with inputs 1, 3, 4, 6, 7): written at tick 9

    Input 3
      attempt 1, from tick 2 on tracker 1: acknowledged at tick 11
      └─ #3 pack "a:3" on worker 1: joined at tick 8
         └─ #8 output "a:1+a:2+a:3+a:4+a:6+a:7" (shared with inputs 1, 2, 4, 6, 7): written at tick 9

    Input 4
      attempt 1, from tick 3 on tracker 1: acknowledged at tick 11
      └─ #4 pack "a:4" on worker 1: joined at tick 8
         └─ #8 output "a:1+a:2+a:3+a:4+a:6+a:7" (shared with inputs 1-3, 6, 7): written at tick 9

    Input 5
      attempt 1, from tick 4 on tracker 1: acknowledged at tick 29
      └─ #5 pack "b:5" on worker 1: joined at tick 26
         └─ #9 output "b:5": written at tick 27

    Input 6
      attempt 1, from tick 5 on tracker 1: acknowledged at tick 11
      └─ #6 pack "a:6" on worker 1: joined at tick 8
         └─ #8 output "a:1+a:2+a:3+a:4+a:6+a:7" (shared with inputs 1-4, 7): written at tick 9

    Input 7
      attempt 1, from tick 6 on tracker 1: acknowledged at tick 11
      └─ #7 pack "a:7" on worker 1: joined at tick 8
         └─ #8 output "a:1+a:2+a:3+a:4+a:6+a:7" (shared with inputs 1-4, 6): written at tick 9

    Deaths and replays
      none

    Final outputs
      "a:1+a:2+a:3+a:4+a:6+a:7"
      "b:5"

    7 of 7 inputs acknowledged, 0 replays, 2 outputs
    74 packets sent, 0 dropped, 0 repeated

    """
  with_tool(() => { expect run_command("", input) == CommandResult { stdout } })
}
