import ./parser
import ./simulation

fn drawing(description: Str) -> Text {
  scenario = parser.parse(description)
  run = simulation.run(scenario, 1)
  var lines = List<Text>()
  draw(Genealogy.of(run.history), scenario.pipeline, line => lines.push(line))
  lines.join("\n").trim()
}

test "a joined message is drawn once in each of its inputs' trees" {
  expect drawing("delay 1\nstage cut words\nstage pack join 3\ninput a b\ninput c d") == """
    Input 1
      attempt 1, from tick 0 on tracker 1: acknowledged at tick 9
      └─ #1 cut "a b" on worker 1: finished at tick 2
         ├─ #3 pack "a" on worker 3: joined at tick 6
         │  └─ #7 output "a+b+c" (shared with input 2): written at tick 7
         └─ #4 pack "b" on worker 3: joined at tick 6
            └─ #7, as above

    Input 2
      attempt 1, from tick 1 on tracker 2: NOT ACKNOWLEDGED
      └─ #2 cut "c d" on worker 2: finished at tick 3
         ├─ #5 pack "c" on worker 3: joined at tick 6
         │  └─ #7 output "a+b+c" (shared with input 1): written at tick 7
         └─ #6 pack "d" on worker 3: STILL WAITING for partners
    """
}

test "a message that was waiting on a dead worker is lost, and its replay finds the old group" {
  description = """
    delay 1
    workers 1
    stage cut words
    stage pack join 2
    input a b c
    kill worker 1 at 7
    """
  expect drawing(description) == """
    Input 1
      attempt 1, from tick 0 on tracker 1: given up at tick 14
      └─ #1 cut "a b c" on worker 1: finished at tick 2
         ├─ #2 pack "a" on worker 1: joined at tick 5
         │  └─ #5 output "a+b": written at tick 6
         ├─ #3 pack "b" on worker 1: joined at tick 5
         │  └─ #5, as above
         └─ #4 pack "c" on worker 1: LOST
      attempt 2, from tick 14 on tracker 1: NOT ACKNOWLEDGED
      └─ #6 cut "a b c" on worker 1: finished at tick 16
         ├─ #7 pack "a" on worker 1: had its join rebuilt at tick 18
         │  └─ #10 output "a+b": skipped as a repeat at tick 19
         ├─ #8 pack "b" on worker 1: found its join already rebuilt at tick 19
         └─ #9 pack "c" on worker 1: STILL WAITING for partners
    """
}

test "a joined message names each other input once, even one that's in it from two attempts" {
  description = """
    delay 1
    spacing 10
    trackers 3
    stage pack join 3
    input a
    input b
    input c
    kill tracker 1 at 5
    """
  expect drawing(description).contains(`output "a+b+c" (shared with inputs 1, 2)`)
}

// The notice of the restart is sent at tick 11, before the attempt starts, and arrives at tick 21.
test "a timeout beats the news of a tracker's death on the same tick" {
  description = """
    delay 10
    spacing 16
    trackers 1
    timeout 5
    retries 0
    stage loud upper
    input a
    input b
    kill tracker 1 at 0
    """
  expect drawing(description).contains("attempt 1, from tick 16 on tracker 1: timed out at tick 21")
}

test "an input that waits at a join times out, and both of its attempts are joined later" {
  description = """
    delay 1
    workers 1
    trackers 1
    spacing 12
    timeout 10
    stage pack join 2
    input a
    input b
    """
  expect drawing(description) == """
    Input 1
      attempt 1, from tick 0 on tracker 1: timed out at tick 10
      └─ #1 pack "a" on worker 1: joined at tick 14
         └─ #4 output "a+b" (shared with input 2): written at tick 15
      attempt 2, from tick 10 on tracker 1: acknowledged at tick 17
      └─ #2 pack "a" on worker 1: joined at tick 14
         └─ #4 output "a+b" (shared with input 2): written at tick 15

    Input 2
      attempt 1, from tick 12 on tracker 1: acknowledged at tick 17
      └─ #3 pack "b" on worker 1: joined at tick 14
         └─ #4 output "a+b" (shared with input 1): written at tick 15
    """
}

// Reads a list such as "1-3, 5" back, and expects that no three numbers in it could be a range.
fn read_back(list: Str) -> List<Int> {
  var numbers = List<Int>(), piece_of = List<Int>()
  for at, piece in list.split_text(", ").list() {
    ends = piece.split('-').map(digits => digits.to_int() else panic("it's a number"))
    expect ends is [_] or (ends is [first, last] and last - first >= 2)
    for number in ends[0]..=ends[ends.size - 1] {
      numbers.push(number)
      piece_of.push(at)
    }
  }

  for at in 2..numbers.size {
    if numbers[at] == numbers[at - 2] + 2 { expect piece_of[at] == piece_of[at - 2] }
  }

  numbers
}

// Each input goes into one of two groups, in every possible way.
test "whoever is in a group, each tree names just the others, as briefly as ranges allow" {
  keys = List.filled_by(8, _ => each("a", "b"))
  inputs = keys.map(key => "input {key}\n").join("")
  for at, tree in drawing("stage pack join 9 by : wait 50\n{inputs}").split_text("\n\n").list() {
    others = List
      .filled_by(keys.size, other => other + 1)
      .filter(other => other != at + 1 and keys[other - 1] == keys[at])
    if others.is_empty() {
      expect not tree.contains("shared")
    } else {
      start = if others.size == 1 { " (shared with input " } else { " (shared with inputs " }
      rest = tree.cut_text(start).1 else panic("the partners are named")
      expect read_back(rest.cut(')').0) == others
    }
  }
}
