// What the death of a worker or a tracker replays, and the reason that's given.
import server/scenarios { run_command }
import ../main { storm, with_tool }
import ./harness { Case, expect_printout }

with scenarios

// Inputs 1 and 3 are on tracker 1. Their outputs were written already, so the replays skip them.
test "a tracker's death replays its own inputs, and no others" {
  expect_printout(Case {
    workers: 2,
    trackers: 2,
    scenario: """
      spacing 0
      stage loud upper
      input a
      input b
      input c
      kill tracker 1 at 4
      """,
    printout: """
      Input 1
        attempt 1, from tick 0 on tracker 1: given up at tick 7
        └─ #1 loud "a" on worker 1: finished at tick 2
           └─ #4 output "A": written at tick 3
        attempt 2, from tick 7 on tracker 1: acknowledged at tick 12
        └─ #7 loud "a" on worker 2: finished at tick 9
           └─ #9 output "A": skipped as a repeat at tick 10

      Input 2
        attempt 1, from tick 0 on tracker 2: acknowledged at tick 5
        └─ #2 loud "b" on worker 2: finished at tick 2
           └─ #5 output "B": written at tick 3

      Input 3
        attempt 1, from tick 0 on tracker 1: given up at tick 7
        └─ #3 loud "c" on worker 1: finished at tick 3
           └─ #6 output "C": written at tick 4
        attempt 2, from tick 7 on tracker 1: acknowledged at tick 12
        └─ #8 loud "c" on worker 1: finished at tick 9
           └─ #10 output "C": skipped as a repeat at tick 10

      Deaths and replays
        tick 4: tracker 1 died
        tick 6: tracker 1 restarted
        tick 7: input 1 replayed, as tracker 1 died
        tick 7: input 3 replayed, as tracker 1 died

      Final outputs
        "A"
        "B"
        "C"

      3 of 3 inputs acknowledged, 2 replays, 3 outputs
      66 packets sent, 0 dropped, 0 repeated
      """,
  })
}

// The kills at ticks 3 and 5 leave no trace. #2 and #5 are dealt to the dead worker, and lost.
test "killing a worker that's down does nothing, and it still gets its turns" {
  expect_printout(Case {
    workers: 2,
    delay: 3,
    scenario: """
      spacing 2
      stage loud upper
      input a
      input b
      input c
      input d
      kill worker 2 at 1
      kill worker 2 at 3
      kill worker 2 at 5
      """,
    printout: """
      Input 1
        attempt 1, from tick 0 on tracker 1: acknowledged at tick 13
        └─ #1 loud "a" on worker 1: finished at tick 4
           └─ #4 output "A": written at tick 7

      Input 2
        attempt 1, from tick 2 on tracker 1: given up at tick 18
        └─ #2 loud "b" on worker 2: LOST
        attempt 2, from tick 18 on tracker 1: acknowledged at tick 31
        └─ #8 loud "b" on worker 2: finished at tick 22
           └─ #10 output "B": written at tick 25

      Input 3
        attempt 1, from tick 4 on tracker 1: acknowledged at tick 17
        └─ #3 loud "c" on worker 1: finished at tick 8
           └─ #6 output "C": written at tick 11

      Input 4
        attempt 1, from tick 6 on tracker 1: given up at tick 18
        └─ #5 loud "d" on worker 2: LOST
        attempt 2, from tick 18 on tracker 1: acknowledged at tick 31
        └─ #7 loud "d" on worker 1: finished at tick 22
           └─ #9 output "D": written at tick 25

      Deaths and replays
        tick 1: worker 2 died
        tick 5: worker 2 restarted
        tick 18: input 4 replayed, as #5 was lost with worker 2
        tick 18: input 2 replayed, as #2 was lost with worker 2

      Final outputs
        "A"
        "C"
        "D"
        "B"

      4 of 4 inputs acknowledged, 2 replays, 4 outputs
      66 packets sent, 0 dropped, 0 repeated
      """,
  })
}

// These two need a bad network, whose printouts are long, so they only check the reasons.
test "a replay's reason tells a dropped report from a message that was never delivered" {
  with_tool(() => {
    finished = run_command("storm.txt --seed 13").stdout
    expect finished.contains(`#2 cut "jumps over" on worker 2: finished`)
    expect finished.contains("input 2 replayed, as the report on #2 was lost with worker 2")

    undelivered = run_command("storm.txt --seed 1415").stdout
    expect undelivered.lines().any(line => line.contains("#16 ") and line.ends_with(": LOST"))
    expect undelivered.contains("input 2 replayed, as #16 was lost with its sender, worker 2")
  })
}

test "a message isn't said to be lost with a holder that only died later" {
  with_tool(() => {
    late_kills = [1, 2, 3, 4].map(number => "kill worker {number} at 900\n").join("")
    printed = run_command("--seed 1415", input: concat([storm, late_kills])).stdout
    expect printed.contains("input 2 replayed, as #16 was lost with its sender, worker 2")
  })
}
