// Which worker each sender deals a message to.
import server/scenarios
import ./harness { Case, expect_printout }

with scenarios

// Worker 1 deals #7 to itself and #13 to worker 2, though it sends an output before each.
test "each worker deals from itself onward, and an output uses up no turn" {
  expect_printout(Case {
    workers: 3,
    scenario: """
      spacing 0
      stage a upper -> output b
      stage b lower
      input a
      input b
      input c
      input d
      input e
      """,
    printout: """
      Input 1
        attempt 1, from tick 0 on tracker 1: acknowledged at tick 7
        └─ #1 a "a" on worker 1: finished at tick 2
           ├─ #6 output "A": written at tick 3
           └─ #7 b "A" on worker 1: finished at tick 4
              └─ #16 output "a": written at tick 5

      Input 2
        attempt 1, from tick 0 on tracker 1: acknowledged at tick 7
        └─ #2 a "b" on worker 2: finished at tick 2
           ├─ #8 output "B": written at tick 3
           └─ #9 b "B" on worker 2: finished at tick 4
              └─ #17 output "b": written at tick 5

      Input 3
        attempt 1, from tick 0 on tracker 1: acknowledged at tick 7
        └─ #3 a "c" on worker 3: finished at tick 2
           ├─ #10 output "C": written at tick 3
           └─ #11 b "C" on worker 3: finished at tick 4
              └─ #18 output "c": written at tick 5

      Input 4
        attempt 1, from tick 0 on tracker 1: acknowledged at tick 8
        └─ #4 a "d" on worker 1: finished at tick 3
           ├─ #12 output "D": written at tick 4
           └─ #13 b "D" on worker 2: finished at tick 5
              └─ #19 output "d": written at tick 6

      Input 5
        attempt 1, from tick 0 on tracker 1: acknowledged at tick 8
        └─ #5 a "e" on worker 2: finished at tick 3
           ├─ #14 output "E": written at tick 4
           └─ #15 b "E" on worker 3: finished at tick 5
              └─ #20 output "e": written at tick 6

      Deaths and replays
        none

      Final outputs
        "A"
        "B"
        "C"
        "D"
        "E"
        "a"
        "b"
        "c"
        "d"
        "e"

      5 of 5 inputs acknowledged, 0 replays, 10 outputs
      100 packets sent, 0 dropped, 0 repeated
      """,
  })
}

// Worker 2 deals #8 and #10 to workers 2 and 3. After its restart, #19 goes to worker 2 again.
test "a message for a unique stage uses up no turn, and a restarted worker begins again" {
  expect_printout(Case {
    workers: 3,
    scenario: """
      spacing 20
      stage cut words -> once loud
      stage once unique -> output
      stage loud upper
      input a
      input b c
      input
      input
      input d e
      kill worker 2 at 50
      """,
    printout: """
      Input 1
        attempt 1, from tick 0 on tracker 1: acknowledged at tick 8
        └─ #1 cut "a" on worker 1: finished at tick 2
           ├─ #2 once "a" on worker 1: finished at tick 4
           │  └─ #4 output "a": written at tick 5
           └─ #3 loud "a" on worker 1: finished at tick 5
              └─ #5 output "A": written at tick 6

      Input 2
        attempt 1, from tick 20 on tracker 1: acknowledged at tick 28
        └─ #6 cut "b c" on worker 2: finished at tick 22
           ├─ #7 once "b" on worker 3: finished at tick 24
           │  └─ #11 output "b": written at tick 25
           ├─ #8 loud "b" on worker 2: finished at tick 24
           │  └─ #12 output "B": written at tick 25
           ├─ #9 once "c" on worker 2: finished at tick 25
           │  └─ #14 output "c": written at tick 26
           └─ #10 loud "c" on worker 3: finished at tick 25
              └─ #13 output "C": written at tick 26

      Input 3
        attempt 1, from tick 40 on tracker 1: acknowledged at tick 44
        └─ #15 cut "" on worker 3: finished at tick 42

      Input 4
        attempt 1, from tick 60 on tracker 1: acknowledged at tick 64
        └─ #16 cut "" on worker 1: finished at tick 62

      Input 5
        attempt 1, from tick 80 on tracker 1: acknowledged at tick 88
        └─ #17 cut "d e" on worker 2: finished at tick 82
           ├─ #18 once "d" on worker 3: finished at tick 84
           │  └─ #22 output "d": written at tick 85
           ├─ #19 loud "d" on worker 2: finished at tick 84
           │  └─ #23 output "D": written at tick 85
           ├─ #20 once "e" on worker 2: finished at tick 85
           │  └─ #25 output "e": written at tick 86
           └─ #21 loud "e" on worker 3: finished at tick 85
              └─ #24 output "E": written at tick 86

      Deaths and replays
        tick 50: worker 2 died
        tick 52: worker 2 restarted

      Final outputs
        "a"
        "A"
        "b"
        "B"
        "C"
        "c"
        "d"
        "D"
        "E"
        "e"

      5 of 5 inputs acknowledged, 0 replays, 10 outputs
      130 packets sent, 0 dropped, 0 repeated
      """,
  })
}
