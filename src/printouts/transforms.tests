// The stages that only split, change or filter a text.
import server/scenarios
import ./harness { Case, expect_printout }

with scenarios

// #3 is the empty part, #4 ends at `drop`, and "no.1" is written twice.
test "a split keeps empty parts, and equal parts are each written" {
  expect_printout(Case {
    workers: 2,
    delay: 2,
    scenario: """
      stage cut split ,
      stage sieve drop x
      stage mark prefix no.
      input 1,,x2,1
      """,
    printout: """
      Input 1
        attempt 1, from tick 0 on tracker 1: acknowledged at tick 16
        └─ #1 cut "1,,x2,1" on worker 1: finished at tick 3
           ├─ #2 sieve "1" on worker 1: finished at tick 6
           │  └─ #6 mark "1" on worker 1: finished at tick 9
           │     └─ #9 output "no.1": written at tick 11
           ├─ #3 sieve "" on worker 2: finished at tick 6
           │  └─ #7 mark "" on worker 2: finished at tick 9
           │     └─ #10 output "no.": written at tick 11
           ├─ #4 sieve "x2" on worker 1: finished at tick 7
           └─ #5 sieve "1" on worker 2: finished at tick 7
              └─ #8 mark "1" on worker 1: finished at tick 10
                 └─ #11 output "no.1": written at tick 12

      Deaths and replays
        none

      Final outputs
        "no.1"
        "no."
        "no.1"

      1 of 1 input acknowledged, 0 replays, 3 outputs
      48 packets sent, 0 dropped, 0 repeated
      """,
  })
}
