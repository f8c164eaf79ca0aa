// How joined messages are made and shown.
import server/scenarios
import ./harness { Case, expect_printout }

with scenarios

// Input 5 has another key, which leaves a gap in each list of partners.
test "runs of three or more inputs are shortened after 'shared with'" {
  expect_printout(Case {
    scenario: """
      stage pack join 6 by : wait 20
      input a:1
      input a:2
      input a:3
      input a:4
      input b:5
      input a:6
      input a:7
      """,
    printout: """
      Input 1
        attempt 1, from tick 0 on tracker 1: acknowledged at tick 11
        └─ #1 pack "a:1" on worker 1: joined at tick 8
           └─ #8 output "a:1+a:2+a:3+a:4+a:6+a:7" (shared with inputs 2-4, 6, 7): written at tick 9

      Input 2
        attempt 1, from tick 1 on tracker 1: acknowledged at tick 11
        └─ #2 pack "a:2" on worker 1: joined at tick 8
           └─ #8 output "a:1+a:2+a:3+a:4+a:6+a:7" (shared with inputs 1, 3, 4, 6, 7): written at tick 9

      Input 3
        attempt 1, from tick 2 on tracker 1: acknowledged at tick 11
        └─ #3 pack "a:3" on worker 1: joined at tick 8
           └─ #8 output "a:1+a:2+a:3+a:4+a:6+a:7" (shared with inputs 1, 2, 4, 6, 7): written at tick 9

      Input 4
        attempt 1, from tick 3 on tracker 1: acknowledged at tick 11
        └─ #4 pack "a:4" on worker 1: joined at tick 8
           └─ #8 output "a:1+a:2+a:3+a:4+a:6+a:7" (shared with inputs 1-3, 6, 7): written at tick 9

      Input 5
        attempt 1, from tick 4 on tracker 1: acknowledged at tick 29
        └─ #5 pack "b:5" on worker 1: joined at tick 26
           └─ #9 output "b:5": written at tick 27

      Input 6
        attempt 1, from tick 5 on tracker 1: acknowledged at tick 11
        └─ #6 pack "a:6" on worker 1: joined at tick 8
           └─ #8 output "a:1+a:2+a:3+a:4+a:6+a:7" (shared with inputs 1-4, 7): written at tick 9

      Input 7
        attempt 1, from tick 6 on tracker 1: acknowledged at tick 11
        └─ #7 pack "a:7" on worker 1: joined at tick 8
           └─ #8 output "a:1+a:2+a:3+a:4+a:6+a:7" (shared with inputs 1-4, 6): written at tick 9

      Deaths and replays
        none

      Final outputs
        "a:1+a:2+a:3+a:4+a:6+a:7"
        "b:5"

      7 of 7 inputs acknowledged, 0 replays, 2 outputs
      74 packets sent, 0 dropped, 0 repeated
      """,
  })
}

// #7 rebuilds "a+b", so #8 doesn't. #9 waits 10 ticks for a partner.
test "a replay rebuilds a group once, and its lost message goes alone when the wait is over" {
  expect_printout(Case {
    scenario: """
      stage cut words
      stage pack join 2 wait 10
      input a b c
      kill worker 1 at 7
      """,
    printout: """
      Input 1
        attempt 1, from tick 0 on tracker 1: given up at tick 14
        └─ #1 cut "a b c" on worker 1: finished at tick 2
           ├─ #2 pack "a" on worker 1: joined at tick 5
           │  └─ #5 output "a+b": written at tick 6
           ├─ #3 pack "b" on worker 1: joined at tick 5
           │  └─ #5, as above
           └─ #4 pack "c" on worker 1: LOST
        attempt 2, from tick 14 on tracker 1: acknowledged at tick 33
        └─ #6 cut "a b c" on worker 1: finished at tick 16
           ├─ #7 pack "a" on worker 1: had its join rebuilt at tick 18
           │  └─ #10 output "a+b": skipped as a repeat at tick 19
           ├─ #8 pack "b" on worker 1: found its join already rebuilt at tick 19
           └─ #9 pack "c" on worker 1: joined at tick 30
              └─ #11 output "c": written at tick 31

      Deaths and replays
        tick 7: worker 1 died
        tick 9: worker 1 restarted
        tick 14: input 1 replayed, as #4 was lost with worker 1

      Final outputs
        "a+b"
        "c"

      1 of 1 input acknowledged, 1 replay, 2 outputs
      56 packets sent, 0 dropped, 0 repeated
      """,
  })
}
