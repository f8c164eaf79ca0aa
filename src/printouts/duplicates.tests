// What a `unique` stage lets through and what it drops. For the duplicates that a dead letter
// lists, see dead_letters.tests in this folder.
import server/scenarios
import ./harness { Case, expect_printout }

with scenarios

// #5 repeats a word of its own input, and #7 one of another. "Tea" isn't a duplicate of "tea".
test "a unique stage drops a text that it has seen, in the same input or in another" {
  expect_printout(Case {
    scenario: """
      stage cut words
      stage once unique
      input tea jam tea
      input Tea jam
      """,
    printout: """
      Input 1
        attempt 1, from tick 0 on tracker 1: acknowledged at tick 8
        └─ #1 cut "tea jam tea" on worker 1: finished at tick 2
           ├─ #3 once "tea" on worker 1: finished at tick 4
           │  └─ #8 output "tea": written at tick 5
           ├─ #4 once "jam" on worker 1: finished at tick 5
           │  └─ #9 output "jam": written at tick 6
           └─ #5 once "tea" on worker 1: dropped as a duplicate at tick 6

      Input 2
        attempt 1, from tick 1 on tracker 1: acknowledged at tick 10
        └─ #2 cut "Tea jam" on worker 1: finished at tick 3
           ├─ #6 once "Tea" on worker 1: finished at tick 7
           │  └─ #10 output "Tea": written at tick 8
           └─ #7 once "jam" on worker 1: dropped as a duplicate at tick 8

      Deaths and replays
        none

      Final outputs
        "tea"
        "jam"
        "Tea"

      2 of 2 inputs acknowledged, 0 replays, 3 outputs
      48 packets sent, 0 dropped, 0 repeated
      """,
  })
}

// "tea" gets through `raw` and is dropped at `again`. The second empty input is dropped at `raw`.
test "each unique stage has its own keys, and the empty text is one" {
  expect_printout(Case {
    scenario: """
      stage raw unique
      stage small lower
      stage again unique
      input Tea
      input tea
      input
      input
      """,
    printout: """
      Input 1
        attempt 1, from tick 0 on tracker 1: acknowledged at tick 12
        └─ #1 raw "Tea" on worker 1: finished at tick 2
           └─ #4 small "Tea" on worker 1: finished at tick 5
              └─ #8 again "tea" on worker 1: finished at tick 9
                 └─ #11 output "tea": written at tick 10

      Input 2
        attempt 1, from tick 1 on tracker 1: acknowledged at tick 12
        └─ #2 raw "tea" on worker 1: finished at tick 3
           └─ #6 small "tea" on worker 1: finished at tick 7
              └─ #9 again "tea" on worker 1: dropped as a duplicate at tick 10

      Input 3
        attempt 1, from tick 2 on tracker 1: acknowledged at tick 14
        └─ #3 raw "" on worker 1: finished at tick 4
           └─ #7 small "" on worker 1: finished at tick 8
              └─ #10 again "" on worker 1: finished at tick 11
                 └─ #12 output "": written at tick 12

      Input 4
        attempt 1, from tick 3 on tracker 1: acknowledged at tick 8
        └─ #5 raw "" on worker 1: dropped as a duplicate at tick 6

      Deaths and replays
        none

      Final outputs
        "tea"
        ""

      4 of 4 inputs acknowledged, 0 replays, 2 outputs
      64 packets sent, 0 dropped, 0 repeated
      """,
  })
}

// #3 comes after the restart, and is still dropped.
test "a unique stage remembers its keys when its worker dies" {
  expect_printout(Case {
    scenario: """
      spacing 20
      stage once unique
      input tea
      input tea
      kill worker 1 at 10
      """,
    printout: """
      Input 1
        attempt 1, from tick 0 on tracker 1: acknowledged at tick 5
        └─ #1 once "tea" on worker 1: finished at tick 2
           └─ #2 output "tea": written at tick 3

      Input 2
        attempt 1, from tick 20 on tracker 1: acknowledged at tick 24
        └─ #3 once "tea" on worker 1: dropped as a duplicate at tick 22

      Deaths and replays
        tick 10: worker 1 died
        tick 12: worker 1 restarted

      Final outputs
        "tea"

      2 of 2 inputs acknowledged, 0 replays, 1 output
      26 packets sent, 0 dropped, 0 repeated
      """,
  })
}

// The first "a" is joined with "b", and input 2 has no share in that.
test "a duplicate doesn't count toward a later join" {
  expect_printout(Case {
    scenario: """
      stage once unique
      stage pair join 2
      input a
      input a
      input b
      """,
    printout: """
      Input 1
        attempt 1, from tick 0 on tracker 1: acknowledged at tick 9
        └─ #1 once "a" on worker 1: finished at tick 2
           └─ #4 pair "a" on worker 1: joined at tick 6
              └─ #6 output "a+b" (shared with input 3): written at tick 7

      Input 2
        attempt 1, from tick 1 on tracker 1: acknowledged at tick 5
        └─ #2 once "a" on worker 1: dropped as a duplicate at tick 3

      Input 3
        attempt 1, from tick 2 on tracker 1: acknowledged at tick 9
        └─ #3 once "b" on worker 1: finished at tick 4
           └─ #5 pair "b" on worker 1: joined at tick 6
              └─ #6 output "a+b" (shared with input 1): written at tick 7

      Deaths and replays
        none

      Final outputs
        "a+b"

      3 of 3 inputs acknowledged, 0 replays, 1 output
      38 packets sent, 0 dropped, 0 repeated
      """,
  })
}

// #4 and #7 go to the workers that had "ann" and "dee". All of "dee" is its key, as it has no
// colon.
test "a unique stage can go by the start of each text, on the worker for that key" {
  expect_printout(Case {
    workers: 3,
    scenario: """
      spacing 2
      stage once unique by :
      stage loud upper
      input ann:tea
      input dee:jam
      input ann:oil:x
      input dee
      input fay:tea
      """,
    printout: """
      Input 1
        attempt 1, from tick 0 on tracker 1: acknowledged at tick 7
        └─ #1 once "ann:tea" on worker 1: finished at tick 2
           └─ #3 loud "ann:tea" on worker 1: finished at tick 4
              └─ #6 output "ANN:TEA": written at tick 5

      Input 2
        attempt 1, from tick 2 on tracker 1: acknowledged at tick 9
        └─ #2 once "dee:jam" on worker 2: finished at tick 4
           └─ #5 loud "dee:jam" on worker 2: finished at tick 6
              └─ #8 output "DEE:JAM": written at tick 7

      Input 3
        attempt 1, from tick 4 on tracker 1: acknowledged at tick 8
        └─ #4 once "ann:oil:x" on worker 1: dropped as a duplicate at tick 6

      Input 4
        attempt 1, from tick 6 on tracker 1: acknowledged at tick 10
        └─ #7 once "dee" on worker 2: dropped as a duplicate at tick 8

      Input 5
        attempt 1, from tick 8 on tracker 1: acknowledged at tick 15
        └─ #9 once "fay:tea" on worker 3: finished at tick 10
           └─ #10 loud "fay:tea" on worker 3: finished at tick 12
              └─ #11 output "FAY:TEA": written at tick 13

      Deaths and replays
        none

      Final outputs
        "ANN:TEA"
        "DEE:JAM"
        "FAY:TEA"

      5 of 5 inputs acknowledged, 0 replays, 3 outputs
      64 packets sent, 0 dropped, 0 repeated
      """,
  })
}

// Input 1 only gets to `once` in its third attempt. Its second wait is cut to the longest allowed.
test "the first with a key is the one that's processed first, and not the earliest input" {
  expect_printout(Case {
    scenario: """
      backoff 600000000
      stage call fail slow first 2
      stage once unique by :
      input k:slow
      input k:quick
      """,
    printout: """
      Input 1
        attempt 1, from tick 0 on tracker 1: failed at tick 4
        └─ #1 call "k:slow" on worker 1: FAILED at tick 2
        attempt 2, from tick 600000004 on tracker 1: failed at tick 600000008
        └─ #5 call "k:slow" on worker 1: FAILED at tick 600000006
        attempt 3, from tick 1600000008 on tracker 1: acknowledged at tick 1600000014
        └─ #6 call "k:slow" on worker 1: finished at tick 1600000010
           └─ #7 once "k:slow" on worker 1: dropped as a duplicate at tick 1600000012

      Input 2
        attempt 1, from tick 1 on tracker 1: acknowledged at tick 8
        └─ #2 call "k:quick" on worker 1: finished at tick 3
           └─ #3 once "k:quick" on worker 1: finished at tick 5
              └─ #4 output "k:quick": written at tick 6

      Deaths and replays
        tick 600000004: input 1 replayed, as #1 failed at call
        tick 1600000008: input 1 replayed, as #5 failed at call

      Final outputs
        "k:quick"

      2 of 2 inputs acknowledged, 2 replays, 1 output
      44 packets sent, 0 dropped, 0 repeated
      """,
  })
}
