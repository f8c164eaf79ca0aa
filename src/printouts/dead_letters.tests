// The inputs that are set aside, and what their dead letters list.
import server/scenarios
import ./harness { Case, expect_printout }

with scenarios

// Each attempt makes "ok" again, but it's written and listed once.
test "a poison input is set aside, and what it wrote is listed" {
  expect_printout(Case {
    scenario: """
      spacing 40
      stage cut words
      stage check fail bad
      input ok bad
      input fine
      """,
    exit_code: 4,
    printout: """
      Input 1
        attempt 1, from tick 0 on tracker 1: failed at tick 7
        └─ #1 cut "ok bad" on worker 1: finished at tick 2
           ├─ #2 check "ok" on worker 1: finished at tick 4
           │  └─ #4 output "ok": written at tick 5
           └─ #3 check "bad" on worker 1: FAILED at tick 5
        attempt 2, from tick 7 on tracker 1: failed at tick 14
        └─ #5 cut "ok bad" on worker 1: finished at tick 9
           ├─ #6 check "ok" on worker 1: finished at tick 11
           │  └─ #8 output "ok": skipped as a repeat at tick 12
           └─ #7 check "bad" on worker 1: FAILED at tick 12
        attempt 3, from tick 14 on tracker 1: failed at tick 21
        └─ #9 cut "ok bad" on worker 1: finished at tick 16
           ├─ #10 check "ok" on worker 1: finished at tick 18
           │  └─ #12 output "ok": skipped as a repeat at tick 19
           └─ #11 check "bad" on worker 1: FAILED at tick 19

      Input 2
        attempt 1, from tick 40 on tracker 1: acknowledged at tick 47
        └─ #13 cut "fine" on worker 1: finished at tick 42
           └─ #14 check "fine" on worker 1: finished at tick 44
              └─ #15 output "fine": written at tick 45

      Deaths and replays
        tick 7: input 1 replayed, as #3 failed at check
        tick 14: input 1 replayed, as #7 failed at check
        tick 21: input 1 set aside, as #11 failed at check

      Final outputs
        "ok"
        "fine"

      Dead letters
        input 1 "ok bad"
          wrote "ok"

      1 of 2 inputs acknowledged, 2 replays, 2 outputs, 1 set aside
      76 packets sent, 0 dropped, 0 repeated
      """,
  })
}

// Input 1 is set aside at tick 15, long before input 2's replay writes "A+B".
test "a dead letter lists an output that its partner's replay wrote" {
  expect_printout(Case {
    scenario: """
      spacing 30
      retries 0
      timeout 15
      stage pair join 2
      stage label upper
      input a
      input b
      kill worker 1 at 33
      """,
    exit_code: 4,
    printout: """
      Input 1
        attempt 1, from tick 0 on tracker 1: timed out at tick 15
        └─ #1 pair "a" on worker 1: joined at tick 32
           └─ #3 label "a+b" on worker 1 (shared with input 2): LOST

      Input 2
        attempt 1, from tick 30 on tracker 1: given up at tick 40
        └─ #2 pair "b" on worker 1: joined at tick 32
           └─ #3 label "a+b" on worker 1 (shared with input 1): LOST
        attempt 2, from tick 40 on tracker 1: acknowledged at tick 47
        └─ #4 pair "b" on worker 1: had its join rebuilt at tick 42
           └─ #5 label "a+b" on worker 1: finished at tick 44
              └─ #6 output "A+B": written at tick 45

      Deaths and replays
        tick 15: input 1 set aside, as it timed out
        tick 33: worker 1 died
        tick 35: worker 1 restarted
        tick 40: input 2 replayed, as #3 was lost with worker 1

      Final outputs
        "A+B"

      Dead letters
        input 1 "a"
          wrote "A+B"

      1 of 2 inputs acknowledged, 1 replay, 1 output, 1 set aside
      39 packets sent, 0 dropped, 0 repeated
      """,
  })
}

// Only input 1 has a dead letter. Input 2 makes the exit code 1, and not 4.
test "one input is set aside, and another is left waiting" {
  expect_printout(Case {
    scenario: """
      spacing 30
      retries 1
      backoff 4
      stage cut words
      stage check fail bad
      stage pair join 2
      input bad bad
      input ok
      """,
    exit_code: 1,
    printout: """
      Input 1
        attempt 1, from tick 0 on tracker 1: failed at tick 6
        └─ #1 cut "bad bad" on worker 1: finished at tick 2
           ├─ #2 check "bad" on worker 1: FAILED at tick 4
           └─ #3 check "bad" on worker 1: FAILED at tick 5
        attempt 2, from tick 10 on tracker 1: failed at tick 16
        └─ #4 cut "bad bad" on worker 1: finished at tick 12
           ├─ #5 check "bad" on worker 1: FAILED at tick 14
           └─ #6 check "bad" on worker 1: FAILED at tick 15

      Input 2
        attempt 1, from tick 30 on tracker 1: NOT ACKNOWLEDGED
        └─ #7 cut "ok" on worker 1: finished at tick 32
           └─ #8 check "ok" on worker 1: finished at tick 34
              └─ #9 pair "ok" on worker 1: STILL WAITING for partners

      Deaths and replays
        tick 10: input 1 replayed, as #2 failed at check
        tick 16: input 1 set aside, as #5 failed at check

      Final outputs
        none

      Dead letters
        input 1 "bad bad"

      0 of 2 inputs acknowledged, 1 replay, 0 outputs, 1 set aside
      44 packets sent, 0 dropped, 0 repeated
      """,
  })
}

// Input 2's "tea" was dropped, so its dead letter only lists "bad".
test "a duplicate contributes to no output in the dead letters" {
  expect_printout(Case {
    scenario: """
      retries 0
      stage cut words -> once check
      stage once unique -> output
      stage check fail bad -> sieve
      stage sieve keep none
      input tea
      input tea bad
      """,
    exit_code: 4,
    printout: """
      Input 1
        attempt 1, from tick 0 on tracker 1: acknowledged at tick 12
        └─ #1 cut "tea" on worker 1: finished at tick 2
           ├─ #3 once "tea" on worker 1: finished at tick 4
           │  └─ #9 output "tea": written at tick 5
           └─ #4 check "tea" on worker 1: finished at tick 5
              └─ #10 sieve "tea" on worker 1: finished at tick 10

      Input 2
        attempt 1, from tick 1 on tracker 1: failed at tick 11
        └─ #2 cut "tea bad" on worker 1: finished at tick 3
           ├─ #5 once "tea" on worker 1: dropped as a duplicate at tick 6
           ├─ #6 check "tea" on worker 1: finished at tick 7
           │  └─ #11 sieve "tea" on worker 1: finished at tick 11
           ├─ #7 once "bad" on worker 1: finished at tick 8
           │  └─ #12 output "bad": written at tick 9
           └─ #8 check "bad" on worker 1: FAILED at tick 9

      Deaths and replays
        tick 11: input 2 set aside, as #8 failed at check

      Final outputs
        "tea"
        "bad"

      Dead letters
        input 2 "tea bad"
          wrote "bad"

      1 of 2 inputs acknowledged, 0 replays, 2 outputs, 1 set aside
      56 packets sent, 0 dropped, 0 repeated
      """,
  })
}

// #5 is listed. #9 isn't, as the first message with its key came from an acknowledged input.
test "a dead letter lists the good message that its input displaced" {
  expect_printout(Case {
    scenario: """
      spacing 10
      retries 1
      stage once unique by :
      stage check fail bad
      input 7:bad
      input 7:good
      input 8:tea
      input 8:jam
      """,
    exit_code: 4,
    printout: """
      Input 1
        attempt 1, from tick 0 on tracker 1: failed at tick 6
        └─ #1 once "7:bad" on worker 1: finished at tick 2
           └─ #2 check "7:bad" on worker 1: FAILED at tick 4
        attempt 2, from tick 6 on tracker 1: failed at tick 12
        └─ #3 once "7:bad" on worker 1: finished at tick 8
           └─ #4 check "7:bad" on worker 1: FAILED at tick 10

      Input 2
        attempt 1, from tick 10 on tracker 1: acknowledged at tick 14
        └─ #5 once "7:good" on worker 1: dropped as a duplicate at tick 12

      Input 3
        attempt 1, from tick 20 on tracker 1: acknowledged at tick 27
        └─ #6 once "8:tea" on worker 1: finished at tick 22
           └─ #7 check "8:tea" on worker 1: finished at tick 24
              └─ #8 output "8:tea": written at tick 25

      Input 4
        attempt 1, from tick 30 on tracker 1: acknowledged at tick 34
        └─ #9 once "8:jam" on worker 1: dropped as a duplicate at tick 32

      Deaths and replays
        tick 6: input 1 replayed, as #2 failed at check
        tick 12: input 1 set aside, as #4 failed at check

      Final outputs
        "8:tea"

      Dead letters
        input 1 "7:bad"
          displaced #5 "7:good" at once

      3 of 4 inputs acknowledged, 1 replay, 1 output, 1 set aside
      56 packets sent, 0 dropped, 0 repeated
      """,
  })
}

// #11 is the retry's copy of #4, so only #4 is listed, along with input 2's #16.
test "a displaced message is listed once, even one of the same input whose key got an output" {
  expect_printout(Case {
    scenario: """
      spacing 20
      retries 1
      stage cut words
      stage once unique
      stage check fail bad
      input ok bad ok
      input bad
      """,
    exit_code: 4,
    printout: """
      Input 1
        attempt 1, from tick 0 on tracker 1: failed at tick 10
        └─ #1 cut "ok bad ok" on worker 1: finished at tick 2
           ├─ #2 once "ok" on worker 1: finished at tick 4
           │  └─ #5 check "ok" on worker 1: finished at tick 7
           │     └─ #7 output "ok": written at tick 8
           ├─ #3 once "bad" on worker 1: finished at tick 5
           │  └─ #6 check "bad" on worker 1: FAILED at tick 8
           └─ #4 once "ok" on worker 1: dropped as a duplicate at tick 6
        attempt 2, from tick 10 on tracker 1: failed at tick 20
        └─ #8 cut "ok bad ok" on worker 1: finished at tick 12
           ├─ #9 once "ok" on worker 1: finished at tick 14
           │  └─ #12 check "ok" on worker 1: finished at tick 17
           │     └─ #14 output "ok": skipped as a repeat at tick 18
           ├─ #10 once "bad" on worker 1: finished at tick 15
           │  └─ #13 check "bad" on worker 1: FAILED at tick 18
           └─ #11 once "ok" on worker 1: dropped as a duplicate at tick 16

      Input 2
        attempt 1, from tick 20 on tracker 1: acknowledged at tick 26
        └─ #15 cut "bad" on worker 1: finished at tick 22
           └─ #16 once "bad" on worker 1: dropped as a duplicate at tick 24

      Deaths and replays
        tick 10: input 1 replayed, as #6 failed at check
        tick 20: input 1 set aside, as #13 failed at check

      Final outputs
        "ok"

      Dead letters
        input 1 "ok bad ok"
          wrote "ok"
          displaced #4 "ok" at once
          displaced #16 "bad" at once

      1 of 2 inputs acknowledged, 1 replay, 1 output, 1 set aside
      76 packets sent, 0 dropped, 0 repeated
      """,
  })
}

// Inputs 1 and 2 both contributed to #4, so both list its duplicate, #7.
test "a duplicate of a joined message is in the dead letter of each of its inputs" {
  expect_printout(Case {
    scenario: """
      spacing 2
      retries 0
      stage pair join 2
      stage once unique by :
      stage check fail bad
      input 7:bad
      input x
      input 7:good
      input y
      """,
    exit_code: 4,
    printout: """
      Input 1
        attempt 1, from tick 0 on tracker 1: failed at tick 11
        └─ #1 pair "7:bad" on worker 1: joined at tick 4
           └─ #4 once "7:bad+x" on worker 1 (shared with input 2): finished at tick 7
              └─ #6 check "7:bad+x" on worker 1: FAILED at tick 9

      Input 2
        attempt 1, from tick 2 on tracker 1: failed at tick 11
        └─ #2 pair "x" on worker 1: joined at tick 4
           └─ #4 once "7:bad+x" on worker 1 (shared with input 1): finished at tick 7
              └─ #6 check "7:bad+x" on worker 1: FAILED at tick 9

      Input 3
        attempt 1, from tick 4 on tracker 1: acknowledged at tick 12
        └─ #3 pair "7:good" on worker 1: joined at tick 8
           └─ #7 once "7:good+y" on worker 1 (shared with input 4): dropped as a duplicate at tick 10

      Input 4
        attempt 1, from tick 6 on tracker 1: acknowledged at tick 12
        └─ #5 pair "y" on worker 1: joined at tick 8
           └─ #7 once "7:good+y" on worker 1 (shared with input 3): dropped as a duplicate at tick 10

      Deaths and replays
        tick 11: input 1 set aside, as #6 failed at check
        tick 11: input 2 set aside, as #6 failed at check

      Final outputs
        none

      Dead letters
        input 1 "7:bad"
          displaced #7 "7:good+y" at once
        input 2 "x"
          displaced #7 "7:good+y" at once

      2 of 4 inputs acknowledged, 0 replays, 0 outputs, 2 set aside
      50 packets sent, 0 dropped, 0 repeated
      """,
  })
}

// Nothing is set aside, so only input 1's tree and the exit code show that key 7 has no output.
test "a duplicate of a message that's left waiting is in no dead letter" {
  expect_printout(Case {
    scenario: """
      stage once unique by :
      stage pair join 2
      input 7:a
      input 7:b
      """,
    exit_code: 1,
    printout: """
      Input 1
        attempt 1, from tick 0 on tracker 1: NOT ACKNOWLEDGED
        └─ #1 once "7:a" on worker 1: finished at tick 2
           └─ #3 pair "7:a" on worker 1: STILL WAITING for partners

      Input 2
        attempt 1, from tick 1 on tracker 1: acknowledged at tick 5
        └─ #2 once "7:b" on worker 1: dropped as a duplicate at tick 3

      Deaths and replays
        none

      Final outputs
        none

      1 of 2 inputs acknowledged, 0 replays, 0 outputs
      16 packets sent, 0 dropped, 0 repeated
      """,
  })
}

// #3 is still waiting, but its input no longer counts as left waiting, so the exit code is 4.
test "with a timeout, the waiting input is set aside and lists that duplicate" {
  expect_printout(Case {
    scenario: """
      timeout 10
      retries 0
      stage once unique by :
      stage pair join 2
      input 7:a
      input 7:b
      """,
    exit_code: 4,
    printout: """
      Input 1
        attempt 1, from tick 0 on tracker 1: timed out at tick 10
        └─ #1 once "7:a" on worker 1: finished at tick 2
           └─ #3 pair "7:a" on worker 1: STILL WAITING for partners

      Input 2
        attempt 1, from tick 1 on tracker 1: acknowledged at tick 5
        └─ #2 once "7:b" on worker 1: dropped as a duplicate at tick 3

      Deaths and replays
        tick 10: input 1 set aside, as it timed out

      Final outputs
        none

      Dead letters
        input 1 "7:a"
          displaced #2 "7:b" at once

      1 of 2 inputs acknowledged, 0 replays, 0 outputs, 1 set aside
      16 packets sent, 0 dropped, 0 repeated
      """,
  })
}
