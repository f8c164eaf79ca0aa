// Failures and timeouts, and the retries that follow them.
import server/scenarios
import ./harness { Case, expect_printout }

with scenarios

// Attempt 2 starts 10 ticks after the first failure, and attempt 3 starts 20 after the second.
test "a flaky stage is retried after waits that double" {
  expect_printout(Case {
    scenario: """
      backoff 10
      stage call fail x first 2
      input x
      """,
    printout: """
      Input 1
        attempt 1, from tick 0 on tracker 1: failed at tick 4
        └─ #1 call "x" on worker 1: FAILED at tick 2
        attempt 2, from tick 14 on tracker 1: failed at tick 18
        └─ #2 call "x" on worker 1: FAILED at tick 16
        attempt 3, from tick 38 on tracker 1: acknowledged at tick 43
        └─ #3 call "x" on worker 1: finished at tick 40
           └─ #4 output "x": written at tick 41

      Deaths and replays
        tick 14: input 1 replayed, as #1 failed at call
        tick 38: input 1 replayed, as #2 failed at call

      Final outputs
        "x"

      1 of 1 input acknowledged, 2 replays, 1 output
      28 packets sent, 0 dropped, 0 repeated
      """,
  })
}

// #3 fails once, and both inputs are replayed for it. Their joined text is still written once.
test "a joined message's failure retries both of its inputs" {
  expect_printout(Case {
    scenario: """
      spacing 3
      stage pair join 2
      stage call fail + first 1
      input a
      input b
      """,
    printout: """
      Input 1
        attempt 1, from tick 0 on tracker 1: failed at tick 9
        └─ #1 pair "a" on worker 1: joined at tick 5
           └─ #3 call "a+b" on worker 1 (shared with input 2): FAILED at tick 7
        attempt 2, from tick 9 on tracker 1: acknowledged at tick 16
        └─ #4 pair "a" on worker 1: had its join rebuilt at tick 11
           └─ #6 call "a+b" on worker 1: finished at tick 13
              └─ #8 output "a+b": written at tick 14

      Input 2
        attempt 1, from tick 3 on tracker 1: failed at tick 9
        └─ #2 pair "b" on worker 1: joined at tick 5
           └─ #3 call "a+b" on worker 1 (shared with input 1): FAILED at tick 7
        attempt 2, from tick 9 on tracker 1: acknowledged at tick 17
        └─ #5 pair "b" on worker 1: had its join rebuilt at tick 12
           └─ #7 call "a+b" on worker 1: finished at tick 14
              └─ #9 output "a+b": skipped as a repeat at tick 15

      Deaths and replays
        tick 9: input 1 replayed, as #3 failed at call
        tick 9: input 2 replayed, as #3 failed at call

      Final outputs
        "a+b"

      2 of 2 inputs acknowledged, 2 replays, 1 output
      54 packets sent, 0 dropped, 0 repeated
      """,
  })
}

// There's one retry, but three attempts. The tracker dies during the wait from tick 12 to 32.
test "a death uses up no retry, and doesn't shorten a wait" {
  expect_printout(Case {
    scenario: """
      retries 1
      backoff 20
      stage call fail x first 2
      input x
      kill worker 1 at 1
      kill tracker 1 at 15
      """,
    printout: """
      Input 1
        attempt 1, from tick 0 on tracker 1: given up at tick 8
        └─ #1 call "x" on worker 1: LOST
        attempt 2, from tick 8 on tracker 1: failed at tick 12
        └─ #2 call "x" on worker 1: FAILED at tick 10
        attempt 3, from tick 32 on tracker 1: acknowledged at tick 37
        └─ #3 call "x" on worker 1: finished at tick 34
           └─ #4 output "x": written at tick 35

      Deaths and replays
        tick 1: worker 1 died
        tick 3: worker 1 restarted
        tick 8: input 1 replayed, as #1 was lost with worker 1
        tick 15: tracker 1 died
        tick 17: tracker 1 restarted
        tick 32: input 1 replayed, as #2 failed at call

      Final outputs
        "x"

      1 of 1 input acknowledged, 2 replays, 1 output
      38 packets sent, 0 dropped, 0 repeated
      """,
  })
}

// Each attempt would have been acknowledged just as it times out, 5 ticks after its start.
test "a timeout beats a completion on the same tick" {
  expect_printout(Case {
    scenario: """
      retries 1
      backoff 5
      timeout 5
      stage label upper
      input a
      """,
    exit_code: 4,
    printout: """
      Input 1
        attempt 1, from tick 0 on tracker 1: timed out at tick 5
        └─ #1 label "a" on worker 1: finished at tick 2
           └─ #2 output "A": written at tick 3
        attempt 2, from tick 10 on tracker 1: timed out at tick 15
        └─ #3 label "a" on worker 1: finished at tick 12
           └─ #4 output "A": skipped as a repeat at tick 13

      Deaths and replays
        tick 10: input 1 replayed, as it timed out
        tick 15: input 1 set aside, as it timed out

      Final outputs
        "A"

      Dead letters
        input 1 "a"
          wrote "A"

      0 of 1 input acknowledged, 1 replay, 1 output, 1 set aside
      24 packets sent, 0 dropped, 0 repeated
      """,
  })
}
