// How long an attempt may take, how often a failed input is tried again, and how soon.
import ./network { Ticks }

pub type RetryCount = Int where 0 <= it <= 1000
pub type TimeLimit = Int where 1 <= it <= 1_000_000_000

const longest_wait = 1_000_000_000

pub data RetryPolicy { retries: RetryCount = 2, backoff: Ticks = 0, timeout: TimeLimit? = none }

pub fn RetryPolicy.deadline(self, start: Int) -> Int? {
  claim match @timeout {
    some(ticks) => result is some(tick) and tick - start == ticks
    none => result is none
  }

  start + try @timeout
}

spec fn doubled(ticks: Int, times: Int) -> Int {
  if times <= 0 { ticks } else { 2 * doubled(ticks, times - 1) }
}

// How long to wait after a failure, for an input that had `earlier_failures` before it. It's none
// if the retries are used up.
pub fn RetryPolicy.wait(self, earlier_failures: Size) -> Ticks? {
  claim (result is none) == (earlier_failures >= @retries)
  claim if result is some(ticks) {
    ticks == min(doubled(@backoff, earlier_failures), 1_000_000_000)
  }

  // However often it has doubled, it never wraps around to a shorter wait.
  claim if result is some(ticks) { ticks >= @backoff }

  if earlier_failures >= @retries { return none }
  var ticks = @backoff
  for times in 0..earlier_failures {
    invariant ticks == min(doubled(@backoff, times), longest_wait) and ticks >= @backoff

    ticks = min(2 * ticks, longest_wait)
  }

  ticks
}

test "the wait doubles up to its limit, until the retries are used up" {
  policy = RetryPolicy { retries: 1000, backoff: 10 }
  expect [0, 1, 2, 26, 27, 999, 1000].map(failures => policy.wait(failures))
    == [10, 20, 40, 671_088_640, 1_000_000_000, 1_000_000_000, none]
  expect RetryPolicy {}.wait(1) == 0 and RetryPolicy {}.wait(2) is none
}
