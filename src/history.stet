// What happened in a run, as an observer of every node saw it. No node reads this.
import ./protocol { Attempt, Life, MessageId }
import ./source { Failure, Start }
import ./step { Step }

// Why an attempt was given up.
pub type Cause = lost(MessageId) | tracker_died

pub type Event =
  | started(Start)
  | stepped(Step)
  | held(MessageId)  // It began to wait at a join.
  | acknowledged(Attempt)
  | replayed(Attempt, Cause)
  | failed(Attempt, Failure)
  | retried(Attempt, Failure)  // The wait after that failure is over.
  | set_aside(Attempt, Failure)
  | died(Life)
  | restarted(Life)

pub data Entry { tick: Int, event: Event }
