// What a role asks its node to do, and the alarms that it can set.
import ./history { Event }
import ./joiner { BatchId }
import ./protocol { Attempt, Letter }
import ./source { Failure }

pub type Action = send(Letter) | set_alarm(ticks: Int, Alarm) | note(Event)

// The first three are the source's, and the others are a worker's.
pub type Alarm =
  | input(Text)              // This input enters the pipeline.
  | timeout(Attempt)         // This attempt's deadline has come.
  | retry(Attempt, Failure)  // The backoff after this failure is over.
  | work                     // It's time for the next message in the queue.
  | wait_over(BatchId)       // This batch has waited as long as its join's `wait` allows.

pub fn send_all(letters: [Letter]) -> List<Action> { letters.map(letter => Action.send(letter)) }

pub fn misdelivered() -> never {
  panic("a letter or an alarm only goes to the kind of node that it's for")
}
