// What became of each input, attempt and message in a finished run, sorted out of its history.
import ./history { Cause, Entry }
import ./input_set { InputSet }
import ./protocol { Attempt, Life, Message, MessageId }
import ./source { Failure }
import ./step { Step }

pub type Fate = finished(tick: Int, read Step) | waiting | lost

pub data Member { message: read Message, fate: Fate }

pub data AttemptRecord {
  attempt: Attempt,
  started_at: Int,
  first: MessageId,
  ending: Ending? = none,
}

pub type Ending = acknowledged(tick: Int) | replayed(tick: Int, Cause) | failed(tick: Int, Failure)

// An input that's neither acknowledged nor set aside by the end is left waiting at a join.
pub type Standing = acknowledged | set_aside | left_waiting

pub data InputRecord {
  text: Str,
  attempts: List<AttemptRecord> = [],
  standing: Standing = :left_waiting,
}

pub type Genealogy {
  members: Map<MessageId, Member> = Map(),  // In the order that they were made.
  // The inputs in each message that a new group made. They're gathered once, since such a message
  // is drawn in the tree of every attempt that it descends from.
  pub readonly sharers: Map<MessageId, InputSet> = Map(),
  pub readonly inputs: List<InputRecord> = [],
  pub readonly deaths: Map<Life, Int> = Map(),  // The tick at which each life ended.
}

// The run has to be over, since a message that neither finished nor is waiting counts as lost.
pub fn Genealogy.of(history: [Entry]) -> Genealogy {
  var genealogy = Genealogy {}
  for entry in history {
    if entry.event is :died(life) { genealogy.deaths[life] = entry.tick }
  }

  for entry in history {
    match entry.event {
      :started(start) => {
        if start.attempt.number == 1 {
          genealogy.inputs.push(InputRecord { text: start.message.payload.text })
        }

        record = AttemptRecord {
          attempt: start.attempt,
          started_at: entry.tick,
          first: start.message.id,
        }

        genealogy.inputs[start.attempt.input].attempts.push(record)
        genealogy.members[start.message.id] = Member { message: start.message, fate: :lost }
      }
      :stepped(step) => {
        for parent in step.finished {
          genealogy.members[parent.id].fate = :finished(entry.tick, step)
        }

        for child in step.created {
          genealogy.members[child.id] = Member { message: child, fate: :lost }
          if step.outcome == :joined {
            genealogy.sharers[child.id] = InputSet.of(child.families.map(attempt => attempt.input))
          }
        }
      }
      :held(id) => if not genealogy.deaths.has(id.holder) { genealogy.members[id].fate = :waiting }
      :acknowledged(attempt) => {
        genealogy.end(attempt, :acknowledged(entry.tick))
        genealogy.inputs[attempt.input].standing = :acknowledged
      }
      :replayed(attempt, cause) => genealogy.end(attempt, :replayed(entry.tick, cause))
      :failed(attempt, failure) => genealogy.end(attempt, :failed(entry.tick, failure))
      :set_aside(attempt, _) => genealogy.inputs[attempt.input].standing = :set_aside
      :retried(_, _) | :died(_) | :restarted(_) => {}
    }
  }

  genealogy
}

fn Genealogy.end(edit self, attempt: Attempt, ending: Ending) {
  @inputs[attempt.input].attempts[attempt.number - 1].ending = ending
}

pub fn Genealogy.member(self, id: MessageId) -> read Member { @members[id] }

// The user sees messages numbered from 1, in the order that they were made.
pub fn Genealogy.number(self, id: MessageId) -> Int {
  1 + (@members.position(id) else panic("the history has every message"))
}
