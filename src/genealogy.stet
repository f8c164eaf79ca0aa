// Sorts a run's history by input and by message, so that the family trees can be drawn.
import ./history { Cause, Entry }
import ./input_set { InputSet }
import ./protocol { Attempt, Life, Message, MessageId }
import ./source { Failure }
import ./step { Step }

pub type Fate = finished(tick: Int, read Step) | waiting | lost

pub data Member { message: read Message, fate: Fate }

pub data AttemptRecord {
  attempt: Attempt,
  started_at: Int,
  first: MessageId,
  ending: Ending? = none,
}

pub type Ending = acknowledged(tick: Int) | replayed(tick: Int, Cause) | failed(tick: Int, Failure)

pub type Genealogy {
  members: Map<MessageId, Member> = Map(),  // In the order that they were made.
  // The inputs in each message that a new group made. They're gathered once, since
  // such a message is drawn in the tree of every attempt that it descends from.
  pub readonly sharers: Map<MessageId, InputSet> = Map(),
  pub readonly attempts_by_input: List<List<AttemptRecord>> = [],
  pub readonly set_aside: Set<Size> = Set(),    // These are inputs.
  pub readonly deaths: Map<Life, Int> = Map(),  // The tick at which each life ended.
}

// The run has to be over, since a message that neither finished nor is waiting counts as lost.
pub fn Genealogy.of(history: [Entry]) -> Genealogy {
  var genealogy = Genealogy {}
  for entry in history {
    if entry.event is :died(life) { genealogy.deaths[life] = entry.tick }
  }

  for entry in history {
    match entry.event {
      :started(start) => {
        if start.attempt.number == 1 { genealogy.attempts_by_input.push([]) }
        record = AttemptRecord {
          attempt: start.attempt,
          started_at: entry.tick,
          first: start.message.id,
        }

        genealogy.attempts_by_input[start.attempt.input].push(record)
        genealogy.members[start.message.id] = Member { message: start.message, fate: :lost }
      }
      :stepped(step) => {
        for parent in step.finished {
          genealogy.members[parent.id].fate = :finished(entry.tick, step)
        }

        for child in step.created {
          genealogy.members[child.id] = Member { message: child, fate: :lost }
          if step.outcome == :joined {
            genealogy.sharers[child.id] = InputSet.of(child.families.map(attempt => attempt.input))
          }
        }
      }
      :held(id) => if not genealogy.deaths.has(id.holder) { genealogy.members[id].fate = :waiting }
      :acknowledged(attempt) => genealogy.end(attempt, :acknowledged(entry.tick))
      :replayed(attempt, cause) => genealogy.end(attempt, :replayed(entry.tick, cause))
      :failed(attempt, failure) => genealogy.end(attempt, :failed(entry.tick, failure))
      :set_aside(attempt, _) => genealogy.set_aside.add(attempt.input)
      :retried(_, _) | :died(_) | :restarted(_) => {}
    }
  }

  genealogy
}

fn Genealogy.end(edit self, attempt: Attempt, ending: Ending) {
  @attempts_by_input[attempt.input][attempt.number - 1].ending = ending
}

pub fn Genealogy.member(self, id: MessageId) -> read Member { @members[id] }

// The user sees messages numbered from 1, in the order that they were made.
pub fn Genealogy.number(self, id: MessageId) -> Int {
  1 + (@members.position(id) else panic("the history has every message"))
}

pub fn Genealogy.acknowledged_count(self) -> Int {
  @attempts_by_input.count(attempts => attempts.last()?.ending is some(:acknowledged(_)))
}
