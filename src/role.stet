// What each kind of node does about each letter and alarm. It answers with actions, and knows
// nothing of packets or of the simulation. The source's part is in source_role.stet.
import ./action { Action, Alarm, misdelivered, send_all }
import ./context { Context }
import ./protocol { Letter, Life }
import ./sink { Sink }
import ./source { Source }
import ./source_role
import ./step { Step }
import ./tracker { Tracker }
import ./worker { Progress, Worker }

pub type Role = source(Source) | sink(Sink) | worker(Worker) | tracker(Tracker)

// A worker processes one message in each tick.
const work_next = Action.set_alarm(1, :work)

pub fn Role.new(life: Life) -> Role {
  match life.node {
    :source => :source(Source.new())
    :sink => :sink(Sink.new())
    :worker(_) => :worker(Worker.new(life))
    :tracker(_) => :tracker(Tracker.new())
  }
}

pub fn Role.restart(edit self, life: Life) {
  // Any node but a worker keeps nothing at all.
  claim (old self) is :worker(_) or identical(self, Role.new(life))

  if edit self is :worker(worker) { worker.restart(life) } else { self = Role.new(life) }
}

pub fn Role.on_letter(edit self, letter: Letter, context: Context) -> List<Action> {
  match edit self {
    :source(source) => source_role.on_letter(edit source, letter, context)
    :tracker(tracker) => send_all(match letter {
      :report(report) => tracker.on_report(report, context.roster)
      :message_failed(message) => tracker.on_message_failed(message)
      :missing(message) => tracker.on_missing(message)
      :restarted(_) => tracker.on_death(context.roster)
      else => misdelivered()
    })
    :worker(worker) => match letter {
      :message(message) => {
        was_idle = worker.is_idle()
        worker.on_message(message)
        if was_idle and not worker.is_idle() { [work_next] } else { [] }
      }
      :inquiry(message) => send_all(worker.inbox.on_inquiry(message))
      :restarted(_) => []
      else => misdelivered()
    }
    :sink(sink) => match letter {
      :message(message) => publish(sink.on_message(message))
      :inquiry(message) => send_all(sink.inbox.on_inquiry(message))
      :restarted(_) => []
      else => misdelivered()
    }
  }
}

pub fn Role.on_alarm(edit self, alarm: Alarm, context: Context) -> List<Action> {
  match edit self {
    :source(source) => source_role.on_alarm(edit source, alarm, context)
    :worker(worker) => match alarm {
      :work => work(edit worker, context)
      :wait_over(batch) => publish(worker.on_wait_over(batch, context.pipeline, context.roster))
      else => misdelivered()
    }
    :tracker(_) | :sink(_) => misdelivered()
  }
}

fn work(edit worker: Worker, context: Context) -> List<Action> {
  progress = worker.work(context.pipeline, context.roster)
    else panic("this alarm is set for a queued message")
  var actions = follow_up(progress)
  if not worker.is_idle() { actions.push(work_next) }
  actions
}

fn follow_up(take progress: Progress) -> List<Action> {
  match take progress {
    :stepped(step) => publish(step)
    :held(id, none) => [:note(:held(id))]
    :held(id, some((ticks, batch))) => [:note(:held(id)), :set_alarm(ticks, :wait_over(batch))]
  }
}

fn publish(done: Step?) -> List<Action> {
  claim every letter: Letter {
    result.has(:send(letter)) == (done is some(step) and step.letters().has(letter))
  }

  step = done else return []
  [Action.note(:stepped(step))] + send_all(step.letters())
}
