// Checks a run's history against the rules in NOTES.md, apart from 5, 10 and 11, which
// ledger.tests has. It works out who descends from whom by itself, and doesn't believe the families
// that messages carry, or anything that a tracker says.
import ./history { Cause, Entry }
import ./link { Packet }
import ./pipeline { Pipeline }
import ./protocol { Attempt, Descendant, Life, MessageId }
import ./retry { RetryPolicy }
import ./samples { attempt, id, worker }
import ./scenario { Scenario }
import ./simulation { Run }

// What the network got through in a whole run. The history doesn't say.
pub data Wire {
  is_reliable: Bool,
  messages: Set<MessageId> = Set(),
  reports: Set<Descendant> = Set(),
  inquiries: Map<Descendant, Set<Size>> = Map(),  // The serials of the packets that asked.
}

pub fn Wire.record(edit self, packet: Packet) {
  match packet.content {
    :letter(:message(message)) => @messages.add(message.id)
    :letter(:report(report)) =>
      @reports.add(Descendant { attempt: report.attempt, id: report.finished })
    :letter(:message_failed(message)) => @reports.add(message)
    :letter(:inquiry(message)) => @inquiries.get_or_insert(message, Set()).add(packet.serial)
    else => {}
  }
}

type Audit {
  ancestors: Map<MessageId, Set<Attempt>> = Map(),
  finished: Set<MessageId> = Set(),
  failed: Set<MessageId> = Set(),  // These never count as finished.
  held: Set<MessageId> = Set(),
  latest: Map<Int, Attempt> = Map(),
  acknowledged: Set<Int> = Set(),
  set_aside: Set<Int> = Set(),
  dead: Set<Life> = Set(),
}

fn Audit.unfinished(self, attempt: Attempt) -> List<MessageId> {
  @ancestors.keys().filter(id => @ancestors[id].has(attempt) and not @finished.has(id))
}

// The messages that some step used up, even if it failed them.
pub fn finished_ids(history: [Entry]) -> Set<MessageId> {
  Set.of(history.flat_map(entry => match entry.event {
    :stepped(step) => step.finished.map(message => message.id)
    else => []
  }))
}

pub fn check_rules(scenario: Scenario, run: Run, wire: Wire) {
  ever_finished = finished_ids(run.history)
  check_retries(scenario.pipeline.policy, run.history)
  check_turns(scenario.pipeline, run.history)
  var audit = Audit {}
  for entry in run.history {
    match entry.event {
      :started(start) => {
        input = start.attempt.input
        expect not audit.acknowledged.has(input) and not audit.set_aside.has(input)
        expect start.attempt.number == (audit.latest.get(input)?.number else 0) + 1
        audit.latest[input] = start.attempt
        expect audit.ancestors.put(start.message.id, Set.of([start.attempt])) is none
      }
      :stepped(step) => {
        var ancestors = Set<Attempt>()
        for parent in step.finished {
          expect not audit.finished.has(parent.id) and not audit.failed.has(parent.id)
          if step.outcome == :failed {
            audit.failed.add(parent.id)
          } else {
            audit.finished.add(parent.id)
          }

          ancestors.add_all(audit.ancestors[parent.id])
        }

        for child in step.created { expect audit.ancestors.put(child.id, ancestors) is none }
      }
      :held(id) => expect audit.held.add(id)
      // Rules 1 and 4.
      :acknowledged(attempt) => {
        expect audit.latest[attempt.input] == attempt
        expect audit.unfinished(attempt) == []
        expect audit.acknowledged.add(attempt.input)
      }
      // Rule 3.
      :replayed(attempt, cause) => expect audit.is_justified(attempt, cause, ever_finished, wire)
      :died(life) => expect audit.dead.add(life)
      :failed(attempt, :message(id)) =>
        expect audit.failed.has(id) and audit.ancestors[id].has(attempt)
      :set_aside(attempt, _) => expect audit.set_aside.add(attempt.input)
      :failed(_, :timeout) | :retried(_, _) | :restarted(_) => {}
    }
  }

  // A tracker only asks after a message whose sender has died, and leaves it to its link to ask
  // again.
  for message, serials in wire.inquiries {
    expect audit.dead.has(message.id.maker) and serials.size == 1
  }

  // Rules 2, 6 and 7: an input is acknowledged, set aside, or waiting at a join that isn't full.
  expect audit.latest.size == scenario.inputs.size
  for input, attempt in audit.latest {
    expect not (audit.acknowledged.has(input) and audit.set_aside.has(input))
    if audit.acknowledged.has(input) or audit.set_aside.has(input) { continue }
    expect scenario.pipeline.policy.timeout is none
    left = audit.unfinished(attempt)
    expect not left.is_empty() and not audit.dead.has(attempt.tracker)
    expect left.all(id => audit.held.has(id) and not audit.dead.has(id.holder))
  }
}

// Rules 6, 8 and 9: each attempt ends once and in time, and the right thing follows at the right
// tick.
fn check_retries(policy: RetryPolicy, history: [Entry]) {
  var running = Map<Attempt, Int>(), failures = Map<Int, Int>()
  var replays_due = Map<Int, Int>()  // The tick of each input's next start.
  var sequels_due = List<Entry>()    // What still has to follow the failures so far.
  for entry in history {
    (ended, has_timed_out) = match entry.event {
      :started(start) => {
        due = replays_due.swap_remove(start.attempt.input)
        expect if start.attempt.number == 1 { due is none } else { due == entry.tick }
        running[start.attempt] = entry.tick
        continue
      }
      :retried(attempt, _) | :set_aside(attempt, _) => {
        _ = sequels_due.remove(sequels_due.find(entry) else panic("no failure called for this"))
        if entry.event is :retried(_, _) { replays_due[attempt.input] = entry.tick }
        continue
      }
      :acknowledged(attempt) => (attempt, false)
      :replayed(attempt, _) => {
        replays_due[attempt.input] = entry.tick
        (attempt, false)
      }
      :failed(attempt, failure) => {
        failures.increment(attempt.input)
        count = failures[attempt.input]
        sequels_due.push(
          if count == policy.retries + 1 {
            Entry { tick: entry.tick, event: :set_aside(attempt, failure) }
          } else {
            wait = min(policy.backoff * 2.pow(count - 1), 1_000_000_000)
            Entry { tick: entry.tick + wait, event: :retried(attempt, failure) }
          }
        )

        (attempt, failure == :timeout)
      }
      :stepped(_) | :held(_) | :died(_) | :restarted(_) => continue
    }

    age = entry.tick - (running.swap_remove(ended) else panic("an attempt ended twice"))
    expect has_timed_out == (policy.timeout is some(limit) and age >= limit)
    expect policy.timeout is not some(limit) or age <= limit
  }

  expect replays_due.is_empty() and sequels_due == []
}

// The workers that each life of a sender dealt to, in order. This leaves out what goes by key.
fn dealt_by_sender(pipeline: Pipeline, history: [Entry]) -> Map<Life, List<Size>> {
  var dealt = Map<Life, List<Size>>()
  for message in history.flat_map(entry => match entry.event {
    :started(start) => [start.message]
    :stepped(step) => step.created
    else => []
  }) {
    :stage(index) = message.payload.target else continue
    if pipeline.stages[index].operation is :join(_) | :unique(_) { continue }
    :worker(holder) = message.id.holder.node else panic("only a worker runs a stage")
    dealt.get_or_insert(message.id.maker, []).push(holder)
  }

  dealt
}

// Rule 12, and the order of turns that README.md gives.
fn check_turns(pipeline: Pipeline, history: [Entry]) {
  for sender, holders in dealt_by_sender(pipeline, history) {
    var shares = List.filled(pipeline.workers, 0)
    for holder in holders {
      shares[holder] += 1
      expect shares.all(share => shares[holder] - share < 2)
    }

    var next = if sender.node is :worker(index) { Int(index) } else { 0 }
    for holder in holders {
      expect holder == next
      next = if next + 1 == pipeline.workers { 0 } else { next + 1 }
    }
  }
}

fn Audit.is_justified(
  self,
  attempt: Attempt,
  cause: Cause,
  ever_finished: Set<MessageId>,
  wire: Wire,
) -> Bool {
  match cause {
    :tracker_died => @dead.has(attempt.tracker)
    :lost(id) if not @ancestors[id].has(attempt) => false
    // A finished message only counts as lost if this attempt's report on it never got through.
    :lost(id) if ever_finished.has(id) => @dead.has(id.holder)
      and not wire.is_reliable
      and not wire.reports.has(Descendant { attempt, id })
    :lost(id) if @dead.has(id.holder) => true
    // A sender's death only loses a message that never got through.
    :lost(id) => @dead.has(id.maker) and not wire.is_reliable and not wire.messages.has(id)
  }
}

// Both inputs descend from the message, and worker 2 has died.
fn audit_after_death(message: MessageId) -> Audit {
  Audit {
    ancestors: Map.of_pairs([(message, Set.of([attempt(0), attempt(1)]))]),
    dead: Set.of([worker(1)]),
  }
}

test "the audit only allows a replay of finished work for the family whose report was dropped" {
  done = id(1, holder: worker(1))
  audit = audit_after_death(done)
  wire = Wire {
    is_reliable: false,
    reports: Set.of([Descendant { attempt: attempt(0), id: done }]),
  }

  expect not audit.is_justified(attempt(0), :lost(done), Set.of([done]), wire)
  expect audit.is_justified(attempt(1), :lost(done), Set.of([done]), wire)
}

test "the audit doesn't allow a replay for a dead sender's message that got through" {
  sent = id(1, holder: worker(0), maker: worker(1))
  audit = audit_after_death(sent)
  wire = Wire { is_reliable: false }
  expect audit.is_justified(attempt(0), :lost(sent), Set(), wire)
  expect not audit.is_justified(attempt(0), :lost(sent), Set(), Wire {
    ..wire,
    messages: Set.of([sent]),
  })
}
