// Checks a run's history against the rules in NOTES.md. It works out who descends from whom by
// itself, and doesn't believe the families that messages carry, or anything that a tracker says.
import ./history { Cause }
import ./protocol { Attempt, Life, MessageId }
import ./scenario { Scenario }
import ./simulation { Run }

type Audit {
  ancestors: Map<MessageId, Set<Attempt>> = Map(),
  finished: Set<MessageId> = Set(),
  held: Set<MessageId> = Set(),
  latest: Map<Int, Attempt> = Map(),
  acknowledged: Set<Int> = Set(),
  dead: Set<Life> = Set(),
}

fn Audit.unfinished(self, attempt: Attempt) -> List<MessageId> {
  @ancestors.keys().filter(id => @ancestors[id].has(attempt) and not @finished.has(id))
}

pub fn check_rules(scenario: Scenario, run: Run) {
  ever_finished = Set.of(run.history.flat_map(entry => match entry.event {
    :stepped(step) => step.finished.map(message => message.id)
    else => []
  }))

  var audit = Audit {}
  for entry in run.history {
    match entry.event {
      :started(start) => {
        input = start.attempt.input
        expect not audit.acknowledged.has(input)
        expect start.attempt.number == (audit.latest.get(input)?.number else 0) + 1
        audit.latest[input] = start.attempt
        expect audit.ancestors.put(start.message.id, Set.of([start.attempt])) is none
      }
      :stepped(step) => {
        var ancestors = Set<Attempt>()
        for parent in step.finished {
          expect audit.finished.add(parent.id)
          ancestors.add_all(audit.ancestors[parent.id])
        }

        for child in step.created { expect audit.ancestors.put(child.id, ancestors) is none }
      }
      :held(id) => expect audit.held.add(id)
      // Rules 1 and 4.
      :acknowledged(attempt) => {
        expect audit.latest[attempt.input] == attempt
        expect audit.unfinished(attempt) == []
        expect audit.acknowledged.add(attempt.input)
      }
      // Rule 3.
      :replayed(attempt, cause) => {
        expect audit.is_justified(attempt, cause, ever_finished, scenario.network.loss > 0)
      }
      :died(life) => expect audit.dead.add(life)
      :restarted(_) => {}
    }
  }

  // Rules 2 and 6: all that can keep an input from being acknowledged is a join that isn't full.
  expect audit.latest.size == scenario.inputs.size
  for input, attempt in audit.latest {
    if audit.acknowledged.has(input) { continue }
    left = audit.unfinished(attempt)
    expect not left.is_empty() and not audit.dead.has(attempt.tracker)
    expect left.all(id => audit.held.has(id) and not audit.dead.has(id.holder))
  }
}

fn Audit.is_justified(
  self,
  attempt: Attempt,
  cause: Cause,
  ever_finished: Set<MessageId>,
  drops_packets: Bool,
) -> Bool {
  match cause {
    :tracker_died => @dead.has(attempt.tracker)
    :lost(id) if not @ancestors[id].has(attempt) => false
    // Only a dropped packet can hide a finished message, or keep one from a worker that's alive.
    :lost(id) if ever_finished.has(id) => drops_packets and @dead.has(id.holder)
    :lost(id) => @dead.has(id.holder) or (drops_packets and @dead.has(id.maker))
  }
}
