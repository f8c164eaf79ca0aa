// The inputs that were set aside, the final outputs that got out with something of theirs, and the
// messages that were dropped as duplicates of something of theirs.
import ./deduplicator { StageKey }
import ./genealogy { Genealogy }
import ./history { Entry }
import ./pipeline { Pipeline }
import ./protocol { Origin, Piece }
import ./simulation { Run }

pub data DeadLetter {
  input: Size,
  text: Text,
  written: List<Text> = [],
  displaced: List<Duplicate> = [],
}

// `number` is the lowest of any copy that was dropped, and `stage` is the name of the `unique`.
pub data Duplicate { number: Int, text: Text, stage: Text }

pub fn list(run: Run, genealogy: Genealogy, pipeline: Pipeline) -> List<DeadLetter> {
  if genealogy.set_aside.is_empty() { return [] }

  var letters = Map<Size, DeadLetter>()
  for input in genealogy.set_aside.keys().sorted() {
    first = genealogy.member(genealogy.attempts_by_input[input][0].first)
    letters[input] = DeadLetter { input, text: first.message.payload.text }
  }

  contributors = trace_origins(genealogy.set_aside, run.history)
  for output in run.outputs {
    inputs = contributors.get(output.piece.origin) else continue
    for input in inputs { letters[input].written.push(output.text) }
  }

  for drop in find_drops(run.history, genealogy, pipeline) {
    inputs = contributors.get(drop.in_favor_of) else continue
    for input in inputs { letters[input].displaced.push(drop.duplicate) }
  }

  letters.values()
}

// A duplicate, and the origin of the first message with its key.
data Drop { duplicate: Duplicate, in_favor_of: Origin }

// Finds each piece that a `unique` stage dropped, once, and in order of number.
fn find_drops(history: [Entry], genealogy: Genealogy, pipeline: Pipeline) -> List<Drop> {
  var firsts = Map<StageKey, Origin>(), drops = Map<Piece, Drop>()
  for entry in history {
    :stepped(step) = entry.event else continue
    message = step.finished[0]
    payload = message.payload
    :stage(index) = payload.target else continue
    stage = pipeline.stages[index]
    :unique(rule) = stage.operation else continue

    key = StageKey { stage: index, key: rule.key(payload.text) }
    if step.outcome != :duplicate {
      firsts[key] = payload.piece.origin
      continue
    }

    // A later copy may have overtaken this one.
    number = genealogy.number(message.id)
    if drops.get(payload.piece) is some(other) and other.duplicate.number < number { continue }
    duplicate = Duplicate { number, text: payload.text, stage: stage.name }
    drops[payload.piece] = Drop { duplicate, in_favor_of: firsts[key] }
  }

  drops.values().sorted_by(drop => drop.duplicate.number)
}

// Finds which of these inputs went into each origin, through any number of joins. A message's
// families wouldn't tell, since a rebuilt copy of a joined message leaves out the partners.
fn trace_origins(inputs: Set<Size>, history: [Entry]) -> Map<Origin, Set<Size>> {
  var contributors = Map<Origin, Set<Size>>()
  for input in inputs { contributors[:input(input)] = Set.of([input]) }
  for entry in history {
    :stepped(step) = entry.event else continue
    if step.outcome != :joined { continue }

    var members = Set<Size>()
    for part in step.finished {
      if contributors.get(part.payload.piece.origin) is some(earlier) { members.add_all(earlier) }
    }

    // A stage sends to at least one place, and all that a group makes has the same origin.
    contributors[step.created[0].payload.piece.origin] = members
  }

  contributors
}
