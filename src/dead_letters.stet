// The inputs that were set aside, the final outputs that got out with something of theirs, and the
// messages that were dropped as duplicates of something of theirs.
import ./deduplicator { StageKey }
import ./genealogy { Genealogy }
import ./history { Entry }
import ./pipeline { Pipeline }
import ./protocol { Origin, Piece }
import ./simulation { Run }

pub data DeadLetter {
  input: Size,
  text: Text,
  written: List<Text> = [],
  displaced: List<Duplicate> = [],
}

// `number` is the lowest of any copy that was dropped, and `stage` is the name of the `unique`.
pub data Duplicate { number: Int, text: Text, stage: Text }

pub fn list(run: Run, genealogy: Genealogy, pipeline: Pipeline) -> List<DeadLetter> {
  var letters = Map<Size, DeadLetter>()
  for input, record in genealogy.inputs {
    if record.standing == :set_aside { letters[input] = DeadLetter { input, text: record.text } }
  }

  if letters.is_empty() { return [] }

  contributors = trace_origins(letters.keys(), run.history)
  for output in run.outputs {
    inputs = contributors.get(output.piece.origin) else continue
    for input in inputs { letters[input].written.push(output.text) }
  }

  for displacement in find_displacements(run.history, genealogy, pipeline) {
    inputs = contributors.get(displacement.in_favor_of) else continue
    for input in inputs { letters[input].displaced.push(displacement.duplicate) }
  }

  letters.values()
}

// A duplicate, and the origin of the first message with its key.
data Displacement { duplicate: Duplicate, in_favor_of: Origin }

// Finds each piece that was a duplicate at a `unique` stage, once, and in order of number.
fn find_displacements(
  history: [Entry],
  genealogy: Genealogy,
  pipeline: Pipeline,
) -> List<Displacement> {
  var firsts = Map<StageKey, Origin>(), found = Map<Piece, Displacement>()
  for entry in history {
    :stepped(step) = entry.event else continue
    [message] = step.finished else continue  // Only a join finishes several messages in one step.
    payload = message.payload
    :stage(index) = payload.target else continue
    stage = pipeline.stages[index]
    :unique(rule) = stage.operation else continue

    // The history is in the order of processing, so a key's earliest step has its first message.
    key = StageKey { stage: index, key: rule.key(payload.text) }
    in_favor_of = firsts.get_or_insert(key, payload.piece.origin)
    if step.outcome != :duplicate { continue }

    // A piece goes by the lowest number of its copies, and a later copy may have overtaken this
    // one.
    number = genealogy.number(message.id)
    if found.get(payload.piece) is some(other) and other.duplicate.number < number { continue }
    duplicate = Duplicate { number, text: payload.text, stage: stage.name }
    found[payload.piece] = Displacement { duplicate, in_favor_of }
  }

  found.values().sorted_by(displacement => displacement.duplicate.number)
}

// Finds which of these inputs went into each origin, through any number of joins. A message's
// families wouldn't tell, since a rebuilt copy of a joined message leaves out the partners.
fn trace_origins(inputs: [Size], history: [Entry]) -> Map<Origin, Set<Size>> {
  var contributors = Map<Origin, Set<Size>>()
  for input in inputs { contributors[:input(input)] = Set.of([input]) }
  for entry in history {
    :stepped(step) = entry.event else continue
    if step.outcome != :joined { continue }

    var members = Set<Size>()
    for part in step.finished {
      if contributors.get(part.payload.piece.origin) is some(earlier) { members.add_all(earlier) }
    }

    // A stage sends to at least one place, and all that a group makes has the same origin.
    contributors[step.created[0].payload.piece.origin] = members
  }

  contributors
}
