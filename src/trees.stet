// Draws each input's family tree, once for each attempt.
import json
import ./genealogy { AttemptRecord, Genealogy }
import ./pipeline { Pipeline }
import ./protocol { Message, MessageId }
import ./step { Outcome }

table verb(outcome: Outcome) -> Str {
  :transformed     => "finished"
  :joined          => "joined"
  :rebuilt         => "had its join rebuilt"
  :already_joined  => "found its join already rebuilt"
  :duplicate       => "dropped as a duplicate"
  :written         => "written"
  :already_written => "skipped as a repeat"
  :failed          => "FAILED"
}

pub fn draw<E>(genealogy: Genealogy, pipeline: Pipeline, print: fn(Str) fails E) {
  for index, input in genealogy.inputs {
    print("Input {index + 1}")
    for record in input.attempts {
      print("  {heading(record)}")
      draw_attempt(record, genealogy, pipeline, print)
    }

    print("")
  }
}

fn heading(record: AttemptRecord) -> Text {
  ending = match record.ending {
    some(:acknowledged(tick)) => "acknowledged at tick {tick}"
    some(:replayed(tick, _)) => "given up at tick {tick}"
    some(:failed(tick, :message(_))) => "failed at tick {tick}"
    some(:failed(tick, :timeout)) => "timed out at tick {tick}"
    none => "NOT ACKNOWLEDGED"
  }

  attempt = record.attempt
  "attempt {attempt.number}, from tick {record.started_at} on {attempt.tracker.node}: {ending}"
}

// A message that's still to be drawn.
data Branch { id: MessageId, indent: Text, is_last: Bool }

// This keeps its own stack, since a tree is as deep as the user's pipeline is long.
fn draw_attempt<E>(
  record: AttemptRecord,
  genealogy: Genealogy,
  pipeline: Pipeline,
  print: fn(Str) fails E,
) {
  var drawn = Set<MessageId>()
  var stack: List<Branch> = [Branch { id: record.first, indent: "  ", is_last: true }]
  while stack.pop() is some(branch) {
    start =
      "{branch.indent}{if branch.is_last { "└─" } else { "├─" }} #{genealogy.number(branch.id)}"

    // Several of one input's messages can be joined into the same child.
    if not drawn.add(branch.id) {
      print("{start}, as above")
      continue
    }

    member = genealogy.member(branch.id)
    partners = partners_note(branch.id, record.attempt.input, genealogy)
    line = "{start} {describe(member.message, pipeline)}{partners}"
    match member.fate {
      :lost => print("{line}: LOST")
      :waiting => print("{line}: STILL WAITING for partners")
      :finished(tick, step) => {
        print("{line}: {verb(step.outcome)} at tick {tick}")
        indent = "{branch.indent}{if branch.is_last { "   " } else { "│  " }}"
        for at, child in reverse step.created {
          is_last = at + 1 == step.created.size
          stack.push(Branch { id: child.id, indent, is_last })
        }
      }
    }
  }
}

fn describe(message: Message, pipeline: Pipeline) -> Text {
  text = json.quote(message.payload.text)
  match message.payload.target {
    :stage(index) => "{pipeline.stages[index].name} {text} on {message.id.holder.node}"
    :output => "output {text}"
  }
}

fn partners_note(id: MessageId, input: Size, genealogy: Genealogy) -> Text {
  sharers = genealogy.sharers.get(id) else return ""
  others = sharers.without(input)
  match others.count() {
    0 => ""
    1 => " (shared with input {others})"
    else => " (shared with inputs {others})"
  }
}
