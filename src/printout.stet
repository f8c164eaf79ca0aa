// All that the command prints about a run.
import json
import ./dead_letters { DeadLetter }
import ./genealogy { Genealogy }
import ./history { Cause, Entry }
import ./pipeline { Pipeline }
import ./protocol { Attempt }
import ./simulation { Run, Traffic }
import ./source { Failure }
import ./totals { Totals }
import ./trees

pub fn write<E>(
  run: Run,
  genealogy: Genealogy,
  totals: Totals,
  pipeline: Pipeline,
  print: fn(Str) fails E,
) {
  trees.draw(genealogy, pipeline, print)
  write_list(
    "Deaths and replays",
    run.history.filter_map(entry => incident(entry, genealogy, pipeline)),
    print,
  )
  write_list("Final outputs", run.outputs.map(output => json.quote(output.text)), print)
  letters = dead_letters.list(run, genealogy, pipeline)
  if not letters.is_empty() {
    write_list("Dead letters", letters.flat_map(describe), print)
  }

  print(summary(totals))
  print(traffic_summary(run.traffic))
}

fn summary(totals: Totals) -> Text {
  inputs = totals.inputs.with_noun("input", "inputs")
  replays = totals.replays.with_noun("replay", "replays")
  outputs = totals.outputs.with_noun("output", "outputs")
  ending = if totals.set_aside == 0 { "" } else { ", {totals.set_aside.with_commas()} set aside" }
  "{totals.acknowledged.with_commas()} of {inputs} acknowledged, {replays}, {outputs}{ending}"
}

fn traffic_summary(traffic: Traffic) -> Text {
  sent = traffic.sent.with_noun("packet", "packets")
  "{sent} sent, {traffic.dropped.with_commas()} dropped, {traffic.repeated.with_commas()} repeated"
}

// Makes a line safe for a terminal. It uses JSON's escapes, so a quoted text can still be read
// back.
pub fn escape_unsafe(line: Str) -> Text {
  var escaped = ""
  for c in line.chars {
    if c.is_unsafe_to_print() {
      for unit in "{c}".to_utf16() { escaped.add("\\u{Int(unit).hex(4)}") }
    } else {
      escaped.push_char(c)
    }
  }

  escaped
}

fn write_list<E>(title: Str, items: [Text], print: fn(Str) fails E) {
  print(title)
  for item in items { print("  {item}") }
  if items.is_empty() { print("  none") }
  print("")
}

fn describe(letter: DeadLetter) -> List<Text> {
  ["input {letter.input + 1} {json.quote(letter.text)}"]
    + letter.written.map(text => "  wrote {json.quote(text)}")
    + letter.displaced.map(
      duplicate => "  displaced #{duplicate.number} {json.quote(duplicate.text)} at {duplicate.stage}"
    )
}

fn incident(entry: Entry, genealogy: Genealogy, pipeline: Pipeline) -> Text? {
  what = match entry.event {
    :died(life) => "{life.node} died"
    :restarted(life) => "{life.node} restarted"
    :replayed(given_up, cause) =>
      "input {given_up.input + 1} replayed, as {reason(given_up, cause, entry.tick, genealogy)}"
    :retried(failed, failure) =>
      "input {failed.input + 1} replayed, as {failure_reason(failure, genealogy, pipeline)}"
    :set_aside(failed, failure) =>
      "input {failed.input + 1} set aside, as {failure_reason(failure, genealogy, pipeline)}"
    :started(_) | :stepped(_) | :held(_) | :acknowledged(_) | :failed(_, _) => return none
  }

  "tick {entry.tick}: {what}"
}

fn reason(given_up: Attempt, cause: Cause, now: Int, genealogy: Genealogy) -> Text {
  :lost(id) = cause else return "{given_up.tracker.node} died"
  name = "#{genealogy.number(id)}"
  if genealogy.member(id).fate is :finished(_, _) {
    "the report on {name} was lost with {id.holder.node}"
  } else if genealogy.deaths.get(id.holder) is some(tick) and tick <= now {
    "{name} was lost with {id.holder.node}"
  } else {
    "{name} was lost with its sender, {id.maker.node}"
  }
}

fn failure_reason(failure: Failure, genealogy: Genealogy, pipeline: Pipeline) -> Text {
  :message(id) = failure else return "it timed out"
  :stage(index) = genealogy.member(id).message.payload.target else panic("only a stage can fail")
  "#{genealogy.number(id)} failed at {pipeline.stages[index].name}"
}
