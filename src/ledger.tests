// Checks rules 5, 10 and 11, the failures and the dead letters on a run's history, with a plain
// model of the stages as README.md describes them. It works out by itself which messages are copies
// of each other and what each has to become, and doesn't believe the pieces that messages carry, or
// what a worker has on disk.
import ./dead_letters { DeadLetter, Duplicate }
import ./deduplicator { UniqueRule }
import ./genealogy { Genealogy }
import ./joiner { JoinRule }
import ./pipeline { Operation, Transform }
import ./protocol { Life, Message, MessageId, Target }
import ./scenario { Scenario }
import ./simulation { Run }
import ./step { Step }

// What a message is, whichever attempt brought it. Items are known by their positions in the
// ledger.
data Item {
  target: Target,
  text: Text,
  children: List<Size>? = none,  // It's none until a copy has been processed, or written.
}

type Ledger {
  scenario: read Scenario,
  items: List<Item>,                      // The inputs come first.
  item_of: Map<MessageId, Size> = Map(),  // In the order that the messages were made.
  waiting_since: Map<MessageId, Int> = Map(),
  highest_attempt: Map<MessageId, Int> = Map(),
  written: List<Size> = [],
  firsts: Map<(Size, Text), Size> = Map(),  // By the position of the `unique` stage, and the key.
  duplicates: Map<Size, Size> = Map(),      // The item that each is a duplicate of.
  dropped: Set<MessageId> = Set(),
}

pub fn check_outputs(scenario: Scenario, run: Run) {
  items = scenario.inputs.map(text => Item { target: :stage(0), text })
  var ledger = Ledger { scenario, items }, dead = Set<Life>(), set_aside = List<Size>()
  for entry in run.history {
    match entry.event {
      :started(start) => {
        ledger.identify([start.message], [start.attempt.input])
        ledger.highest_attempt[start.message.id] = start.attempt.number
      }
      :stepped(step) => ledger.follow(step, entry.tick)
      :held(id) => ledger.waiting_since[id] = entry.tick
      // Every output of an input has been written by the time that it's acknowledged.
      :acknowledged(attempt) => expect ledger.outstanding(attempt.input) == []
      :died(life) => dead.add(life)
      :set_aside(attempt, _) => set_aside.push(attempt.input)
      :replayed(_, _) | :failed(_, _) | :retried(_, _) | :restarted(_) => {}
    }
  }

  expect run.outputs.map(output => copy output.text)
    == ledger.written.map(item => copy ledger.items[item].text)
  letters = dead_letters.list(run, Genealogy.of(run.history), scenario.pipeline)
  expect letters == set_aside.sorted().map(input => ledger.dead_letter(input))
  ended_count = run.history.count(entry => entry.event is :acknowledged(_) | :set_aside(_, _))
  if ended_count == scenario.inputs.size { ledger.check_nothing_vanished(letters) }
  ledger.check_left_waiting(ledger.waiting_since.keys().filter(id => not dead.has(id.holder)))

  // Rule 10 goes by the outputs alone, and not by the model.
  exits = scenario.pipeline.stages.filter(stage => stage.next.has(:output))
  if exits is [last]
      and last.operation is :unique(rule)
      and last.next.count(next => next == :output) == 1 {
    keys = run.outputs.map(output => unique_key(rule, output.text))
    expect Set.of(keys).size == keys.size
  }
}

// These messages have to be copies of these items.
fn Ledger.identify(edit self, messages: [Message], items: [Size]) {
  expect messages.map(message => (message.payload.target, copy message.payload.text))
    == items.map(item => (@items[item].target, copy @items[item].text))
  for at, message in messages { @item_of[message.id] = items[at] }
}

fn Ledger.follow(edit self, step: Step, now: Int) {
  parents = Set.of(step.finished.map(message => @item_of[message.id])).keys()
  first = copy @items[parents[0]]
  expect parents.all(parent => @items[parent].target == first.target)

  attempt = step.finished.map(message => @highest_attempt[message.id]).max()
    else panic("a step has a message")
  for child in step.created { @highest_attempt[child.id] = attempt }
  expect (step.outcome == :failed) == @should_fail(first, attempt)
  if step.outcome == :failed {
    expect step.finished.size == 1 and step.created.is_empty()
    return
  }

  if first.children is none {
    @process(parents, step, now)
  } else {
    // A copy makes the same items again. It finds no new partners, and isn't written again.
    expect step.finished.size == 1 and step.outcome is not :joined | :written
  }

  expect (step.outcome == :duplicate) == @duplicates.has(parents[0])
  if step.outcome == :duplicate { @dropped.add(step.finished[0].id) }

  // The next acknowledgment shows whether a join was right to leave out its copy.
  children = @items[parents[0]].children else panic("it has been processed")
  @identify(step.created, if step.outcome == :already_joined { [] } else { children })
  for message in step.finished { @waiting_since.swap_remove(message.id) }
}

fn Ledger.should_fail(self, item: Item, attempt: Int) -> Bool {
  :stage(index) = item.target else return false
  :fail(rule) = @scenario.pipeline.stages[index].operation else return false
  parts(item.text, rule.text).size > 1 and (rule.first is not some(last) or 1 <= attempt <= last)
}

// Works out what these items become, the first time that they're processed.
fn Ledger.process(edit self, parents: [Size], step: Step, now: Int) {
  expect parents.all(parent => @items[parent].children is none)
  texts = parents.map(parent => copy @items[parent].text)
  var children = List<Size>()
  match @items[parents[0]].target {
    :output => {
      expect step.outcome == :written and step.finished.size == 1
      @written.push(parents[0])
    }
    :stage(index) => {
      stage = @scenario.pipeline.stages[index]
      waited = step.finished.map(message => now - (@waiting_since.get(message.id) else now)).max()
      if stage.operation is :unique(rule) {
        first = @firsts.get_or_insert((index, unique_key(rule, texts[0])), parents[0])
        if first != parents[0] { @duplicates[parents[0]] = first }
      }

      made = results(stage.operation, texts, waited else panic("a step has a message"))
      for text in if @duplicates.has(parents[0]) { [] } else { made } {
        for target in stage.next {
          children.push(@items.size)
          @items.push(Item { target, text })
        }
      }
    }
  }

  for parent in parents { @items[parent].children = children }
}

// The texts that this item still has to process or write, however far down.
fn Ledger.outstanding(self, item: Size) -> List<Text> {
  children = @items[item].children else return [@items[item].text]
  children.flat_map(child => @outstanding(child))
}

fn Ledger.leads_to(self, item: Size, later: Size) -> Bool {
  item == later
    or (@items[item].children is some(children) and children.any(child => @leads_to(child, later)))
}

fn Ledger.dead_letter(self, input: Size) -> DeadLetter {
  outputs = @written.filter(output => @leads_to(input, output))
  DeadLetter {
    input,
    text: @items[input].text,
    written: outputs.map(item => copy @items[item].text),
    displaced: @displaced(input),
  }
}

fn Ledger.displaced(self, input: Size) -> List<Duplicate> {
  var listed = Set<Size>(), displaced = List<Duplicate>()
  for at, id in @item_of.keys() {
    item = @item_of[id]
    if @dropped.has(id) and @leads_to(input, @duplicates[item]) and listed.add(item) {
      :stage(index) = @items[item].target else panic("an output was dropped")
      stage = @scenario.pipeline.stages[index].name
      displaced.push(Duplicate { number: at + 1, text: @items[item].text, stage })
    }
  }

  displaced
}

// If a message was dropped for one that never got all the way through, some dead letter says so.
fn Ledger.check_nothing_vanished(self, letters: [DeadLetter]) {
  listed = letters.flat_map(
    letter => letter.displaced.map(duplicate => @item_of.value_at(duplicate.number - 1))
  )
  for duplicate, first in @duplicates {
    expect @outstanding(first).is_empty() or listed.has(duplicate)
  }
}

// In the end, a message can only be waiting for partners that never came.
fn Ledger.check_left_waiting(self, ids: [MessageId]) {
  var batches = Map<(Size, Text), Set<Size>>()
  for id in ids {
    item = @items[@item_of[id]]
    :stage(index) = item.target else panic("an output is waiting")
    :join(rule) = @scenario.pipeline.stages[index].operation else panic("only a join waits")
    edit batch = batches.get_or_insert((index, key(rule, item.text)), Set())
    batch.add(@item_of[id])
    expect item.children is none and rule.wait is none and batch.size < rule.size
  }
}

// `waited` is how long the first of these texts had been waiting.
fn results(operation: Operation, texts: [Text], waited: Int) -> List<Text> {
  match operation {
    :transform(transform) => {
      expect texts.size == 1
      transformed(transform, texts[0])
    }
    :fail(_) | :unique(_) => {
      expect texts.size == 1
      texts
    }
    :join(rule) => {
      expect texts.all(text => key(rule, text) == key(rule, texts[0]))
      expect texts.size == rule.size or (texts.size < rule.size and rule.wait == waited)
      expect rule.wait is not some(limit) or waited <= limit
      [texts.sorted().join("+")]
    }
  }
}

fn key(rule: JoinRule, text: Str) -> Text {
  if rule.key_end is some(end) { text[..text.find_bytes(end) else text.size] } else { "" }
}

fn unique_key(rule: UniqueRule, text: Str) -> Text {
  if rule.key_end is some(end) { parts(text, end)[0] } else { text }
}

// This only knows ASCII, and no space but ' '.
fn transformed(transform: Transform, text: Str) -> List<Text> {
  match transform {
    :words => parts(text, " ").filter(part => part != "")
    :split(separator) => parts(text, separator)
    :upper => [text.upper_ascii()]
    :lower => [text.lower_ascii()]
    :prefix(start) => [start + text]
    :keep(wanted) => if parts(text, wanted).size > 1 { [text] } else { [] }
    :drop(unwanted) => if parts(text, unwanted).size > 1 { [] } else { [text] }
  }
}

fn parts(text: Str, separator: Str) -> List<Text> {
  at = text.find_bytes(separator) else return [text]
  [copy text[..at]] + parts(text[at + separator.size..], separator)
}
