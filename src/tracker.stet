// A tracker follows the families of some of the inputs, and tells the source when each has
// finished, failed or lost a message. It keeps everything in memory, and uses no timeouts, so slow
// work is never mistaken for lost work.
import ./family { Family, is_all_finished, is_finished }
import ./protocol { Attempt, Descendant, Letter, MessageId, Report }
import ./roster { Roster }

pub type Tracker {
  families: Map<Attempt, Family> = Map(),
  // Attempts whose verdict has been sent. Without this, a late report would open a family again.
  decided: Set<Attempt> = Set(),
  // The messages that it has asked after. Once is enough, since the link repeats the question until
  // the holder has it, and if the holder dies, the family is replayed anyway.
  asked: Set<Descendant> = Set(),
}
  claim every attempt, family in @families {
    family.attempt == attempt and not @decided.has(attempt)
  }
  // A verdict is never forgotten.
  claim every method { @decided.has_all(old @decided) }

pub fn Tracker.new() -> Tracker { Tracker {} }

spec fn Tracker.heard(self, attempt: Attempt) -> [Report] {
  if @families.get(attempt) is some(family) { family.heard } else { [] }
}

spec fn Tracker.is_open(self, message: Descendant) -> Bool {
  @families.get(message.attempt) is some(family) and family.open.has(message.id)
}

// All that the tracker knows of this attempt is as it was.
spec fn Tracker.is_unchanged(self, was: Tracker, attempt: Attempt) -> Bool {
  identical(@families.get(attempt), was.families.get(attempt))
    and @decided.has(attempt) == was.decided.has(attempt)
}

spec fn asks_for_replay(letters: [Letter], attempt: Attempt) -> Bool {
  any letter in letters { letter is :replay(lost) and lost.attempt == attempt }
}

// A message only counts as asked after if it has had an inquiry, and then it gets no other.
spec fn Tracker.asks_once(self, was: Tracker, letters: [Letter]) -> Bool {
  every message: Descendant {
    if letters.has(:inquiry(message)) {
      @asked.has(message) and not was.asked.has(message)
    } else {
      @asked.has(message) == was.asked.has(message)
    }
  }
}

pub fn Tracker.on_report(edit self, report: Report, roster: Roster) -> List<Letter> {
  // An attempt is completed exactly when its own reports show that everything has finished.
  claim every attempt: Attempt {
    result.has(:complete(attempt))
      == (attempt == report.attempt
        and not (old @decided).has(attempt)
        and is_all_finished((old self).heard(attempt) + [report]))
  }

  // Until an attempt has its verdict, each report on it is kept.
  claim @decided.has(report.attempt)
    or @heard(report.attempt) == (old self).heard(report.attempt) + [report]
  claim if @decided.has(report.attempt) and not (old @decided).has(report.attempt) {
    result.has(:complete(report.attempt)) or asks_for_replay(result, report.attempt)
  }

  // No family is left to wait for a child whose worker is known to be dead.
  claim every id in report.created {
    not (@is_open(Descendant { attempt: report.attempt, id }) and roster.is_dead(id.holder))
  }

  // Nor for one whose maker is, without asking whether it arrived.
  claim every id in report.created {
    child = Descendant { attempt: report.attempt, id }
    if @is_open(child) and roster.is_dead(id.maker) { @asked.has(child) }
  }

  // It asks after no other, since an inquiry makes a holder refuse a message that's on its way.
  claim every letter in result {
    if letter is :inquiry(message) { @is_open(message) and roster.is_dead(message.id.maker) }
  }

  claim @asks_once(old self, result)

  // A report has no effect on any other attempt, whether of the same input or of another.
  claim every other: Attempt { other == report.attempt or @is_unchanged(old self, other) }

  // It only causes a replay for a child that's unfinished, and on a dead worker.
  claim every letter in result {
    if letter is :replay(lost) {
      lost.attempt == report.attempt
        and report.created.has(lost.id)
        and not is_finished((old self).heard(report.attempt) + [report], lost.id)
        and roster.is_dead(lost.id.holder)
    }
  }

  claim every letter in result { letter is not :attempt_failed(_) }

  // An attempt gets one verdict.
  claim if (old @decided).has(report.attempt) { result.is_empty() }
  claim if result.has(:complete(report.attempt)) or asks_for_replay(result, report.attempt) {
    @decided.has(report.attempt)
  }

  attempt = report.attempt
  if @decided.has(attempt) { return [] }
  edit family = @families.get_or_insert(attempt, Family.new(attempt))
  family.record(report)
  if family.is_complete() {
    @decide(attempt)
    return [:complete(attempt)]
  }

  // A child may have been sent to a worker whose death this tracker has already dealt with.
  open_children = report.created.filter(child => family.open.has(child))
  letters = assess(attempt, open_children, @asked, roster)
  @carry_out(letters)
  letters
}

// Call this once the roster shows a new death.
pub fn Tracker.on_death(edit self, roster: Roster) -> List<Letter> {
  // Each family with an open message on a dead worker is replayed.
  claim every attempt, family in old @families {
    if any id in family.open { roster.is_dead(id.holder) } { asks_for_replay(result, attempt) }
  }

  // No other family is.
  claim every letter in result {
    if letter is :replay(lost) { (old self).is_open(lost) and roster.is_dead(lost.id.holder) }
  }

  claim every letter in result { letter is not :complete(_) | :attempt_failed(_) }

  // A family that's replayed is closed, and all the others are kept as they were.
  claim every attempt: Attempt {
    if asks_for_replay(result, attempt) {
      @decided.has(attempt)
    } else {
      @is_unchanged(old self, attempt)
    }
  }

  // In those, it asks after each open message whose maker has died, unless it has already.
  claim every attempt, family in @families {
    every id in family.open {
      if roster.is_dead(id.maker) { @asked.has(Descendant { attempt, id }) }
    }
  }

  // It asks after no other.
  claim every letter in result {
    if letter is :inquiry(message) {
      (old self).is_open(message) and roster.is_dead(message.id.maker)
    }
  }

  claim @asks_once(old self, result)

  var letters = List<Letter>()
  for attempt, family in @families {
    invariant every done, was in @families {
      _rest.has(done) or asks_for_replay(letters, done) or every id in was.open {
        message = Descendant { attempt: done, id }
        if roster.is_dead(id.maker) { @asked.has(message) or letters.has(:inquiry(message)) }
      }
    }

    letters.append(assess(attempt, family.open.keys(), @asked, roster))
  }

  @carry_out(letters)
  letters
}

pub fn Tracker.on_missing(edit self, message: Descendant) -> List<Letter> {
  claim result == if (old self).is_open(message) { [Letter.replay(message)] } else { [] }
  claim @asks_once(old self, result)
  claim every attempt: Attempt {
    if asks_for_replay(result, attempt) {
      @decided.has(attempt)
    } else {
      @is_unchanged(old self, attempt)
    }
  }

  family = @families.get(message.attempt) else return []
  if not family.open.has(message.id) { return [] }
  @decide(message.attempt)
  [:replay(message)]
}

// This doesn't wait for the report that names the message as a child, which may come later.
pub fn Tracker.on_message_failed(edit self, message: Descendant) -> List<Letter> {
  // An attempt gets one verdict, so it's never completed after this.
  claim result
    == if (old @decided).has(message.attempt) { [] } else { [Letter.attempt_failed(message)] }
  claim @decided.has(message.attempt)
  claim every other: Attempt { other == message.attempt or @is_unchanged(old self, other) }
  claim @asks_once(old self, result)

  if @decided.has(message.attempt) { return [] }
  @decide(message.attempt)
  [:attempt_failed(message)]
}

// Closes each attempt that these letters ask to replay, and remembers their inquiries.
fn Tracker.carry_out(edit self, letters: [Letter]) {
  claim every message: Descendant {
    @asked.has(message) == ((old @asked).has(message) or letters.has(:inquiry(message)))
  }

  claim every attempt: Attempt {
    if asks_for_replay(letters, attempt) {
      @decided.has(attempt)
    } else {
      @is_unchanged(old self, attempt)
    }
  }

  for letter in letters {
    if letter is :replay(lost) { @decide(lost.attempt) }
    if letter is :inquiry(message) { @asked.add(message) }
  }
}

fn Tracker.decide(edit self, attempt: Attempt) {
  @families.swap_remove(attempt)
  @decided.add(attempt)
}

// Decides what the known deaths mean for some of an attempt's open messages.
fn assess(
  attempt: Attempt,
  open: [MessageId],
  asked: Set<Descendant>,
  roster: Roster,
) -> List<Letter> {
  claim if any id in open { roster.is_dead(id.holder) } { asks_for_replay(result, attempt) }
  claim asks_for_replay(result, attempt) or every id in open {
    message = Descendant { attempt, id }
    if roster.is_dead(id.maker) { asked.has(message) or result.has(:inquiry(message)) }
  }

  claim every letter in result {
    match letter {
      :replay(lost) =>
        lost.attempt == attempt and open.has(lost.id) and roster.is_dead(lost.id.holder)
      :inquiry(message) => message.attempt == attempt
        and open.has(message.id)
        and roster.is_dead(message.id.maker)
        and not asked.has(message)
        and not asks_for_replay(result, attempt)
      else => false
    }
  }

  if open.first_where(id => roster.is_dead(id.holder)) is some(id) {
    return [:replay(Descendant { attempt, id })]
  }

  // If a message's maker has died, nobody will send it again. It may well have arrived, though, and
  // only its holder knows.
  open
    .map(id => Descendant { attempt, id })
    .filter(message => roster.is_dead(message.id.maker) and not asked.has(message))
    .map(message => Letter.inquiry(message))
}
