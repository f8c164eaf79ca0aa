// One piece of work by a worker or the sink, and the letters that it leads to.
import ./dispatcher { Dispatcher }
import ./pipeline { Pipeline }
import ./protocol { Attempt, Descendant, Letter, Message, Payload, Report }
import ./roster { Roster }

pub type Outcome =
  | transformed
  | joined
  | rebuilt
  | already_joined
  | duplicate
  | written
  | already_written
  | failed

pub type Step {
  pub readonly outcome: Outcome,
  pub readonly finished: List<Message>,  // What it used up, even if that failed.
  pub readonly created: List<Message>,
}
  // A message belongs to every family of every message that it was made from, and to no other.
  claim every child in @created {
    every attempt: Attempt {
      child.families.has(attempt) == is_in_family(@finished, attempt)
    }
  }

pub spec fn is_in_family(messages: [Message], attempt: Attempt) -> Bool {
  any message in messages { message.families.has(attempt) }
}

pub fn Step.childless(outcome: Outcome, message: Message) -> Step {
  Step { outcome, finished: [message], created: [] }
}

pub fn Step.new(
  outcome: Outcome,
  finished: [Message],
  children: [Payload],
  edit dispatcher: Dispatcher,
  pipeline: Pipeline,
  roster: Roster,
) -> Step {
  claim result.outcome == outcome and identical(result.finished, finished)
  claim result.created.map(child => child.payload) == children

  var families = Set<Attempt>()
  for parent in finished { families.add_all(parent.families) }
  created = children.map(child => dispatcher.address(child, families, pipeline, roster))
  Step { outcome, finished, created }
}

pub fn Step.reports(self) -> List<Report> {
  // Each family of each finished message gets a report.
  claim every parent in @finished {
    every attempt in parent.families {
      any report in result { report.attempt == attempt and report.finished == parent.id }
    }
  }

  // No report is about anything else, and none leaves out a child.
  claim every report in result {
    any parent in @finished {
      parent.id == report.finished and parent.families.has(report.attempt)
    }
  }

  claim every report in result { report.created == @created.map(child => child.id) }

  created = @created.map(child => child.id)
  @finished.flat_map(parent => parent.families.keys()
    .map(attempt => Report { attempt, finished: parent.id, created }))
}

pub fn Step.letters(self) -> List<Letter> {
  // Each child is sent, and each family of each message hears that it finished, or that it failed.
  claim every child in @created { result.has(:message(child)) }
  claim every parent in @finished {
    every attempt in parent.families {
      if @outcome == :failed {
        result.has(:message_failed(Descendant { attempt, id: parent.id }))
      } else {
        any letter in result {
          letter is :report(report) and report.attempt == attempt and report.finished == parent.id
        }
      }
    }
  }

  // Nothing else is sent, and no report leaves out a child. A failed message is never reported as
  // finished, so no order of arrival can complete its attempts.
  claim every letter in result {
    match letter {
      :message(child) => @created.has(child)
      :report(report) => @outcome != :failed
        and report.created == @created.map(child => child.id)
        and any parent in @finished {
          parent.id == report.finished and parent.families.has(report.attempt)
        }
      :message_failed(message) => @outcome == :failed and any parent in @finished {
        parent.id == message.id and parent.families.has(message.attempt)
      }
      else => false
    }
  }

  news = @reports().map(report => if @outcome == :failed {
    Letter.message_failed(Descendant { attempt: report.attempt, id: report.finished })
  } else {
    Letter.report(report)
  })

  @created.map(child => Letter.message(child)) + news
}
