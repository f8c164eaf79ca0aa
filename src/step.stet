// One piece of work by a worker or the sink, and the letters that it leads to.
import ./protocol { Attempt, Letter, Message, MessageId, Report }

pub type Outcome = transformed | written | already_written

pub data Step { outcome: Outcome, finished: List<Message>, created: List<Message> = [] }

// One report for each family of each message that finished.
pub fn Step.reports(self) -> List<Report> {
  // No report leaves out a child, and none is about a message that hasn't finished.
  claim every report in result {
    @finished.any(parent => parent.id == report.finished) and every child in @created {
      if child.families.has(report.attempt) { report.created.has(child.id) }
    }
  }

  var reports = List<Report>()
  for parent in @finished {
    for attempt in parent.families {
      reports.push(Report { attempt, finished: parent.id, created: @children_in(attempt) })
    }
  }

  reports
}

fn Step.children_in(self, attempt: Attempt) -> List<MessageId> {
  @created.filter(child => child.families.has(attempt)).map(child => child.id)
}

pub fn Step.letters(self) -> List<Letter> {
  @created.map(child => Letter.message(child)) + @reports().map(report => Letter.report(report))
}
