// A tracker's account of one attempt: which of its messages have finished, and which are still
// open.
//
// It keeps sets of ids. A counter or an XOR of the ids would be smaller, but a repeated report
// would corrupt either one, and neither could say which worker holds what's left.
import ./protocol { Attempt, MessageId, Report, root }

pub type Family {
  pub readonly attempt: Attempt,
  pub readonly open: Set<MessageId>,
  finished: Set<MessageId>,
  pub readonly heard: ProofOnly<List<Report>>,
}
  // Only this attempt's own reports count toward it.
  claim every report in @heard { report.attempt == @attempt }
  claim every id: MessageId { @finished.has(id) == is_finished(@heard, id) }
  // What's open depends on which reports were heard, and not on their order or how often they came.
  claim every id: MessageId {
    @open.has(id) == (is_created(@heard, id) and not is_finished(@heard, id))
  }

pub spec fn is_created(reports: [Report], id: MessageId) -> Bool {
  id == root or any report in reports { report.created.has(id) }
}

pub spec fn is_finished(reports: [Report], id: MessageId) -> Bool {
  any report in reports { report.finished == id }
}

// The root has finished, and so has every message that a report names as a child.
pub spec fn is_all_finished(reports: [Report]) -> Bool {
  is_finished(reports, root) and every report in reports {
    every child in report.created { is_finished(reports, child) }
  }
}

pub fn Family.new(attempt: Attempt) -> Family {
  claim result.attempt == attempt and result.heard.size == 0

  Family { attempt, open: Set.of([root]), finished: Set(), heard: proof_only([]) }
}

pub fn Family.record(edit self, report: Report) {
  proved require report.attempt == @attempt
  claim @attempt == old @attempt and @heard == old @heard + [report]

  @finished.add(report.finished)
  @open.swap_remove(report.finished)
  for at, child in report.created {
    invariant every id: MessageId {
      @open.has(id)
        == (((old @open).has(id) or report.created[..at].has(id)) and not @finished.has(id))
    }

    // A child's own report may have overtaken this one.
    if not @finished.has(child) { @open.add(child) }
  }

  @heard = proof_only(@heard + [report])
  prove every id: MessageId {
    is_created(@heard, id) == (is_created(old @heard, id) or report.created.has(id))
  }
}

pub fn Family.is_complete(self) -> Bool {
  claim result == is_all_finished(@heard)

  @open.is_empty()
}

// A complete family has no unfinished descendant, however deep, even one that the tracker has never
// heard of. `births` has each parent and child as they really were, and `line` is any line of
// descent from the root. It's assumed that a report leaves out none of its message's children.
pub proof fn no_descendant_is_unfinished(
  family: Family,
  births: [(MessageId, MessageId)],
  line: [MessageId],
) {
  require family.is_complete()
  require every report in family.heard {
    every birth in births {
      if birth.0 == report.finished { report.created.has(birth.1) }
    }
  }

  require line.size > 0 and line[0] == root
  require every at in 1..line.size { births.has((line[at - 1], line[at])) }

  claim is_finished(family.heard, line[line.size - 1])

  if line.size > 1 {
    no_descendant_is_unfinished(family, births, line[..line.size - 1])
  }
}
