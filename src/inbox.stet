// Lets each message in at most once, and answers a tracker that asks whether one ever came.
import ./protocol { Descendant, Letter, MessageId }

pub type Status = arrived | refused

pub type Inbox { pub readonly statuses: Map<MessageId, Status> = Map() }
  // An answer is never taken back.
  claim every method {
    every id, status in old @statuses { @statuses.get(id) == status }
  }

pub fn Inbox.new() -> Inbox {
  claim result.statuses.is_empty()

  Inbox {}
}

// This message has come, and nothing else is new.
pub spec fn Inbox.has_received(self, was: Inbox, id: MessageId) -> Bool {
  @statuses.get(id) == (was.statuses.get(id) else :arrived) and @is_same_but_for(was, id)
}

spec fn Inbox.is_same_but_for(self, was: Inbox, id: MessageId) -> Bool {
  every other: MessageId {
    other == id or @statuses.get(other) == was.statuses.get(other)
  }
}

// Returns whether the message should be processed.
pub fn Inbox.accept(edit self, id: MessageId) -> Bool {
  claim result == not (old @statuses).has(id)
  claim @has_received(old self, id)

  if @statuses.has(id) { return false }
  @statuses[id] = :arrived
  true
}

// Each family of a joined message asks separately, and each has to get the same answer.
pub fn Inbox.on_inquiry(edit self, message: Descendant) -> List<Letter> {
  claim if (old @statuses).get(message.id) == :arrived {
    result.is_empty()
  } else {
    result == [Letter.missing(message)] and @statuses.get(message.id) == :refused
  }

  claim @is_same_but_for(old self, message.id)

  match @statuses.get_or_insert(message.id, :refused) {
    :arrived => []
    :refused => [:missing(message)]
  }
}
