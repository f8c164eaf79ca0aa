// Gathers the messages at a worker's joins into groups.
import ./journal { Journal }
import ./network { Ticks }
import ./pipeline { Separator }
import ./protocol { Attempt, Message, MessageId, Piece }
import ./step { is_in_family }

pub type GroupSize = Int where it >= 2

// Joins `size` messages that have the same key, or fewer once the first has waited `wait` ticks.
pub data JoinRule { size: GroupSize, key_end: Separator? = none, wait: Ticks? = none }

// The key is the text before `key_end`. If the rule has none, all messages have the same key.
pub fn JoinRule.key(self, text: Str) -> Text {
  key_end = @key_end else return ""
  text.cut_text(key_end).0
}

pub data BatchKey { stage: Size, key: Text }

// Names one batch, so that its alarm can't close a later one that has the same key.
pub data BatchId { key: BatchKey, opened_by: MessageId }

// A group that's still filling. A piece counts once, however many attempts have brought it.
type Batch { messages: List<Message> = [], texts: Map<Piece, Text> = Map() }

pub data Joined { parts: List<Message>, group: Size, text: Text }

pub type Answer =
  | opened(BatchId)  // It waits, as the first of its batch.
  | held             // It waits with others.
  | joined(Joined)
  | rebuilt(Joined)  // An earlier attempt's copy of it was joined, so it needs no partners.
  | already_joined   // The same, and each of its families has that joined message already.

pub type Joiner {
  pub readonly journal: Journal = Journal.new(),
  batches: Map<BatchKey, Batch> = Map(),
  // The attempts that each group has been sent to. Without this, a replay that brought back n parts
  // of one group would rebuild it n times, and each later join would multiply that.
  served: Map<Size, Set<Attempt>> = Map(),
}
  claim every _, batch in @batches {
    every piece: Piece { batch.texts.has(piece) == has_piece(batch.messages, piece) }
  }
  claim every method { @journal.keeps(old @journal) }

spec fn has_piece(messages: [Message], piece: Piece) -> Bool {
  any message in messages { message.payload.piece == piece }
}

pub fn Joiner.new() -> Joiner { Joiner {} }

// This compares whole values, so it also covers any field that's added later.
pub spec fn Joiner.knows_only(self, journal: Journal) -> Bool {
  identical(self, Joiner { journal })
}

spec fn Joiner.waiting(self, key: BatchKey) -> [Message] {
  if @batches.get(key) is some(batch) { batch.messages } else { [] }
}

spec fn Joiner.has_served(self, group: Size, attempt: Attempt) -> Bool {
  @served.get(group) is some(served) and served.has(attempt)
}

// The journal has this group's text, and has each of its parts in it.
spec fn Joiner.has_saved(self, joined: Joined) -> Bool {
  @journal.texts.get(joined.group) == joined.text
    and every part in joined.parts { @journal.group_of.get(part.payload.piece) == joined.group }
}

spec fn Joined.serves(self, group: Size, attempt: Attempt) -> Bool {
  @group == group and is_in_family(@parts, attempt)
}

// Forgets all that isn't on disk.
pub fn Joiner.restart(edit self) {
  claim @knows_only(old @journal)

  proof maps_go_by_entries()
  @batches.clear()
  @served.clear()
}

pub fn Joiner.offer(edit self, message: Message, stage: Size, rule: JoinRule) -> Answer {
  spec own = BatchKey { stage, key: rule.key(message.payload.text) }
  spec earlier_group = old @journal.group_of.get(message.payload.piece)
  spec gathered = (old self).waiting(own) + [message]

  // A piece that has been joined gets the same group again, and never waits for new partners. A new
  // one waits, or is joined with all that were waiting.
  claim match result {
    :opened(_) | :held => earlier_group is none and identical(@waiting(own), gathered)
    :joined(joined) =>
      earlier_group is none and identical(joined.parts, gathered) and @waiting(own).size == 0
    :rebuilt(joined) => earlier_group == joined.group and identical(joined.parts, [message])
    :already_joined => earlier_group is some(group)
      and every attempt in message.families { (old self).has_served(group, attempt) }
  }

  claim if result is :joined(joined) | :rebuilt(joined) { @has_saved(joined) }

  // No piece gets into the journal without being joined, or it would be taken for one that had.
  claim every piece: Piece {
    @journal.group_of.has(piece)
      == ((old @journal).group_of.has(piece)
        or (result is :joined(joined) and has_piece(joined.parts, piece)))
  }

  claim every key: BatchKey {
    (key == own and earlier_group is none) or identical(@waiting(key), (old self).waiting(key))
  }

  // A family only counts as served once a message of its own has gone into the group.
  claim every group: Size, attempt: Attempt {
    @has_served(group, attempt)
      == ((old self).has_served(group, attempt)
        or (result is :joined(joined) | :rebuilt(joined) and joined.serves(group, attempt)))
  }

  payload = message.payload
  if @journal.group_of.get(payload.piece) is some(group) {
    if @served.get(group) is some(served) and served.has_all(message.families) {
      return :already_joined
    }

    return :rebuilt(@serve(group, [message]))
  }

  key = BatchKey { stage, key: rule.key(payload.text) }
  edit batch = @batches.get_or_insert(key, Batch {})
  batch.messages.push(message)
  batch.texts[payload.piece] = payload.text
  if batch.texts.size == rule.size { return :joined(@close(key)) }
  if batch.messages.size == 1 { :opened(BatchId { key, opened_by: message.id }) } else { :held }
}

// Joins whatever the batch has, unless it has filled up in the meantime.
pub fn Joiner.on_wait_over(edit self, id: BatchId) -> Joined? {
  claim if result is some(joined) {
    identical(joined.parts, (old self).waiting(id.key)) and @has_saved(joined)
  }

  claim every piece: Piece {
    @journal.group_of.has(piece)
      == ((old @journal).group_of.has(piece)
        or (result is some(joined) and has_piece(joined.parts, piece)))
  }

  claim every key: BatchKey {
    if result is not none and key == id.key {
      @waiting(key).size == 0
    } else {
      identical(@waiting(key), (old self).waiting(key))
    }
  }

  claim every group: Size, attempt: Attempt {
    @has_served(group, attempt)
      == ((old self).has_served(group, attempt)
        or (result is some(joined) and joined.serves(group, attempt)))
  }

  batch = try @batches.get(id.key)
  if batch.messages[0].id == id.opened_by { @close(id.key) } else { none }
}

fn Joiner.close(edit self, key: BatchKey) -> Joined {
  Batch { messages, texts } = @batches.swap_remove(key) else panic("only an open batch is closed")

  // Sorting keeps the order of arrival out of the text.
  group = @journal.record(texts.keys(), texts.values().sorted().join("+"))
  @serve(group, messages)
}

fn Joiner.serve(edit self, group: Size, take parts: List<Message>) -> Joined {
  claim every other: Size, attempt: Attempt {
    @has_served(other, attempt)
      == ((old self).has_served(other, attempt) or result.serves(other, attempt))
  }

  edit served = @served.get_or_insert(group, Set())
  for at, part in parts {
    invariant every attempt: Attempt {
      served.has(attempt)
        == ((old self).has_served(group, attempt) or is_in_family(parts[..at], attempt))
    }

    served.add_all(part.families)
  }

  Joined { parts, group, text: @journal.texts[group] }
}
