// Tells the first message with each key from its duplicates, at a worker's `unique` stages. A
// worker keeps all of this on disk, or a duplicate would get through after each death.
import ./pipeline { Separator }
import ./protocol { Payload, Piece }

pub data UniqueRule { key_end: Separator? = none }

// The key is the text before `key_end`. Unlike at a join, a rule with none goes by the whole text.
pub fn UniqueRule.key(self, text: Str) -> Text {
  key_end = @key_end else return text
  text.cut_text(key_end).0
}

// It saves which piece came first, and not just that the key was seen. Otherwise a replay of that
// piece would be dropped as its own duplicate, and an output that was lost would never be written.
pub type Deduplicator { pub readonly firsts: Map<StageKey, Piece> = Map() }

pub data StageKey { stage: Size, key: Text }

pub fn Deduplicator.new() -> Deduplicator { Deduplicator {} }

// Returns whether this piece should be passed on.
pub fn Deduplicator.admit(edit self, payload: Payload, stage: Size, rule: UniqueRule) -> Bool {
  key = StageKey { stage, key: rule.key(payload.text) }
  @firsts.get_or_insert(key, payload.piece) == payload.piece
}
