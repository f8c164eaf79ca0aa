// Tells the first message with each key from its duplicates, at a worker's `unique` stages. A
// worker keeps all of this on disk, or a duplicate would get through after each death.
import ./protocol { Payload, Piece }

// It saves which piece came first, and not just that the key was seen. Otherwise a replay of that
// piece would be dropped as its own duplicate, and an output that was lost would never be written.
pub type Deduplicator { pub readonly firsts: Map<StageKey, Piece> = Map() }

pub data StageKey { stage: Size, key: Text }

pub fn Deduplicator.new() -> Deduplicator { Deduplicator {} }

// Returns whether this piece should be passed on.
pub fn Deduplicator.admit(edit self, payload: Payload, stage: Size) -> Bool {
  @firsts.get_or_insert(StageKey { stage, key: payload.text }, payload.piece) == payload.piece
}
