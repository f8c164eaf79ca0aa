// Tells the first message with each key from its duplicates, at a worker's `unique` stages. A
// worker keeps all of this on disk, or a duplicate would get through after each death.
import ./pipeline { Separator }
import ./protocol { Payload, Piece }

pub data UniqueRule { key_end: Separator? = none }

// The key is the text before `key_end`. Unlike at a join, a rule with none goes by the whole text.
pub fn UniqueRule.key(self, text: Str) -> Text {
  key_end = @key_end else return text
  text.cut_text(key_end).0
}

// It saves which piece came first, and not just that the key was seen. Otherwise a replay of that
// piece would be dropped as its own duplicate, and an output that was lost would never be written.
pub type Deduplicator {
  firsts: Map<StageKey, Piece> = Map(),
  pub readonly answers: ProofOnly<List<Answer>> = proof_only([]),
}
  claim every key: StageKey { @firsts.get(key) == first_with(@answers, key) }
  claim every answer in @answers {
    answer.is_passed == (@firsts.get(answer.key) == answer.piece)
  }
  // No two pieces get through with one key, and no replay loses a piece that got through before.
  claim every passed in @answers {
    every other in @answers {
      if passed.is_passed and other.key == passed.key {
        other.is_passed == (other.piece == passed.piece)
      }
    }
  }
  // Nothing is dropped unless another piece with its key has got through.
  claim every answer in @answers {
    any passed in @answers { passed.is_passed and passed.key == answer.key }
  }

pub data StageKey { stage: Size, key: Text }
pub data Answer { key: StageKey, piece: Piece, is_passed: Bool }

spec fn first_with(answers: [Answer], key: StageKey) -> Piece? {
  claim if result is some(piece) {
    any answer in answers { answer.key == key and answer.piece == piece }
  }

  last = answers.last() else return none
  first_with(answers[..answers.size - 1], key) else if last.key == key { last.piece } else { none }
}

pub fn Deduplicator.new() -> Deduplicator {
  claim result.answers.size == 0

  Deduplicator {}
}

// This payload is the only one that has been answered since `was`. It was passed on exactly if its
// piece is the first that came to this stage with its key.
pub spec fn Deduplicator.has_answered(
  self,
  was: Deduplicator,
  payload: Payload,
  stage: Size,
  rule: UniqueRule,
  is_passed: Bool,
) -> Bool {
  key = StageKey { stage, key: rule.key(payload.text) }
  @answers == was.answers + [Answer { key, piece: payload.piece, is_passed }]
    and is_passed == (first_with(was.answers, key) is not some(first) or first == payload.piece)
}

// Returns whether this piece should be passed on.
pub fn Deduplicator.admit(edit self, payload: Payload, stage: Size, rule: UniqueRule) -> Bool {
  claim @has_answered(old self, payload, stage, rule, result)

  key = StageKey { stage, key: rule.key(payload.text) }
  is_passed = @firsts.get_or_insert(key, payload.piece) == payload.piece
  @answers = proof_only(@answers + [Answer { key, piece: payload.piece, is_passed }])
  is_passed
}
