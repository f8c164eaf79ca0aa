// The groups that a worker has joined. It keeps them on disk. Without that, a replayed message
// could be grouped with new partners, and reach the outputs a second time.
import ./protocol { Piece }

pub type Journal {
  pub readonly group_of: Map<Piece, Size> = Map(),
  pub readonly texts: List<Text> = [],  // Each group's joined text.
}
  claim every _, group in @group_of { group < @texts.size }
  claim every method { @keeps(old self) }

// No piece has moved to a second group, and no group's text has changed.
pub spec fn Journal.keeps(self, earlier: Journal) -> Bool {
  earlier.texts.is_prefix_of(@texts) and every piece: Piece {
    if earlier.group_of.get(piece) is some(group) { @group_of.get(piece) == group }
  }
}

pub fn Journal.new() -> Journal { Journal {} }

// Returns the new group's number.
pub fn Journal.record(edit self, members: [Piece], take text: Text) -> Size {
  require members.all(piece => not @group_of.has(piece))
  claim result == old @texts.size and @texts == old @texts + [old text]
  claim every piece in members { @group_of.get(piece) == result }
  claim every piece: Piece {
    members.has(piece) or @group_of.get(piece) == (old @group_of).get(piece)
  }

  group = @texts.size
  @texts.push(text)
  for piece in members { @group_of[piece] = group }

  group
}
