// Finds a way down for each line that has to pass whole rows, clear of their cards and of the
// other such lines.
import ./layout { Card }

// A line just fits between two branches, and never between a couple.
const card_clearance = 9
const line_clearance = 7

// A line in these rows can run along either edge of this, but not between them.
data Block { left: Int, right: Int, first_row: Int, last_row: Int }

pub type Lanes { blocks: List<Block> }  // The leftmost is first.

// Each of `couples` is two cards that are joined, from left to right.
pub fn Lanes.new(cards: [Card], couples: [(Card, Card)]) -> Lanes {
  blocks = cards.map(card => block_from(card, card)) + couples.map(it => block_from(it.0, it.1))
  Lanes { blocks: blocks.sorted_by(block => block.left) }
}

fn block_from(first: Card, last: Card) -> Block {
  Block {
    left: first.left - card_clearance,
    right: last.right() + card_clearance,
    first_row: first.row,
    last_row: first.row,
  }
}

// Returns the nearest place to `wanted` that's free in all these rows, which is then taken.
pub fn Lanes.reserve(edit self, wanted: Int, first_row: Int, last_row: Int) -> Int {
  // These are the edges of the latest run of blocks that overlap.
  var left = Int.min_value(), right = Int.min_value()
  for block in @blocks {
    if block.last_row < first_row or last_row < block.first_row { continue }
    if block.left >= max(right, wanted) { break }
    if block.left >= right { left = block.left }
    right = max(right, block.right)
  }

  x = if right <= wanted { wanted } else if wanted - left < right - wanted { left } else { right }
  lane = Block { left: x - line_clearance, right: x + line_clearance, first_row, last_row }
  @blocks.insert(@blocks.partition_point(block => block.left < lane.left), lane)
  x
}
