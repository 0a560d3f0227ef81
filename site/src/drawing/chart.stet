// The whole drawing of a family: its cards, the lines between them, and the frame round it all.
import ../rules/family { Family }
import ../rules/person { Id }
import ./layout { Card, card_height, couple_gap, lay_out }

const margin = 34
const throne_room = 56
const crown_height = 30

// A small family is drawn in a frame of at least this size, so that its cards aren't blown up.
const least_width = 640
const least_height = 340

pub data Link { parent: Id, child: Id, path: Text }

pub data Chart { cards: Map<Id, Card>, links: List<Link>, throne_x: Int, frame: Frame }

pub data Frame { left: Int, top: Int, width: Int, height: Int }

pub fn Chart.new(family: Family) -> Chart {
  cards = lay_out(family)
  by_id = Map.of(cards, card => (card.id, card))
  links = cards.flat_map(child => {
    links_to(child, family.person(child.id).parents.filter_map(id => by_id.get(id)))
  })

  throne_x = (cards.filter(card => card.row == 0).map(card => card.left).min() else 0) - throne_room
  Chart { cards: by_id, links, throne_x, frame: frame_round(cards, throne_x) }
}

fn frame_round(cards: [Card], throne_x: Int) -> Frame {
  left = min(throne_x, cards.map(card => card.left).min() else 0)
  right = cards.map(card => card.right()).max() else 0
  bottom = cards.map(card => card.bottom()).max() else 0
  width = max(right - left + 2 * margin, least_width)
  height = max(bottom + 2 * margin, least_height)
  Frame { left: (left + right - width) / 2, top: (bottom - height) / 2, width, height }
}

// Parents who stand side by side are joined, and their lines fall from the join.
fn links_to(child: Card, parents: [Card]) -> List<Link> {
  join = join_of(parents)
  parents.map(parent => {
    start = match join {
      some(x) => "M{x.clamp(parent.left, parent.right())} {parent.top() + card_height / 2} H{x} V{parent.bottom()}"
      none => "M{parent.middle()} {parent.bottom()}"
    }

    path = "{start} {fall(join else parent.middle(), parent.bottom(), child)}"
    Link { parent: parent.id, child: child.id, path }
  })
}

fn join_of(parents: [Card]) -> Int? {
  [one, other] = parents.sorted_by(card => card.left) else return none
  if one.row != other.row or other.left - one.right() > 4 * couple_gap { return none }
  (one.right() + other.left) / 2
}

fn fall(x: Int, y: Int, child: Card) -> Text {
  "C{x} {y + 32} {child.middle()} {child.top() - 32} {child.middle()} {child.top()}"
}

// Where a crown rests: on its wearer's card, or else on the seat of the empty throne.
pub fn Chart.crown_spot(self, ruler: Id?) -> (Int, Int) {
  if ruler is some(id) and @cards.get(id) is some(card) { return (card.middle(), card.top()) }
  (@throne_x, 24)
}

pub fn card_area(card: Card) -> Frame {
  Frame { left: card.left, top: card.top(), width: card.width, height: card_height }
}

// What has to be in sight to see a crown, and whoever or whatever it rests on.
pub fn Chart.crown_area(self, ruler: Id?) -> Frame {
  seat = if ruler is some(id) and @cards.get(id) is some(card) {
    card_area(card)
  } else {
    Frame { left: @throne_x - throne_room / 2, top: 0, width: throne_room, height: card_height }
  }

  Frame { ..seat, top: seat.top - crown_height, height: seat.height + crown_height }
}
