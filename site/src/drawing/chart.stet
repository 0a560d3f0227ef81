// The whole drawing of a family: its cards, the lines between them, and the frame round it all.
import ../rules/family { Family }
import ../rules/person { Id }
import ./lanes { Lanes }
import ./layout { Card, card_height, couple_gap, lay_out, row_height }

const margin = 34
const throne_room = 56
const crown_height = 30

// A small family is drawn in a frame of at least this size, so that its cards aren't blown up.
const least_width = 640
const least_height = 340

pub data Link {
  parent: Id,
  child: Id,
  path: Text,
  start: (Int, Int),
  lane: Int?,        // Where it runs down past the rows between the two, if there are any.
  is_distant: Bool,  // It has a lane, or comes from the farther of two parents who stand apart.
}

pub data Chart { cards: Map<Id, Card>, links: List<Link>, throne_x: Int, frame: Frame }

pub data Frame { left: Int, top: Int, width: Int, height: Int }

pub fn Frame.middle(self) -> Int { @left + @width / 2 }

pub fn Chart.new(family: Family) -> Chart {
  cards = lay_out(family)
  by_id = Map.of(cards, card => (card.id, card))
  parents = cards.map(child => family.person(child.id).parents.filter_map(id => by_id.get(id)))
  var lanes = Lanes(cards, parents.filter_map(it => couple_of(it))), links = List<Link>()
  for at, child in cards { links += links_to(child, parents[at], edit lanes) }

  throne_x = (cards.filter(card => card.row == 0).map(card => card.left).min() else 0) - throne_room
  frame = frame_round(cards, links.filter_map(link => link.lane), throne_x)
  Chart { cards: by_id, links, throne_x, frame }
}

fn frame_round(cards: [Card], lanes: [Int], throne_x: Int) -> Frame {
  left = min(throne_x, (cards.map(card => card.left) + lanes).min() else 0)
  right = (cards.map(card => card.right()) + lanes).max() else 0
  bottom = cards.map(card => card.bottom()).max() else 0
  width = max(right - left + 2 * margin, least_width)
  height = max(bottom + 2 * margin, least_height)
  Frame { left: (left + right - width) / 2, top: (bottom - height) / 2, width, height }
}

// Parents who stand side by side are joined, and their lines fall together from the join.
fn links_to(child: Card, parents: [Card], edit lanes: Lanes) -> List<Link> {
  if join_of(parents) is some(x) {
    (route, lane) = route_down(x, parents[0], child, edit lanes)
    return parents.map(parent => {
      start = (x.clamp(parent.left, parent.right()), parent.top() + card_height / 2)
      path = "M{start.0} {start.1} H{x} V{parent.bottom()} {route}"
      Link { parent: parent.id, child: child.id, path, start, lane, is_distant: lane is not none }
    })
  }

  nearer = parents.min_by(it => (child.row - it.row, (child.middle() - it.middle()).abs()))?.id
  var links = List<Link>()
  for parent in parents {
    start = (parent.middle(), parent.bottom())
    (route, lane) = route_down(start.0, parent, child, edit lanes)
    path = "M{start.0} {start.1} {route}"
    is_distant = lane is not none or nearer != parent.id
    links.push(Link { parent: parent.id, child: child.id, path, start, lane, is_distant })
  }

  links
}

fn couple_of(parents: [Card]) -> (Card, Card)? {
  [one, other] = parents.sorted_by(card => card.left) else return none
  if one.row != other.row or other.left - one.right() > 4 * couple_gap { return none }
  (one, other)
}

fn join_of(parents: [Card]) -> Int? {
  (one, other) = try couple_of(parents)
  (one.right() + other.left) / 2
}

// The path from `x`, at the foot of the parent's row, and its lane. It only bends between rows.
fn route_down(x: Int, parent: Card, child: Card, edit lanes: Lanes) -> (Text, Int?) {
  if child.row == parent.row + 1 {
    return (fall(x, parent.bottom(), child.middle(), child.top()), none)
  }

  lane = lanes.reserve((x + child.middle()) / 2, parent.row + 1, child.row - 1)
  foot = child.bottom() - row_height
  into_lane = fall(x, parent.bottom(), lane, parent.top() + row_height)
  ("{into_lane} V{foot} {fall(lane, foot, child.middle(), child.top())}", lane)
}

fn fall(x: Int, y: Int, to_x: Int, to_y: Int) -> Text {
  "C{x} {y + 32} {to_x} {to_y - 32} {to_x} {to_y}"
}

// Where a crown rests: on its wearer's card, or else on the seat of the empty throne.
pub fn Chart.crown_spot(self, ruler: Id?) -> (Int, Int) {
  if ruler is some(id) and @cards.get(id) is some(card) { return (card.middle(), card.top()) }
  (@throne_x, 24)
}

pub fn card_area(card: Card) -> Frame {
  Frame { left: card.left, top: card.top(), width: card.width, height: card_height }
}

// What has to be in sight to see a crown, and whoever or whatever it rests on.
pub fn Chart.crown_area(self, ruler: Id?) -> Frame {
  seat = if ruler is some(id) and @cards.get(id) is some(card) {
    card_area(card)
  } else {
    Frame { left: @throne_x - throne_room / 2, top: 0, width: throne_room, height: card_height }
  }

  Frame { ..seat, top: seat.top - crown_height, height: seat.height + crown_height }
}
