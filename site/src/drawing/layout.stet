// Places a card for each person, with a row for each generation. A family isn't a true tree, since
// branches can join. So each person hangs beneath one parent, and a consort stands beside them.
import ../rules/family { Family }
import ../rules/person { Id, Person }

pub const card_height = 46
pub const row_height = 86
pub const couple_gap = 14
const branch_gap = 18

// On a card, the arms are on the left of the text, and a gap is on its right.
pub const text_left = 41
const text_gap = 7
pub const text_margins = text_left + text_gap

pub data Card { key id: Id, row: Int, left: Int, width: Int }

pub fn Card.right(self) -> Int { @left + @width }
pub fn Card.middle(self) -> Int { @left + @width / 2 }
pub fn Card.top(self) -> Int { @row * row_height }
pub fn Card.bottom(self) -> Int { @top() + card_height }

type Plan {
  family: Family,
  rows: Map<Id, Int>,
  beneath: Map<Id, List<Id>> = Map(),
  beside: Map<Id, List<Id>> = Map(),
  roots: List<Id> = [],
}

pub fn lay_out(family: Family) -> List<Card> {
  plan = Plan(family)

  // The youngest come first, so that each branch is ready when its parent needs it. This doesn't
  // recurse, since a file can have more generations than the stack has room for.
  var branches = Map<Id, List<Card>>()
  for id in reverse family.people.keys() {
    branch = plan.branch(id, edit branches)
    branches[id] = branch
  }

  side_by_side(plan.roots, edit branches)
}

fn Plan.new(family: Family) -> Plan {
  var plan = Plan { family, rows: rows_of(family) }
  for id, _ in family.people {
    if plan.main_parent(id) is some(parent) { plan.beneath.get_or_insert(parent, []).push(id) }
  }

  for id, person in family.people {
    if not person.parents.is_empty() { continue }
    if plan.partner_of(id) is some(partner) {
      plan.beside.get_or_insert(partner, []).push(id)
    } else {
      plan.roots.push(id)
    }
  }

  plan
}

// Everyone is below their parents. Those who married in are then brought down to their children.
fn rows_of(family: Family) -> Map<Id, Int> {
  var rows = Map<Id, Int>()
  for id, person in family.people {
    rows[id] = (person.parents.filter_map(parent => rows.get(parent)).max() else -1) + 1
  }

  for id in reverse family.people.keys() {
    if family.blood.has(id) and not family.is_founder(id) { continue }
    highest_child = family.children(id).filter_map(child => rows.get(child)).min() else continue
    rows[id] = highest_child - 1
  }

  rows
}

fn Plan.row(self, id: Id) -> Int { @rows.get(id) else panic("everyone has a row") }

// The parent to hang beneath: one of the blood if there is one, and then the nearer.
fn Plan.main_parent(self, id: Id) -> Id? {
  @family.person(id).parents
    .min_by(parent => (not @family.blood.has(parent), -@row(parent), parent))
}

// Whom this person stands beside, if they have no branch of their own.
fn Plan.partner_of(self, id: Id) -> Id? {
  if @beneath.has(id) { return none }
  partners = @family.children(id).filter_map(child => @main_parent(child))
  partners.first_where(partner => @row(partner) == @row(id))
}

// The cards for `head` and their consorts, centered over those of their children's branches.
fn Plan.branch(self, head: Id, edit branches: Map<Id, List<Card>>) -> List<Card> {
  children: List<Id> = @beneath.get(head) else []
  cards = side_by_side(children, edit branches)
  household = @household(head)
  shifted(household, center(cards.filter(card => children.has(card.id))) - center(household))
    + cards
}

// Someone who has several consorts stands between the first two.
fn Plan.household(self, head: Id) -> List<Card> {
  var members: List<Id> = copy (@beside.get(head) else [])
  members.insert(if members.size > 1 { 1 } else { 0 }, head)

  var cards = List<Card>(), left = 0
  for id in members {
    width = card_width(@family.person(id))
    cards.push(Card { id, row: @row(id), left, width })
    left += width + couple_gap
  }

  cards
}

// Takes these people's branches out of `branches`, and packs them from left to right.
fn side_by_side(heads: [Id], edit branches: Map<Id, List<Card>>) -> List<Card> {
  var cards = List<Card>()
  for head in heads {
    branch = branches.swap_remove(head) else panic("a branch hangs in one place")
    pack(edit cards, branch)
  }

  cards
}

// Adds a branch on the right of `cards`, as near as its rows allow.
fn pack(edit cards: List<Card>, branch: [Card]) {
  var edges = Map<Int, Int>()
  for card in cards {
    edges[card.row] = max(card.right(), edges.get(card.row) else card.right())
  }

  needed = branch.filter_map(card => edges.get(card.row).map(edge => edge + branch_gap - card.left))
  cards += shifted(branch, needed.max() else 0)
}

fn shifted(cards: [Card], distance: Int) -> List<Card> {
  cards.map(card => Card { ..card, left: card.left + distance })
}

fn center(cards: [Card]) -> Int {
  left = cards.map(card => card.left).min() else return 0
  right = cards.map(card => card.right()).max() else return 0
  (left + right) / 2
}

// Text can't be measured here, so a card's width is a guess from its letters.
fn card_width(person: Person) -> Int {
  var name_width = 0
  for letter in person.name.chars { name_width += letter_width(letter) }

  text_margins + max(name_width, 7 * person.lifespan().char_count())
}

fn letter_width(letter: Char) -> Int {
  match letter {
    'i' | 'j' | 'l' | 't' | 'f' | 'r' | 'I' | ' ' => 6
    'm' | 'w' | 'M' | 'W' => 15
    'A'..='Z' => 12
    else => if Int(letter) < 0x400 { 9 } else { 16 }
  }
}
