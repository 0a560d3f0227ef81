import ../rules/helpers { Seed }
import ../rules/samples { Sample }

fn Chart.card(self, id: Id) -> Card { @cards.get(id) else panic("there's no card for {id}") }

test "everyone has one card, inside the frame, below their parents and clear of the others" (
  seed: Seed,
) {
  family = seed.family()
  chart = Chart(family)
  frame = chart.frame
  expect lay_out(family).map(card => card.id).sorted() == family.people.keys().sorted()
  for id, card in chart.cards {
    expect frame.left < card.left and card.right() < frame.left + frame.width
    expect frame.top < card.top() and card.bottom() < frame.top + frame.height
    expect family.person(id).parents.all(parent => chart.card(parent).bottom() < card.top())
    expect chart.cards.all((other_id, other) => {
      other_id == id
        or other.row != card.row
        or other.right() < card.left
        or card.right() < other.left
    })
  }
}

test "a line runs to each child from each of their parents" (seed: Seed) {
  family = seed.family()
  chart = Chart(family)
  for id, card in chart.cards {
    links = chart.links.filter(link => link.child == id)
    expect links.map(link => link.parent) == family.person(id).parents
    expect links.all(link => link.path.ends_with(" {card.middle()} {card.top()}"))
    for link in links {
      parent = chart.card(link.parent)
      start = link.path[1..].words().list()[..2].filter_map(word => word.to_int())
      expect parent.left <= start[0] <= parent.right()
        and parent.top() < start[1] <= parent.bottom()
    }
  }
}

test "a consort stands beside their partner, and siblings run from the eldest" {
  chart = Chart(Sample.varrow.family())
  expect join_of([chart.card(6), chart.card(5)]) == chart.card(5).right() + 7
  expect chart.card(3).left < chart.card(5).left < chart.card(7).left
}

expect Chart(Family.empty()).cards.is_empty()
