import ../rules/generated { Seed }
import ../rules/samples { Sample }

fn Chart.card(self, id: Id) -> Card { @cards.get(id) else panic("there's no card for {id}") }

test "everyone has one card, inside the frame, below their parents and clear of the others" (
  seed: Seed,
) {
  family = seed.family()
  chart = Chart(family)
  frame = chart.frame
  expect lay_out(family).map(card => card.id).sorted() == family.people.keys().sorted()
  for id, card in chart.cards {
    expect frame.left < card.left and card.right() < frame.left + frame.width
    expect frame.top < card.top() and card.bottom() < frame.top + frame.height
    expect family.person(id).parents.all(parent => chart.card(parent).bottom() < card.top())
    expect chart.cards.all((other_id, other) => {
      other_id == id
        or other.row != card.row
        or other.right() < card.left
        or card.right() < other.left
    })
  }
}

test "a line runs to each child from each of their parents" (seed: Seed) {
  family = seed.family()
  chart = Chart(family)
  for id, card in chart.cards {
    links = chart.links.filter(link => link.child == id)
    expect links.map(link => link.parent) == family.person(id).parents
    expect links.all(link => link.path.ends_with(" {card.middle()} {card.top()}"))
    for link in links {
      parent = chart.card(link.parent)
      start = link.path[1..].words().list()[..2].filter_map(word => word.to_int())
      expect parent.left <= start[0] <= parent.right()
        and parent.top() < start[1] <= parent.bottom()
    }
  }
}

// Follows a path as the browser would, and gives points all along it.
fn points_on(path: Str) -> List<(F64, F64)> {
  var points = List<(F64, F64)>()
  for step in path.replace(" H", ",H").replace(" V", ",V").replace(" C", ",C").split(',') {
    given = step[1..].words().list().filter_map(word => word.to_float())
    (x, y) = points.last() else (given[0], given[1])
    curve: List<F64> = match step[0] {
      'H' => [x, y, given[0], y, given[0], y]
      'V' => [x, y, x, given[0], x, given[0]]
      'C' => given
      else => [x, y, x, y, x, y]
    }

    for i in 1..=40 {
      (t, u) = (F64(i) / 40.0, F64(40 - i) / 40.0)
      (a, b, c, d) = (u * u * u, 3.0 * u * u * t, 3.0 * u * t * t, t * t * t)
      points.push(
        (
          a * x + b * curve[0] + c * curve[2] + d * curve[4],
          a * y + b * curve[1] + c * curve[3] + d * curve[5],
        )
      )
    }
  }

  points
}

test "a line stays in the frame, and clear of every card but its child's and their parents'" (
  seed: Seed,
) {
  family = seed.family()
  chart = Chart(family)
  for link in chart.links {
    strangers = chart.cards.values()
      .filter(it => it.id != link.child and not family.person(link.child).parents.has(it.id))
    for (x, y) in points_on(link.path) {
      expect F64(chart.frame.left) < x < F64(chart.frame.left + chart.frame.width)
      expect not strangers.any(card => {
        F64(card.left - 6) < x < F64(card.right() + 6) and F64(card.top()) < y < F64(card.bottom())
      })
    }
  }
}

test "a line that passes a row is marked, and shares its lane with no other child's" (seed: Seed) {
  chart = Chart(seed.family())
  for link in chart.links {
    for row in chart.card(link.parent).row + 1..chart.card(link.child).row {
      lane = link.lane else panic("it has no lane")
      expect link.is_distant
      for other in chart.links.filter(it => it.child != link.child) {
        passes = chart.card(other.parent).row < row < chart.card(other.child).row
        expect not (passes and other.lane is some(x) and (x - lane).abs() < 7)
      }
    }
  }
}

test "a line doesn't pass between two cousins who are joined" {
  chart = Chart(Sample.varrow.family())
  var lanes = Lanes(chart.cards.values(), [(chart.card(14), chart.card(15))])
  join = join_of([chart.card(14), chart.card(15)]) else panic("they stand apart")
  expect not chart.card(14).left <= lanes.reserve(join, 3, 3) <= chart.card(15).right()
}

test "a consort stands beside their partner, and siblings run from the eldest" {
  chart = Chart(Sample.varrow.family())
  expect join_of([chart.card(6), chart.card(5)]) == chart.card(5).right() + 7
  expect chart.card(3).left < chart.card(5).left < chart.card(7).left
}

expect Chart(Family.empty()).cards.is_empty()
