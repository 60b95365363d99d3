import ./ties { Relation }

fn same(from: Int, to: Int) -> Tie { Tie { from, to, relation: :same } }
fn opposite(from: Int, to: Int) -> Tie { Tie { from, to, relation: :opposite } }

fn nodes_of(ties: [Tie]) -> List<List<Int>> {
  find(9, ties).map(circle => circle.steps.map(step => step.from).sorted())
}

test "a circle is impossible only with an odd number of opposites" {
  expect nodes_of([same(0, 1), opposite(1, 2), opposite(2, 0)]).is_empty()
  expect nodes_of([opposite(0, 1), opposite(1, 2), opposite(2, 0)]) == [[0, 1, 2]]
}

test "a tie that only hangs from a circle is left out" {
  expect nodes_of([same(5, 0), same(0, 1), same(2, 1), same(2, 3), opposite(0, 3), same(3, 4)])
    == [[0, 1, 2, 3]]
}

test "the shortest way round is shown" {
  long_way = [same(0, 1), same(1, 2), same(2, 3), same(3, 4)]
  expect nodes_of(long_way + [same(0, 3), opposite(4, 0)]) == [[0, 3, 4]]
}

test "separate circles are all found" {
  first = [same(0, 1), same(1, 2), opposite(2, 0)]
  expect nodes_of(first + [same(4, 5), opposite(5, 6), same(6, 4)]) == [[0, 1, 2], [4, 5, 6]]
}

type Node = Int where 0 <= it < 6

test "circles are found just when no shading keeps the ties" (drawn: List<(Node, Node, Relation)>) {
  ties = drawn.map(((from, to, relation)) => Tie { from, to, relation })
  can_be_kept = any bits in 0..64 {
    shades = List.filled_by(6, node => if (bits >> node) & 1 == 1 { Shade.black } else { :white })
    ties.all(tie => tie.holds_in(shades))
  }

  circles = find(6, ties)
  expect circles.is_empty() == can_be_kept
  for circle in circles {
    expect Set.of(circle.steps.map(step => step.from)).size == circle.steps.size
  }
}

fn can_keep(ties: [Tie]) -> Bool {
  any bits in 0..64 {
    ties.all(tie => ((bits >> tie.from) & 1 == (bits >> tie.to) & 1) == (tie.relation == :same))
  }
}

fn distance(ties: [Tie], start: Int, end: Int) -> Int {
  var near: List<Int> = [start], steps = 0
  while not near.has(end) {
    touching = ties.filter(tie => near.has(tie.from) or near.has(tie.to))
    near = touching.flat_map(tie => [tie.from, tie.to])
    steps += 1
  }

  steps
}

test "each tie that goes against those kept before it gets its shortest circle" (
  drawn: List<(Node, Node, Relation)>,
) {
  ties = drawn.map(((from, to, relation)) => Tie { from, to, relation })
  var kept = List<Tie>(), expected = List<(Tie, Int)>()
  for tie in ties {
    if can_keep(kept + [tie]) {
      kept.push(tie)
    } else {
      expected.push((tie, distance(kept, tie.from, tie.to) + 1))
    }
  }

  expect find(6, ties).map(circle => (circle.steps[circle.steps.size - 1], circle.steps.size))
    == expected
}
