// Finds circles of ties that can't all be true.
import ./grid { Shade }
import ./ties { Groups, Tie }

// Whether the steps lead from one node to another, each starting where the last one ended.
pub spec fn leads(steps: [Tie], start: Int, end: Int) -> Bool {
  if steps.is_empty() { return start == end }
  steps[0].from == start
    and steps[steps.size - 1].to == end
    and every at in 1..steps.size { steps[at - 1].to == steps[at].from }
}

spec fn is_drawn_from(steps: [Tie], ties: [Tie]) -> Bool {
  every step in steps { ties.has(step) or ties.has(step.reversed()) }
}

spec fn are_among(steps: [Tie], node_count: Int) -> Bool {
  every step in steps { 0 <= step.from < node_count and 0 <= step.to < node_count }
}

spec fn has_no_node_twice(steps: [Tie]) -> Bool {
  every later in 0..steps.size {
    every earlier in 0..later { steps[earlier].to != steps[later].to }
  }
}

pub fn opposites(steps: [Tie]) -> Int { steps.count(step => step.relation == :opposite) }

// A whole circle, with no gap, that comes back to its start after an odd number of opposites.
pub type Circle { pub readonly steps: List<Tie> }
  claim @steps.size > 0 and leads(@steps, @steps[0].from, @steps[0].from)
  claim opposites(@steps) % 2 == 1
  claim has_no_node_twice(@steps)

// Nobody is accused unfairly: whatever the shading, some tie in a circle is false.
pub proof fn is_impossible(circle: Circle, shades: [Shade]) {
  require are_among(circle.steps, shades.size)
  claim not every step in circle.steps { step.holds_in(shades) }

  if every step in circle.steps { step.holds_in(shades) } {
    turns_at_each_opposite(circle.steps, circle.steps[0].from, circle.steps[0].from, shades)
  }
}

proof fn turns_at_each_opposite(steps: [Tie], start: Int, end: Int, shades: [Shade]) {
  require 0 <= start < shades.size, are_among(steps, shades.size)
  require leads(steps, start, end), every step in steps { step.holds_in(shades) }
  claim (shades[start] == shades[end]) == (opposites(steps) % 2 == 0)

  if steps.last() is some(last) {
    turns_at_each_opposite(steps[..steps.size - 1], start, last.from, shades)
  }
}

// Takes the ties in order, and gives the shortest circle for each that goes against those before.
pub fn find(node_count: Size, ties: [Tie]) -> List<Circle> {
  claim every circle in result { is_drawn_from(circle.steps, ties) }

  // If none is found, there's a shading that keeps every tie.
  claim if result.is_empty() {
    any shades: List<Shade> {
      shades.size == node_count and every tie in ties { tie.holds_in(shades) }
    }
  }

  var groups = Groups(node_count), kept = List<Tie>(), circles = List<Circle>()
  for at, tie in ties {
    invariant every other in kept { ties.has(other) }
    invariant if circles.is_empty() {
      every done in ties[..at] {
        0 <= done.from < node_count
          and 0 <= done.to < node_count
          and groups.relation(done.from, done.to) == done.relation
      }
    }

    if groups.add(tie) {
      kept.push(tie)
    } else {
      circles.push(circle_through(tie, node_count, kept) else panic("a refused tie has a circle"))
    }
  }

  // The groups' own shading is the one that keeps every tie.
  prove if circles.is_empty() {
    every tie in ties { tie.holds_in(groups.shades) }
  }

  circles
}

fn circle_through(tie: Tie, node_count: Size, others: [Tie]) -> Circle? {
  var steps = try shortest_chain(node_count, others, tie.to, tie.from)
  steps.push(tie)
  if opposites(steps) % 2 == 0 { return none }
  Circle { steps }
}

pub fn shortest_chain(node_count: Size, ties: [Tie], start: Int, end: Int) -> List<Tie>? {
  claim if result is some(steps) { leads(steps, start, end) and is_drawn_from(steps, ties) }
  claim if result is some(steps) {
    has_no_node_twice(steps) and every step in steps { step.to != start }
  }

  var is_reached = List.filled(node_count, false)
  is_reached[start] = true
  var routes: List<(Int, List<Tie>)> = [(start, [])], next = 0
  while next < routes.size {
    invariant every found in routes {
      leads(found.1, start, found.0) and is_drawn_from(found.1, ties)
    }

    invariant is_reached[start]
    invariant every found in routes {
      has_no_node_twice(found.1) and every step in found.1 {
        step.to != start and 0 <= step.to < node_count and is_reached[step.to]
      }
    }

    (node, route) = copy routes[next]
    next += 1
    if node == end { return route }
    for tie in ties {
      step = if tie.from == node { tie } else { tie.reversed() }
      if step.from != node or is_reached[step.to] { continue }
      is_reached[step.to] = true
      routes.push((step.to, route + [step]))
    }
  }

  none
}
