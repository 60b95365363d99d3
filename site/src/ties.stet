// What follows from saying that things are the same or opposite.
//
// The things are called nodes. Each cell is one, and a last node stands for the color white, so
// shading a cell is a tie like any other.
import json { Json }
import ./grid { Shade }

pub type Relation = same | opposite
Relation is Json

pub data Tie { from: Int, to: Int, relation: Relation }

pub fn Relation.other(self) -> Relation {
  if self == :same { :opposite } else { :same }
}

pub fn relation_of(a: Shade, b: Shade) -> Relation {
  if a == b { :same } else { :opposite }
}

pub fn Tie.reversed(self) -> Tie {
  claim result.from == @to and result.to == @from and result.relation == @relation

  Tie { from: @to, to: @from, relation: @relation }
}

pub fn Tie.holds_in(self, shades: [Shade]) -> Bool {
  relation_of(shades[@from], shades[@to]) == @relation
}

pub spec fn shade_of(node: Int, pattern: [Shade]) -> Shade {
  if 0 <= node < pattern.size { pattern[node] } else { :white }
}

pub spec fn Tie.is_true_of(self, pattern: [Shade]) -> Bool {
  (shade_of(@from, pattern) == shade_of(@to, pattern)) == (@relation == :same)
}

// The nodes, in groups that are tied together directly or by a chain.
pub type Groups {
  leaders: List<Int>,
  // One way to shade the nodes. Any group may be turned over as a whole.
  pub readonly shades: List<Shade>,
}
  claim @leaders.size == @shades.size

// Whether all that's known is true of this pattern of the cells.
pub spec fn Groups.allows(self, pattern: [Shade]) -> Bool {
  @shades.size == pattern.size + 1 and every a in 0..@shades.size {
    every b in 0..@shades.size {
      if @leaders[a] == @leaders[b] {
        (@shades[a] == @shades[b]) == (shade_of(a, pattern) == shade_of(b, pattern))
      }
    }
  }
}

pub fn Groups.new(node_count: Size) -> Groups {
  claim result.shades.size == node_count
  claim every pattern: List<Shade> {
    if node_count == pattern.size + 1 { result.allows(pattern) }
  }

  Groups {
    leaders: List.filled_by(node_count, node => node),
    shades: List.filled(node_count, Shade.white),
  }
}

// This is `relation` for claims, where it mustn't panic.
pub spec fn Groups.says(self, a: Int, b: Int) -> Relation? {
  if not (0 <= a < @shades.size and 0 <= b < @shades.size) or @leaders[a] != @leaders[b] {
    return none
  }

  if @shades[a] == @shades[b] { :same } else { :opposite }
}

pub fn Groups.relation(self, a: Int, b: Int) -> Relation? {
  claim result == @says(a, b)

  if @leaders[a] != @leaders[b] { return none }
  relation_of(@shades[a], @shades[b])
}

pub fn Groups.count(self) -> Int {
  var leader_count = 0
  for node, leader in @leaders {
    if leader == node { leader_count += 1 }
  }

  leader_count
}

// Returns false, and changes nothing, if the tie goes against what's known.
pub fn Groups.add(edit self, tie: Tie) -> ignorable Bool {
  claim result == (old @relation(tie.from, tie.to) != tie.relation.other())
  claim if result { @relation(tie.from, tie.to) == tie.relation } else { identical(self, old self) }
  claim @shades.size == old @shades.size
  claim every a in 0..@shades.size {
    every b in 0..@shades.size {
      old @relation(a, b) is none or @relation(a, b) == old @relation(a, b)
    }
  }

  // Nothing is learned that doesn't follow.
  claim every pattern: List<Shade> {
    if (old self).allows(pattern) and tie.is_true_of(pattern) { @allows(pattern) }
  }

  if @relation(tie.from, tie.to) is some(known) { return known == tie.relation }
  (kept, merged) = (@leaders[tie.from], @leaders[tie.to])
  must_turn = not tie.holds_in(@shades)
  for node in 0..@leaders.size {
    invariant every at in 0..@leaders.size {
      has_moved = at < node and old @leaders[at] == merged
      @leaders[at] == (if has_moved { kept } else { old @leaders[at] })
        and (@shades[at] != old @shades[at]) == (has_moved and must_turn)
    }

    if @leaders[node] != merged { continue }
    @leaders[node] = kept
    if must_turn { @shades[node] = @shades[node].opposite() }
  }

  true
}

test "a chain of ties relates its two ends" {
  var groups = Groups(5)
  groups.add(Tie { from: 0, to: 1, relation: :opposite })
  groups.add(Tie { from: 2, to: 3, relation: :opposite })
  expect groups.relation(0, 3) is none
  groups.add(Tie { from: 1, to: 2, relation: :same })
  expect groups.relation(0, 3) == :same and groups.relation(3, 1) == :opposite
  expect groups.relation(0, 4) is none and groups.count() == 2
}
