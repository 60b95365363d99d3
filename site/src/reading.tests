import ./game { Move }
import ./helpers { link, shade, stairs_after, stairs_pattern }

fn standings(moves: [Move]) -> List<Standing> {
  of_mirrors(stairs_after(moves)).map(reading => reading.standing)
}

fn breach_after(moves: [Move]) -> Breach? { breach(of_mirrors(stairs_after(moves))) }

test "a pair that's both linked and shaded is counted once" {
  sky = of_mirrors(stairs_after([link("A3-A4", :opposite), shade("A3", :white)]))[3]
  expect sky.relations == [:opposite, none, none, none] and sky.differing == 1 and sky.open == 3
}

test "the mirrors start open, and the pattern settles them all" {
  expect standings([]) == [:suspect, :suspect, :open, :open]
  expect standings(stairs_pattern()) == [:spotless, :caught, :met, :met]
  expect breach_after([]) is none and breach_after(stairs_pattern()) is none
}

test "each broken rule is noticed" {
  expect breach_after([shade("A3", :white), shade("B3", :white)]) == :too_many(3)
  expect breach_after([link("B1-D3", :same)]) == :too_few(2)
  expect breach_after([link("B1-A2", :opposite), shade("B1", :black)]) == :none_honest
  all_same = ["B1-A2", "C1-A3", "C2-B3", "A1-B1", "A2-B2", "A3-B3"].map(name => link(name, :same))
  expect breach_after(all_same) == :two_honest
}

test "a link counts ahead of shades that disagree with it" {
  sky = of_mirrors(stairs_after([link("A3-A4", :same), shade("A3", :white)]))[3]
  expect sky.relations == [:same, none, none, none]
}
