// The places where a mirror may stand, and whether two of them would crowd each other.
import ./clues { Clue }
import ./grid { Side, Spot }
import ./mirror { Mirror, Slant }

// A mirror, with all that it takes up on the board. Two mirrors that share no plot may cross. But
// they never run into one line, cover each other's numbers, share a pair of cells, or put their
// marks on the same edge or corner of a cell.
pub data Placement { clue: Clue, plots: List<Int> }

// Each mirror's length and depth. None faces more than six pairs.
const straight_sizes = [(2, 1), (3, 1), (4, 1), (2, 2), (3, 2)]
const diagonal_sizes = [(3, 1), (3, 2), (4, 1), (4, 2)]

// A corner has a plot for each slant that may pass through it, and a cell has one for each of the
// eight directions in which its reflection may lie.
const corner_plots = 9 * 9 * 4
pub const plot_count = corner_plots + 8 * 8 * 8

// Every mirror that fits, as yet without a number.
pub fn all(side: Side) -> List<Placement> {
  mirrors_within(side).map(mirror => {
    clue = Clue(mirror, side, none)
    Placement { plots: plots_of(clue), clue }
  })
}

fn mirrors_within(side: Side) -> List<Mirror> {
  corners = List.filled_by((side + 1) * (side + 1), at => {
    Spot { row: at / (side + 1), column: at % (side + 1) }
  })

  var mirrors = List<Mirror>()
  for slant in Slant.all {
    for (length, depth) in if slant.is_diagonal() {
      diagonal_sizes[..]
    } else {
      straight_sizes[..]
    } {
      mirrors.extend(corners.map(head => Mirror { head, slant, length, depth }))
    }
  }

  mirrors.filter(mirror => mirror.fits(side))
}

fn plots_of(clue: Clue) -> List<Int> {
  mirror = clue.mirror

  // The number sits at the head, so it needs that corner to itself.
  var plots = Slant.all.map(slant => corner_plot(mirror.head, slant))
  for steps in 1..=mirror.length { plots.push(corner_plot(mirror.corner(steps), mirror.slant)) }

  for pair in clue.pairs {
    plots.push(corner_plots + pair.front * 8 + Int(mirror.slant) * 2)
    plots.push(corner_plots + pair.back * 8 + Int(mirror.slant) * 2 + 1)
  }

  plots
}

fn corner_plot(corner: Spot, slant: Slant) -> Int {
  (corner.row * 9 + corner.column) * 4 + Int(slant)
}
