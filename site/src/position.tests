import random
import ./gallery
import ./helpers { random_move, link, pair, shade, stairs_after, stairs_pattern }

fn trial_after(sure: [Move], tried: [Move]) -> Position {
  Position.plain(stairs_after(sure)).with_trial().after(tried)
}

test "a trial can't be opened in a trial, at any alarm, or once the game is won" {
  expect Position.plain(stairs_after([])).can_suppose()
  expect Position.plain(stairs_after(stairs_pattern())).can_suppose()
  closed = each(
    trial_after([], [shade("B1", :black)]),
    Position.plain(stairs_after([link("A1-B1", :same), shade("B1", :black)])),
    Position.plain(stairs_after([link("B1-D3", :same)])),
    Position.plain(stairs_after([:trust(1), shade("B1", :black)])),
    Position.plain(stairs_after(stairs_pattern() + [:trust(0)])),
  )
  expect not closed.can_suppose() and closed.with_trial() == closed
}

test "a sure shade, link or name is locked, and a try at one isn't the supposition" {
  sure: List<Move> = [shade("B2", :white), link("A3-B3", :opposite), :trust(0)]
  tries: List<Move> = [
    shade("B2", :black),
    shade("A1", :black),
    link("A3-B3", :same),
    link("A1-D4", :same),
    :link(pair("A3-B3"), none),
    :trust(1),
    :trust(none),
  ]
  expect trial_after(sure, tries) == trial_after(sure, [])
  first = [shade("D4", :black)]
  expect trial_after(sure, first + tries) == trial_after(sure, first)
}

test "naming waits for a supposition, and goes with it" {
  expect trial_after([], [:trust(0)]).board().marks.trusted is none
  trusting: List<Move> = [link("A1-B1", :same), :trust(0)]
  expect trial_after([], trusting).board().marks.trusted == 0
  expect trial_after([], trusting + [link("A1-B1", :same)]) == trial_after([], trusting)
  expect trial_after([], trusting + [:link(pair("A1-B1"), none)]) == trial_after([], [])
}

test "a win makes the trial's marks sure, and clears the links" {
  won = trial_after([link("A1-B1", :same)], stairs_pattern() + [:trust(0)])
  expect won == :plain(stairs_after(stairs_pattern() + [:trust(0)]))
}

// The cell or pair that a move is on. There's one place for a trust.
fn place_of(move: Move) -> Move {
  match move {
    :shade(cell, _) => :shade(cell, none)
    :link(two, _) => :link(two, none)
    :trust(_) => :trust(none)
  }
}

// The model is a list of the trial marks, with the supposition first.
test "a trial agrees with a plain list of its marks" (seed: u32) {
  var rng = random.new(seed), sure = Game(gallery.exhibits[0].puzzle())
  for _ in 0..seed % 8 {
    next = sure.after(random_move(sure, edit rng))
    if Position.plain(next).can_suppose() { sure = next }
  }

  var position = Position.plain(sure).with_trial(), tried = List<Move>()
  for _ in 0..40 {
    move = random_move(sure, edit rng)
    position = position.after([move])
    is_locked = sure.after(place_of(move)) != sure
      or (move is :shade(cell, _) and not sure.can_shade(cell))
      or (move is :trust(_) and tried.is_empty())
    if not is_locked and tried.first() != move {
      if tried.first().map(place_of) == place_of(move) { tried.clear() }
      tried.retain(other => place_of(other) != place_of(move))
      if move != place_of(move) { tried.push(move) }
    }

    var board = copy sure
    for mark in tried { board.play(mark) }

    if board.is_won() { return }
    :trying(trial) = position else panic("only a win ends a trial")
    expect trial.supposition?.move() == tried.first()
    expect position.kept() == :plain(board) and position.dropped() == :plain(sure)
  }
}

test "a sure name is no part of the case against a supposition" {
  // Amber is trusted wrongly, and the supposition catches it out.
  position = trial_after([:trust(1)], [link("A3-B3", :opposite)])
  expect verdict.of(position.board()) == :trusts_liar(1)
  expect not position.can_rule_out() and position.ruled_out() == position
}
