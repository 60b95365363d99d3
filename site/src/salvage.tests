import json { Sample }
import ./helpers { link, shade, stairs_after }
import ./position { Position }

// It has a sure shade, link and trust, and a trial with more.
fn full_game(key: Str) -> SavedGame {
  sure = stairs_after([shade("B1", :white), link("A3-B3", :opposite), :trust(0)])
  position = Position.plain(sure).with_trial().after([link("A2-B2", :same), shade("D4", :black)])
  position.saved_as(key)
}

// Each way to put the junk in a game, with where it starts: in place of the game or of any field,
// as a field's second value, or at the head of any list.
fn damaged_copies(game: Str, junk: Str) -> List<(Int, Text)> {
  var copies: List<(Int, Text)> = [(0, junk)]
  for at, byte in game.bytes {
    (before, after) = (game[..=at], game[at + 1..])
    if byte == '[' { copies.push((at, "{before}{junk},{after}")) }
    if byte == ':' {
      name = before.cut_last(',').1 else before
      copies.push((at, "{before}{junk},\"unknown\":{after}"))
      copies.push((at, "{before}{junk},{name.cut_last('{').1 else name}{after}"))
    }
  }

  copies
}

fn expect_damage_to_stay_put(junk: Str, place: Int) {
  (game, others) = (full_game("damaged"), [full_game("first"), full_game("last")])
  written = json.encode(game)
  trial_start = written.find_bytes(`"trial":`) else panic("it has a trial")
  for (at, damaged) in damaged_copies(written, junk) {
    var texts = others.map(other => json.encode(other))
    texts.insert(place, damaged)
    read = from_text(`{"games":[` + texts.join(",") + `],"solved":["damaged","2"]}`)
    expect read is some(kept)
      and others.all(other => kept.games.has(other))
      and kept.solved == ["damaged", "2"]
    if at > trial_start { expect read?.game_for("damaged")?.marks == game.marks }
  }
}

test "any damage to a game costs no other and no win, and to a trial no sure mark" (
  junk: Sample,
  place: u8,
) {
  expect_damage_to_stay_put(junk.tree().json(), place % 3)
}

test "so does a value that a strict parser would refuse" {
  deep = "[".repeat(300) + "]".repeat(300)
  expect_damage_to_stay_put(each(deep[..], `{"a":1,"a":2}`, "1e999", `"\ud800"`), 1)
}

test "a sound save is read as it was written" (saved: Progress) {
  expect from_text(json.encode(saved)) == saved
}

test "a save that's cut short anywhere isn't guessed at" {
  text = json.encode(Progress { games: [full_game("1"), full_game("2")], solved: ["3"] })
  for size in 0..text.size { expect from_text(text[..size]) is none }
}

expect from_text(`{"solved":["2",5,null,"3"]}`) == Progress { solved: ["2", "3"] }
expect from_text(each("", "null", "[]", `{"games":5}`, `{"games":[],"solved":5}`)) is none
