// Each mirror is known by a color, and by that color's name.

pub table Gem | title: Str | color: Literal {
  ruby        | "Ruby"     | "#ff7d73"
  amber       | "Amber"    | "#ffb347"
  lime        | "Lime"     | "#b5e35c"
  sky         | "Sky"      | "#6fd3ff"
  violet      | "Violet"   | "#c79bff"
  jade        | "Jade"     | "#43dcb0"
  rose        | "Rose"     | "#ff9ad5"
  lemon       | "Lemon"    | "#fbee66"
  cobalt      | "Cobalt"   | "#8aa2ff"
  pearl       | "Pearl"    | "#e3dcd2"
}

// The gem of the mirror at this place in a puzzle's list.
pub fn gem(at: Int) -> Gem { Gem.all[at] }

expect Set.of(Gem.all.map(it => Text(it.title))).size == Gem.all.size
expect Set.of(Gem.all.map(it => Text(it.color))).size == Gem.all.size
