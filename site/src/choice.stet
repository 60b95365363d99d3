// Which puzzle to play, and its name in the page's address.
import time { Date }
import ./endless { Level }
import ./gallery { exhibits }

// An exhibit is numbered from 1.
pub type Choice = exhibit(Int) | daily(Level, Date) | seeded(Level, Int)

// Every daily puzzle was once tricky. Links and saved games know those by their date alone.
pub fn Choice.key(self) -> Text {
  match self {
    :exhibit(number) => "{number}"
    :daily(:tricky, date) => "daily-{date}"
    :daily(level, date) => "daily-{level.name}-{date}"
    :seeded(level, seed) => "{level.name}-{seed}"
  }
}

pub fn from_key(key: Str) -> Choice? {
  claim if result is some(:exhibit(number)) { 1 <= number <= exhibits.size }

  match key.cut('-') {
    ("daily", some(rest)) => daily_from_key(rest)
    (level, some(seed)) => :seeded(try Level.from_name(level), try seed.parse_digits(10))
    (digits, none) => {
      number = try digits.parse_digits(10)
      if 1 <= number <= exhibits.size { :exhibit(number) } else { none }
    }
  }
}

fn daily_from_key(rest: Str) -> Choice? {
  if Date.parse(rest) is some(date) { return :daily(:tricky, date) }
  (level, date) = rest.cut('-')
  :daily(try Level.from_name(level), try Date.parse(try date))
}

// Monday is 1.
table level_on(weekday: Int) -> Level {
  1..=2 => :gentle
  3..=5 => :tricky
  else  => :fiendish
}

pub fn daily_level(date: Date) -> Level {
  // Day 4 was Monday 1970-01-05.
  spec since_monday = (date.day_number() - 4).floor_mod(7)
  claim (result == :gentle) == (since_monday < 2)
  claim (result == :fiendish) == (since_monday >= 5)

  level_on(date.weekday())
}

// What Today's puzzle opens on this date.
pub fn puzzle_of(date: Date) -> Choice { :daily(daily_level(date), date) }

// Within a week, no day is easier than the one before it.
pub proof fn the_week_only_grows_harder(earlier: Date, later: Date) {
  claim if earlier.weekday() <= later.weekday() {
    daily_level(earlier).side <= daily_level(later).side
  }
}

pub fn daily_seed(date: Date) -> Int { date.year * 10_000 + date.month * 100 + date.day }

pub proof fn each_day_has_its_own_seed(a: Date, b: Date) {
  claim (daily_seed(a) == daily_seed(b)) == (a == b)
}

pub fn Choice.title(self) -> Text {
  match self {
    :exhibit(number) => "No. {number}"
    :daily(level, date) => "Daily {date}, {level.title}"
    :seeded(level, seed) => "{level.title} {seed}"
  }
}

expect from_key("18") == :exhibit(18)
expect from_key("tricky-407") == :seeded(:tricky, 407)
expect from_key("daily-2027-01-09")?.key() == "daily-2027-01-09"
expect from_key("daily-fiendish-2027-01-09")?.title() == "Daily 2027-01-09, Fiendish"
expect from_key(each("0", "19", "-1", "", "x", "tricky-", "easy-4", "daily-2027-02-30")) is none

expect from_key(each("daily", "daily-gentle", "daily-easy-2027-03-01", "daily-gentle-2027-02-30"))
  is none

expect from_key("gentle-99999999999999999999") is none
expect Date.parse("2027-01-09").map(daily_seed) == 20270109

// So no two puzzles share an address, or the marks that are saved under it.
test "a key leads back to its puzzle" (date: Date, level: Level, seed: Size) {
  for choice in [
    Choice.exhibit(seed % exhibits.size + 1),
    :daily(level, date),
    :seeded(level, seed),
  ] {
    expect from_key(choice.key()) == choice
  }
}

test "a key with just a date is that date's tricky puzzle, whatever the day" (date: Date) {
  expect from_key("daily-{date}") == :daily(:tricky, date)
  expect Choice.daily(:tricky, date).key() == "daily-{date}"
}
