// Which puzzle to play, and its name in the page's address.
import ./gallery { exhibits }

// An exhibit is numbered from 1.
pub type Choice = exhibit(Int)

pub fn Choice.key(self) -> Text {
  match self {
    :exhibit(number) => "{number}"
  }
}

pub fn from_key(key: Str) -> Choice? {
  number = try key.parse_digits(10)
  if 1 <= number <= exhibits.size { :exhibit(number) } else { none }
}

pub fn Choice.title(self) -> Text {
  match self {
    :exhibit(number) => "No. {number}"
  }
}

expect from_key("18") == :exhibit(18)
expect from_key(each("0", "19", "-1", "", "x")) is none
