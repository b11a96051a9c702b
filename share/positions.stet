// Where a well is, and how far it is from another.

// In millionths of a degree. The study's area is all south of the equator, and east of Greenwich.
pub type Latitude = Int where -6_500_000 <= it <= -5_000_000
pub type Longitude = Int where 106_300_000 <= it <= 107_200_000

// This is as private as an address.
pub data Position { latitude: Latitude, longitude: Longitude }

// In thousandths of a degree. Pairing goes by squares, so that it can't give away anything finer.
pub type Row = Int where -6_500 <= it <= -5_000
pub type Column = Int where 106_300 <= it <= 107_200
pub data Square { row: Row, column: Column }

pub Position is Shown, FromText {
  misfit = "must be a latitude from -6.5 to -5 and a longitude from 106.3 to 107.2, such as -6.1175, 106.7906"

  fn text(self) -> Text { "{degrees(@latitude)}, {degrees(@longitude)}" }

  fn read(text: Str) -> Position? {
    (latitude, some(longitude)) = text.cut(',') else return none
    Position {
      latitude: try Latitude.of(-(try millionths(try latitude.trim().strip_prefix("-")))),
      longitude: try Longitude.of(try millionths(longitude.trim())),
    }
  }
}

// This goes by the digits, since a float could put a half on either side.
fn millionths(number: Str) -> Int? {
  (whole, rest) = number.cut('.')
  decimals = rest else "0"
  if decimals.is_empty() or not decimals.bytes.all(it => it.is_digit()) { return none }
  ten_millionths = try "{decimals}000000".first_bytes(7).parse_digits(10)
  Int(try u8.of(try whole.parse_digits(10))) * 1_000_000 + (ten_millionths + 5) / 10
}

fn degrees(millionths: Int) -> Text {
  var decimals = millionths.abs() % 1_000_000, places = 6
  if decimals == 0 { return "{millionths / 1_000_000}" }
  while decimals % 10 == 0 { (decimals, places) = (decimals / 10, places - 1) }
  "{millionths / 1_000_000}.{decimals.zero_pad(places)}"
}

pub fn Position.square(self) -> Square {
  // The digits after the third decimal are dropped.
  claim 0 <= result.row * 1_000 - @latitude < 1_000
  claim 0 <= @longitude - result.column * 1_000 < 1_000

  Square { row: @latitude / 1_000, column: @longitude / 1_000 }
}

pub fn Square.meters_to(self, other: Square) -> Int {
  // It's the straight line between their middles, at 110 m to a side, to the nearest 10 m.
  spec south = 110 * (@row - other.row)
  spec east = 110 * (@column - other.column)
  claim result >= 0 and result % 10 == 0
  claim south * south + east * east < (result + 5) * (result + 5)
  claim result == 0 or (result - 5) * (result - 5) <= south * south + east * east

  (rows, columns) = (@row - other.row, @column - other.column)
  fives = (22 * 22 * (rows * rows + columns * columns)).isqrt()  // A side is 22 times 5 m.
  (fives + 1) / 2 * 10
}
