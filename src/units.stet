// People write millimetres and read square metres. Inside, lengths are whole micrometres.
import ./geometry { Area, Point }

pub const millimetre = 1000

// 10,000 km covers any survey grid, and keeps the products of lengths within an i128.
const max_length = 10_000_000_000 * millimetre

// Returns none unless the text is a number of millimetres within the range.
pub fn read_length(text: Str) -> Int? {
  millimetres = try text.to_float()
  (millimetres * F64(millimetre)).round().to_int(-max_length, max_length)
}

// Its units are micrometres.
pub type Millimetres = Decimal(3)

pub fn length_text(length: Int) -> Text {
  Millimetres.units(length).text().without_trailing_zeros()
}

pub fn point_text(point: Point) -> Text { "({length_text(point.x)}, {length_text(point.y)})" }

expect read_length("-12.5") == -12_500 and read_length("0.1234567") == 123
expect read_length("1e10") == max_length
expect ["", "12mm", "nan", "inf", "10000000000.001"].all(text => read_length(text) is none)
expect point_text(Point { x: 4_000_000, y: -500 }) == "(4000, -0.5)"

// Areas are printed to the nearest hundredth of a square metre.
const hundredth: Area = 2 * 10_000 * millimetre * millimetre

pub fn hundredths(area: Area) -> Int {
  require area >= 0

  // The figure is off by no more than half a hundredth: 5,000 mm², or 10^10 of an Area's units.
  claim (result * 20_000_000_000 - area).abs() <= 10_000_000_000

  Int((area + hundredth / 2) / hundredth)
}

type SquareMetres = Decimal(2)

pub fn area_text(count: Int) -> Text { SquareMetres.units(count).text() }

expect area_text(hundredths(2 * 10_645_000_000_000)) == "10.65"
expect area_text(hundredths(2 * 10_645_000_000_000 - 1)) == "10.64"
