// Lengths are whole millimeters, and angles are thousandths of a degree. Clients write both with up
// to three decimals, as meters and degrees.

pub const meter = 1000
pub const kilometer = 1000 * meter
pub const degree = 1000

// A distance along the hole from its wellhead. The longest wells so far have about 15 km.
pub type Depth = Int where 0 <= it <= 20 * kilometer

// 0 is straight down, and 90 degrees is level.
pub type Inclination = Int where 0 <= it <= 180 * degree

// Clockwise from north.
pub type Azimuth = Int where 0 <= it <= 360 * degree

// This leaves room for a map grid whose eastings begin with the number of their zone.
pub type GridCoordinate = Int where -100_000 * kilometer <= it <= 100_000 * kilometer

type Thousandths = Decimal(3)

pub fn parse(word: Str) -> Int? { (try Thousandths.read(word)).units }

pub fn format(thousandths: Int) -> Text { Thousandths.units(thousandths).text() }

expect parse("12.5") == 12_500
expect parse("1e3") == 1_000_000
expect parse(each("", "1.0001", "nan", "99999999999999999999")) is none
expect format(-20) == "-0.020"
