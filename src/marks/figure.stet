// A figure as its author drew it, before any resolution is chosen.

// Lengths are whole numbers of units, so that questions about overlap have exact answers.
pub const unit_places = 4
pub const units_per_point = 10.pow(unit_places)

// A PDF page can be 200 inches each way.
pub const max_length = 14_400 * units_per_point
pub const max_coordinate = 100_000 * units_per_point

// Each mark's position in its list has to fit in a u32, with one value spare for "no mark".
pub const max_marks = 0xffff_ffff

pub type Length = i32 where 1 <= it <= max_length
pub type Coordinate = i32 where -max_coordinate <= it <= max_coordinate

// Every shape reaches all four sides of a square box. The triangle points up.
pub type Shape = circle | square | diamond | triangle

pub data Color { red: u8, green: u8, blue: u8 }

// Returns the color as 0xRRGGBB.
pub fn Color.rgb(self) -> u32 { (u32(@red) << 16) | (u32(@green) << 8) | u32(@blue) }

pub fn Color.from_rgb(rgb: u32) -> Color {
  Color { red: u8.wrap(rgb >> 16), green: u8.wrap(rgb >> 8), blue: u8.wrap(rgb) }
}

// x and y are the center of the mark's box, from the page's lower left corner, and size is its
// side.
pub data Mark { x: Coordinate, y: Coordinate, size: Length, color: Color, shape: Shape }

pub data Page { width: Length, height: Length }
