// Places in the window. A Point or a Spot is in the board's own units, and a Pixel never is.

pub data Pixel { x: F64, y: F64 }

pub fn Pixel.distance_to(self, other: Pixel) -> F64 { (other.x - @x).hypot(other.y - @y) }
