// A position or a velocity, in the picture's units. The wire starts at the origin and runs to the
// right, and y points down.
pub data Vector { x: F64 = 0.0, y: F64 = 0.0 }
pub Vector is vector

pub fn Vector.length(self) -> F64 { @x.hypot(@y) }
