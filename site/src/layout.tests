fn shape(width: Int, height: Int) -> Shape { Shape.of(Vector { x: F64(width), y: F64(height) }) }

test shape {
  1250, 800 => :wide
  1249, 800 => :narrow
  601, 600  => :narrow
  600, 600  => :squat
  390, 649  => :squat
  390, 650  => :tall
}
