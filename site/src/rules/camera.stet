// Which part of the street is in the window.
//
// The street is seen from a little above, so a level loop looks like an oval, and nearer things are
// lower in the picture.
import ./vector { Vector }

const tilt = 0.4

// The window shows at least this much of the picture.
pub const picture_height = 760.0
const least_width = 560.0

// A place in the picture, in the street's units.
pub data Spot { x: F64, y: F64 }

pub fn spot_of(point: Vector) -> Spot { Spot { x: point.x, y: point.y + tilt * point.z } }

// The window's size, in CSS pixels.
pub data Viewport { width: F64, height: F64 }

// `scale` is how many pixels there are to a unit. The other fields are in units.
pub data Camera { left: F64, top: F64, width: F64, height: F64, scale: F64 }

// A camera that has `x` at `share` of the way across the window.
pub fn Camera.new(viewport: Viewport, x: F64, share: F64) -> Camera {
  scale = max(0.01, min(viewport.height / picture_height, viewport.width / least_width))
  (width, height) = (viewport.width / scale, viewport.height / scale)

  // Most of a tall window's spare room goes to the sky.
  top = 0.62 * (picture_height - height)
  Camera { left: x - share * width, top, width, height, scale }
}

pub fn Camera.right(self) -> F64 { @left + @width }
pub fn Camera.bottom(self) -> F64 { @top + @height }

pub fn Camera.sees(self, left: F64, right: F64) -> Bool { right > @left and left < @right() }

// The point among the railings that's drawn at these shares of the window's width and height.
pub fn Camera.point_at(self, across: F64, down: F64) -> Vector {
  Vector { x: @left + across * @width, y: @top + down * @height }
}

test "a wide window shows the picture's whole height" {
  camera = Camera(Viewport { width: 2000.0, height: 1520.0 }, 300.0, 0.25)
  expect camera == Camera { left: 50.0, top: 0.0, width: 1000.0, height: 760.0, scale: 2.0 }
  expect camera.point_at(0.5, 0.5) == Vector { x: 550.0, y: 380.0 }
}

test "a phone shows a whole house, with more sky" {
  camera = Camera(Viewport { width: 280.0, height: 630.0 }, 300.0, 0.5)
  expect (camera.left, camera.right(), camera.top, camera.bottom()) == (20.0, 580.0, -310.0, 950.0)
}
