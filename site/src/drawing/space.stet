// Points in space, and where a camera puts them in the picture. Floats are only for drawing.
import math { pi }
import ../rules/bloch { Axis, Direction, coordinates }

// The picture is a square, with the sphere in the middle.
pub const picture_size = 600.0
pub const middle = picture_size / 2.0
pub const radius = 188.0

// Each direction's label is this many radii from the middle.
const label_distance = 1.36

const degree = pi / 180.0
const dot_reach = 24.0

pub data Vector { x: F64, y: F64, z: F64 }

pub fn vector_of(arrow: Direction) -> Vector {
  (x, y, z) = coordinates(arrow)
  Vector { x: F64(x), y: F64(y), z: F64(z) }
}

pub fn Vector.scaled(self, factor: F64) -> Vector {
  Vector { x: @x * factor, y: @y * factor, z: @z * factor }
}

pub fn Vector.plus(self, other: Vector) -> Vector {
  Vector { x: @x + other.x, y: @y + other.y, z: @z + other.z }
}

pub fn Vector.length(self) -> F64 { @x.hypot(@y).hypot(@z) }

pub fn Vector.turned(self, axis: Axis, quarters: F64) -> Vector {
  angle = quarters * pi / 2.0
  (cos, sin) = (angle.cos(), angle.sin())
  match axis {
    :x => Vector { x: @x, y: cos * @y - sin * @z, z: sin * @y + cos * @z }
    :y => Vector { x: cos * @x + sin * @z, y: @y, z: cos * @z - sin * @x }
    :z => Vector { x: cos * @x - sin * @y, y: sin * @x + cos * @y, z: @z }
  }
}

// A place in the picture. `nearness` is positive on the half of the sphere that faces the camera.
pub data Spot { x: F64, y: F64, nearness: F64 = 0.0 }

pub data Camera { azimuth: F64 = 35.0 * degree, elevation: F64 = 20.0 * degree }

// Looks straight down an axis, from its positive end.
pub fn Camera.facing(axis: Axis) -> Camera {
  match axis {
    :x => Camera { azimuth: 0.0, elevation: 0.0 }
    :y => Camera { azimuth: 90.0 * degree, elevation: 0.0 }
    :z => Camera { azimuth: 0.0, elevation: 90.0 * degree }
  }
}

pub fn Camera.project(self, point: Vector) -> Spot {
  right = point.y * @azimuth.cos() - point.x * @azimuth.sin()
  forward = point.x * @azimuth.cos() + point.y * @azimuth.sin()
  up = point.z * @elevation.cos() - forward * @elevation.sin()
  nearness = forward * @elevation.cos() + point.z * @elevation.sin()
  Spot { x: middle + radius * right, y: middle - radius * up, nearness }
}

pub fn Camera.label_spot(self, arrow: Direction) -> Spot {
  @project(vector_of(arrow).scaled(label_distance))
}

// The direction whose dot on the sphere is at this place in the picture.
pub fn Camera.direction_at(self, x: F64, y: F64) -> Direction? {
  Direction.all.first_where(arrow => {
    dot = @project(vector_of(arrow))
    (dot.x - x).hypot(dot.y - y) <= dot_reach
  })
}

// Follows a drag across the picture. Any lower, and one label could cover another. Any higher, and
// one could cover the dot of +z or −z, and take its clicks.
pub fn Camera.follow(edit self, right: F64, down: F64) {
  @azimuth -= right / radius
  @elevation = (@elevation + down / radius).clamp(13.0 * degree, 25.0 * degree)
}
