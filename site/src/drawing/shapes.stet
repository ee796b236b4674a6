// The sphere's lines and arrows, as SVG paths.
import ../rules/bloch { Axis, Direction, Pulse, positive_end }
import ./space { Camera, Spot, Vector, vector_of }

const segments_per_quarter = 18.0

pub fn line(spots: [Spot]) -> Text {
  "M" + spots.map(spot => "{spot.x.to_fixed(1)} {spot.y.to_fixed(1)}").join("L")
}

// The points that `from` passes through as it turns.
pub fn arc(from: Vector, axis: Axis, quarters: F64) -> List<Vector> {
  segments = (quarters.abs() * segments_per_quarter).ceil().to_int_clamped(1, 100)
  List.filled_by(segments + 1, i => from.turned(axis, quarters * F64(i) / F64(segments)))
}

// The great circle that goes round an axis.
pub fn equator(axis: Axis) -> List<Vector> { arc(square_to(axis), axis, 4.0) }

fn square_to(axis: Axis) -> Vector {
  vector_of(if axis == :z { Direction.plus_y } else { Direction.plus_z })
}

// A line on the sphere, in two paths, so that the part on the far side can be fainter.
pub data Curve { near: Text = "", far: Text = "" }

pub fn curve(points: [Vector], camera: Camera) -> Curve {
  spots = points.map(point => camera.project(point))
  var paths = Curve {}, from = 0
  for i in 1..spots.size {
    is_near = spots[from].nearness >= 0.0
    if i < spots.size - 1 and (spots[i].nearness >= 0.0) == is_near { continue }
    edit path = if is_near { paths.near } else { paths.far }
    path.add(line(spots[from..i + 1]))
    from = i
  }

  paths
}

// A triangle whose base is centered on `base`.
pub fn arrowhead(base: Spot, tip: Spot, half_width: F64) -> Text {
  heading = (tip.y - base.y).atan2(tip.x - base.x)
  (across, down) = (-heading.sin() * half_width, heading.cos() * half_width)
  left = Spot { x: base.x + across, y: base.y + down }
  right = Spot { x: base.x - across, y: base.y - down }
  line([tip, left, right]) + "Z"
}

// Specks in the glaze show that a pulse turns the whole sphere. They have a cube's symmetry, so
// they look the same after any pulse as they did before it.
pub const specks: List<Vector> = scatter_specks()

fn scatter_specks() -> List<Vector> {
  steps = [-1.0, -0.3, 0.3, 1.0]
  grid = steps.flat_map(x => steps.flat_map(y => steps.map(z => Vector { x, y, z })))
  grid.filter(point => point.length() > 1.0).map(point => point.scaled(1.0 / point.length()))
}

// A dot for each of the points that's on the near side.
pub fn dots(points: [Vector], camera: Camera) -> Text {
  near = points.map(point => camera.project(point)).filter(spot => spot.nearness > 0.0)
  near.map(spot => line([spot, spot])).join("")
}

// Most of a ring round the positive half of the axis, which runs the way the pulse turns.
pub fn curl(pulse: Pulse) -> List<Vector> {
  hub = vector_of(positive_end(pulse.axis)).scaled(0.7)
  quarters = if pulse.turn == :minus { -3.4 } else { 3.4 }
  arc(square_to(pulse.axis).scaled(0.19), pulse.axis, quarters).map(point => point.plus(hub))
}
