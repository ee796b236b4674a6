// The sphere's lines and arrows, as SVG paths.
import ../rules/bloch { Axis, Direction }
import ./space { Camera, Spot, Vector, vector_of }

const segments_per_quarter = 18.0

pub fn line(spots: [Spot]) -> Text {
  "M" + spots.map(spot => "{spot.x.to_fixed(1)} {spot.y.to_fixed(1)}").join("L")
}

// The points that `from` passes through as it turns.
pub fn arc(from: Vector, axis: Axis, quarters: F64) -> List<Vector> {
  segments = (quarters.abs() * segments_per_quarter).ceil().to_int_clamped(1, 100)
  List.filled_by(segments + 1, i => from.turned(axis, quarters * F64(i) / F64(segments)))
}

// The great circle that goes round an axis.
pub fn equator(axis: Axis) -> List<Vector> {
  arc(vector_of(if axis == :z { Direction.plus_x } else { Direction.plus_z }), axis, 4.0)
}

// A line on the sphere, in two paths, so that the part on the far side can be fainter.
pub data Curve { near: Text = "", far: Text = "" }

pub fn curve(points: [Vector], camera: Camera) -> Curve {
  spots = points.map(point => camera.project(point))
  var paths = Curve {}, from = 0
  for i in 1..spots.size {
    is_near = spots[from].nearness >= 0.0
    if i < spots.size - 1 and (spots[i].nearness >= 0.0) == is_near { continue }
    edit path = if is_near { paths.near } else { paths.far }
    path.add(line(spots[from..i + 1]))
    from = i
  }

  paths
}

// A triangle whose base is centered on `base`.
pub fn arrowhead(base: Spot, tip: Spot, half_width: F64) -> Text {
  heading = (tip.y - base.y).atan2(tip.x - base.x)
  (across, down) = (-heading.sin() * half_width, heading.cos() * half_width)
  left = Spot { x: base.x + across, y: base.y + down }
  right = Spot { x: base.x - across, y: base.y - down }
  line([tip, left, right]) + "Z"
}
