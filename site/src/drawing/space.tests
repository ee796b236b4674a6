import ../rules/bloch { Pulse }

fn dragged(right: i16, down: i16) -> Camera {
  var camera = Camera {}
  camera.follow(F64(right), F64(down))
  camera
}

test "a drawn turn ends where the exact one does" (pulse: Pulse, arrow: Direction) {
  drawn = vector_of(arrow).turned(pulse.axis, F64(pulse.turn.quarters))
  exact = vector_of(pulse.apply(arrow))
  expect (drawn.x - exact.x).abs() + (drawn.y - exact.y).abs() + (drawn.z - exact.z).abs() < 1e-9
}

// A mirrored picture would teach the left-hand rule.
test "from above, +x to +y is always counterclockwise" (right: i16, down: i16) {
  camera = dragged(right, down)
  (x, y) = (camera.label_spot(:plus_x), camera.label_spot(:plus_y))
  expect (x.x - middle) * (middle - y.y) - (middle - x.y) * (y.x - middle) > 0.0
  expect camera.label_spot(:plus_z).y < middle and camera.label_spot(:plus_z).nearness > 0.0
  expect (x.nearness > 0.0) == (x.y > middle)
}

test "no drag brings two labels together" {
  // This goes all the way round, from the lowest view, the usual one and the highest.
  camera = dragged(i16(each(0..120) * 10), each(-999, 0, 999))
  spots = Direction.all.map(arrow => camera.label_spot(arrow))
  for i, spot in spots {
    for other in spots[..i] { expect (spot.x - other.x).hypot(spot.y - other.y) > 80.0 }
  }
}

// On a phone that's 320 pixels wide, a label's radius is 47 of the picture's units, and a dot's
// is 7.
test "in no view does a label touch another direction's dot" {
  for right in 0..400 {
    for down in -20..=20 {
      camera = dragged(i16(3 * right), i16(3 * down))
      for arrow in Direction.all {
        dot = camera.project(vector_of(arrow))
        labels =
          Direction.all.filter(other => other != arrow).map(other => camera.label_spot(other))
        expect labels.all(label => (label.x - dot.x).hypot(label.y - dot.y) > 47.0 + 7.0)
        expect camera.direction_at(dot.x, dot.y) == arrow
      }
    }
  }
}

test "a tap on a dot finds its direction" (right: i16, down: i16, arrow: Direction) {
  camera = dragged(right, down)
  dot = camera.project(vector_of(arrow))
  expect camera.direction_at(dot.x + 10.0, dot.y - 10.0) == arrow
  expect camera.direction_at(middle, middle) is none
}
