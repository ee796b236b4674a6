test "a curve is cut where it goes round the back, and leaves no gap" {
  head_on = Camera { azimuth: 0.0, elevation: 0.0 }
  points = [0.5, 0.25, -0.25, -0.5].map(x => Vector { x, y: x, z: 0.0 })
  expect curve(points, head_on)
    == Curve { near: "M394.0 300.0L347.0 300.0L253.0 300.0", far: "M253.0 300.0L206.0 300.0" }
}

expect arrowhead(Spot { x: 10.0, y: 10.0 }, Spot { x: 30.0, y: 10.0 }, 5.0)
  == "M30.0 10.0L10.0 15.0L10.0 5.0Z"
