import ./notation { my90, x180, x90, y90, z180, z90 }

const up_to_x = Target { start: :plus_z, goal: :plus_x }

expect up_to_x.shortcut() == y90
expect up_to_x.answer([y90]).is_right()
expect up_to_x.answer([x90, z90]).is_right()
expect up_to_x.answer(List.filled(1003, my90)).is_right()
expect not up_to_x.answer([]).is_right()

// Passing through the goal isn't ending there.
expect not up_to_x.answer([y90, z180]).is_right()

expect up_to_x.is_detour([x90, z90]) and not up_to_x.is_detour([z90, y90])

test "a route is judged by where it ends, and not by where a student who always flips expects" {
  up_to_minus_x = Target { start: :plus_z, goal: :minus_x }
  (wasted, flipped) = (up_to_minus_x.answer([z180, y90]), up_to_minus_x.answer([x180, y90]))
  expect habits.Mix.having(:always_flips).explains(wasted)
  expect run(:plus_z, wasted.pulses) == :plus_x and not wasted.is_right()
  expect flipped.is_right()
}

test "all 24 targets come up" {
  var rng = random.new(1)
  expect Set.of(List.filled_by(500, _ => Target.draw(:anywhere, edit rng))).size == 24
}

test "from the ground state, each of the four goals on the equator comes up" {
  var rng = random.new(1)
  targets = Set.of(List.filled_by(100, _ => Target.draw(:ground, edit rng)))
  expect targets.size == 4 and targets.all(target => target.start == :plus_z)
}
