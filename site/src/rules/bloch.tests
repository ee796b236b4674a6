import ./notation { x180, x90, y90, z90 }

expect run(:plus_z, []) == :plus_z
expect run(:plus_z, [x90]) == :minus_y
expect run(:plus_z, [y90]) == :plus_x
expect run(:plus_z, [x180]) == :minus_z
expect run(:plus_z, [x90, z90]) == :plus_x
expect run(:plus_z, [z90, x90]) == :minus_y

// The rest of this file is the quantum mechanics, with no sphere in it. A state is two complex
// amplitudes. They aren't normalized, so that they stay whole numbers.
data Complex { re: Int = 0, im: Int = 0 }
data State { zero: Complex, one: Complex }

fn plus(a: Complex, b: Complex) -> Complex { Complex { re: a.re + b.re, im: a.im + b.im } }

fn times(a: Complex, b: Complex) -> Complex {
  Complex { re: a.re * b.re - a.im * b.im, im: a.re * b.im + a.im * b.re }
}

fn state_of(ket: Str) -> State {
  unit = Complex { re: 1 }
  match ket {
    "|0⟩" => State { zero: unit, one: Complex {} }
    "|1⟩" => State { zero: Complex {}, one: unit }
    "|+⟩" => State { zero: unit, one: unit }
    "|−⟩" => State { zero: unit, one: Complex { re: -1 } }
    "|+i⟩" => State { zero: unit, one: Complex { im: 1 } }
    "|−i⟩" => State { zero: unit, one: Complex { im: -1 } }
    else => panic("unknown ket")
  }
}

fn pauli(axis: Axis, state: State) -> State {
  match axis {
    :x => State { zero: state.one, one: state.zero }
    :y => State {
      zero: times(Complex { im: -1 }, state.one),
      one: times(Complex { im: 1 }, state.zero),
    }
    :z => State { zero: state.zero, one: times(Complex { re: -1 }, state.one) }
  }
}

// This is exp(−iθσ/2) = cos(θ/2) − i sin(θ/2) σ, up to a real factor.
fn evolve(state: State, pulse: Pulse) -> State {
  (cos, sin) = match pulse.turn.label {
    "+90°" => (1, 1)
    "−90°" => (1, -1)
    "180°" => (0, 1)
    else => panic("unknown angle")
  }

  (kept, mixed) = (Complex { re: cos }, Complex { im: -sin })
  flipped = pauli(pulse.axis, state)
  State {
    zero: plus(times(kept, state.zero), times(mixed, flipped.zero)),
    one: plus(times(kept, state.one), times(mixed, flipped.one)),
  }
}

test "the arrow's ket is the state that the gates give" (start: Direction, pulses: List<Pulse>) {
  for done, pulse in pulses {
    evolved = evolve(state_of(run(start, pulses[..done]).ket), pulse)
    shown = state_of(run(start, pulses[..done + 1]).ket)

    // Two states are the same if their amplitudes are in the same ratio.
    expect times(evolved.zero, shown.one) == times(evolved.one, shown.zero)
  }
}
