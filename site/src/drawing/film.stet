// What the sphere shows as time passes. Time is counted in pulses, so 1.5 is halfway through the
// second one.
import ../rules/bloch { Direction, Pulse }
import ./shapes { arc }
import ./space { Vector, vector_of }

// The arrow rests for this share of a pulse before it and after it, to show where it has got to.
const rest = 0.1

pub data Film {
  start: Direction,
  pulses: List<Pulse> = [],
  // What a student with some habit does in place of `pulses`. A second arrow follows these.
  ghost: List<Pulse> = [],
  // How many pulses have been seen already, and aren't played again unless that's asked for.
  seen: Size = 0,
  // Whether the page scrolls to the sphere as this starts to play.
  must_be_in_view: Bool = false,
}

// As much of one pulse as has been played. It begins at an exact direction, so the rounding in one
// sweep never reaches the next.
pub data Sweep { from: Direction, pulse: Pulse, quarters: F64 }

pub fn Sweep.path(self) -> List<Vector> { arc(vector_of(@from), @pulse.axis, @quarters) }

pub fn sweeps(start: Direction, pulses: [Pulse], time: F64) -> List<Sweep> {
  var played = List<Sweep>(), from = start
  for i, pulse in pulses {
    if time <= F64(i) { break }
    played.push(Sweep { from, pulse, quarters: F64(pulse.turn.quarters) * ease(time - F64(i)) })
    from = pulse.apply(from)
  }

  played
}

pub fn tip_after(start: Direction, played: [Sweep]) -> Vector {
  last = played.last() else return vector_of(start)
  vector_of(last.from).turned(last.pulse.axis, last.quarters)
}

fn ease(time: F64) -> F64 {
  share = ((time - rest) / (1.0 - 2.0 * rest)).clamp(0.0, 1.0)
  share * share * (3.0 - 2.0 * share)
}
