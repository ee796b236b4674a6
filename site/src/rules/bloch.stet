// A qubit's state as one of the six axis directions of the Bloch sphere, and the pulses that turn
// it. Nothing here is a float, so no state ever drifts.
import json { Json }

pub table Axis | letter: Str {
  x            | "X"
  y            | "Y"
  z            | "Z"
}

pub table Direction | axis: Axis | label: Str | ket: Str {
  plus_x            | :x         | "+x"       | "|+⟩"
  minus_x           | :x         | "−x"       | "|−⟩"
  plus_y            | :y         | "+y"       | "|+i⟩"
  minus_y           | :y         | "−y"       | "|−i⟩"
  plus_z            | :z         | "+z"       | "|0⟩"
  minus_z           | :z         | "−z"       | "|1⟩"
}

pub table Turn | quarters: Int | label: Str {
  plus         | 1             | "+90°"
  minus        | -1            | "−90°"
  half         | 2             | "180°"
}

pub data Pulse { axis: Axis, turn: Turn }

pub Axis is Json
pub Direction is Json
pub Turn is Json
pub Pulse is Json

pub const all_pulses: List<Pulse> =
  Axis.all.flat_map(axis => Turn.all.map(turn => Pulse { axis, turn }))

pub fn Pulse.label(self) -> Text { "{@axis.letter} {@turn.label}" }

pub table positive_end(axis: Axis) -> Direction {
  :x => :plus_x
  :y => :plus_y
  :z => :plus_z
}

pub table opposite(arrow: Direction) -> Direction {
  :plus_x  => :minus_x
  :minus_x => :plus_x
  :plus_y  => :minus_y
  :minus_y => :plus_y
  :plus_z  => :minus_z
  :minus_z => :plus_z
}

// A quarter turn counterclockwise, as seen from the positive end of the axis.
table quarter_turn(axis: Axis, arrow: Direction) -> Direction {
  :x | :plus_y  => :plus_z
  :x | :plus_z  => :minus_y
  :x | :minus_y => :minus_z
  :x | :minus_z => :plus_y
  :y | :plus_z  => :plus_x
  :y | :plus_x  => :minus_z
  :y | :minus_z => :minus_x
  :y | :minus_x => :plus_z
  :z | :plus_x  => :plus_y
  :z | :plus_y  => :minus_x
  :z | :minus_x => :minus_y
  :z | :minus_y => :plus_x
  _  | _        => arrow
}

pub fn Pulse.apply(self, arrow: Direction) -> Direction {
  claim coordinates(result) == right_hand_rotation(self, coordinates(arrow))
  claim (result == arrow) == (arrow.axis == @axis)

  once = quarter_turn(@axis, arrow)
  match @turn {
    :plus => once
    :half => quarter_turn(@axis, once)
    :minus => quarter_turn(@axis, quarter_turn(@axis, once))
  }
}

// The same turn the other way round.
pub fn Pulse.inverse(self) -> Pulse {
  claim every arrow: Direction { result.apply(@apply(arrow)) == arrow }

  match @turn {
    :plus => Pulse { axis: @axis, turn: :minus }
    :minus => Pulse { axis: @axis, turn: :plus }
    :half => self
  }
}

// Where the arrow ends after the pulses, which act from first to last.
pub fn run(start: Direction, pulses: [Pulse]) -> Direction {
  claim coordinates(result) == rotated_by_each(coordinates(start), pulses)

  var arrow = start
  for pulse in pulses { arrow = pulse.apply(arrow) }
  arrow
}

pub table coordinates(arrow: Direction) -> (Int, Int, Int) {
  :plus_x  => (1, 0, 0)
  :minus_x => (-1, 0, 0)
  :plus_y  => (0, 1, 0)
  :minus_y => (0, -1, 0)
  :plus_z  => (0, 0, 1)
  :minus_z => (0, 0, -1)
}

// The textbook's three rotation matrices, which the table of quarter turns is proved against.
spec fn right_hand_rotation(pulse: Pulse, vector: (Int, Int, Int)) -> (Int, Int, Int) {
  (x, y, z) = vector
  (cos, sin) = match pulse.turn {
    :plus => (0, 1)
    :minus => (0, -1)
    :half => (-1, 0)
  }

  match pulse.axis {
    :x => (x, cos * y - sin * z, sin * y + cos * z)
    :y => (cos * x + sin * z, y, cos * z - sin * x)
    :z => (cos * x - sin * y, sin * x + cos * y, z)
  }
}

spec fn rotated_by_each(vector: (Int, Int, Int), pulses: [Pulse]) -> (Int, Int, Int) {
  last = pulses.last() else return vector
  right_hand_rotation(last, rotated_by_each(vector, pulses[..pulses.size - 1]))
}
