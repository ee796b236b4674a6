// How the page speaks of habits.
import ./rules/bloch { Axis, Pulse, opposite, positive_end }
import ./rules/habits { AxisPair, Habit }

pub fn both_axes(pair: AxisPair) -> Text { "{pair.first.letter} and {pair.second.letter}" }

// A pulse's name mustn't be split across two lines.
fn unbroken(pulse: Pulse) -> Text { pulse.label().replace(" ", "\u{a0}") }

pub fn habit_name(habit: Habit) -> Text {
  match habit {
    :wrong_way(pulse) => "{unbroken(pulse)} turned the wrong way"
    :swapped(pair) => "{both_axes(pair)} swapped"
    :reversed_order => "pulses in reverse order"
    :always_flips => "a half turn that always flips"
    :stops_short => "a half turn that stops short"
    :minus_ignored => "the minus ignored"
    :left_hand => "the left hand used for turns"
  }
}

pub fn accusation(habit: Habit) -> Text {
  match habit {
    :wrong_way(pulse) => "You seem to turn {unbroken(pulse)} the wrong way"
    :swapped(pair) => "You seem to swap {both_axes(pair)}"
    :reversed_order => "You seem to apply the last pulse first"
    :always_flips => "You seem to think that 180° always flips"
    :stops_short => "You seem to stop short on 180°"
    :minus_ignored => "You seem to ignore the minus sign"
    :left_hand => "You seem to use your left hand"
  }
}

pub fn advice(habit: Habit) -> Text {
  match habit {
    :wrong_way(pulse) => turning_advice(pulse)
    :swapped(pair) => {
      "A pulse’s letter names the axis that stays still. {pivot(pair.first)}, and {pivot(pair.second)}."
    }
    :reversed_order => {
      "Pulses act in time order, from left to right, as in a circuit. "
        + "It’s a product of matrices that’s read from the right."
    }
    :always_flips => {
      "You send the arrow to its opposite on every 180° pulse. "
        + "But a pulse turns the sphere about its axis, so an arrow along that axis stays put. "
        + "Only an arrow across the axis is flipped."
    }
    :stops_short => {
      "You take 180° for +90°, so your arrow stops short. A half turn is two quarter turns: "
        + "an arrow across the pulse’s axis goes on to the opposite side."
    }
    :minus_ignored => {
      "You turn every −90° pulse as if it were +90°. The minus reverses the turn: "
        + "seen from the + end of the axis, +90° goes counterclockwise and −90° goes clockwise."
    }
    :left_hand => {
      "All your quarter turns go the wrong way, as a left hand’s do. Use your right hand: "
        + "point its thumb to the + end of the axis for +90°, or the − end for −90°, "
        + "and the arrow follows your fingers."
    }
  }
}

fn turning_advice(pulse: Pulse) -> Text {
  end = positive_end(pulse.axis)
  (sense, thumb) = if pulse.turn == :minus {
    ("clockwise", opposite(end))
  } else {
    ("counterclockwise", end)
  }

  "Seen from {end.label}, it goes {sense}. "
    + "Point your right thumb along {thumb.label}, and the arrow follows your fingers."
}

fn pivot(axis: Axis) -> Text {
  end = positive_end(axis)
  "{axis.letter} pulses turn about the line from {opposite(end).label} to {end.label}"
}
