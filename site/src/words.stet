// How the page speaks of habits.
import ./rules/bloch { Axis, Pulse, opposite, positive_end }
import ./rules/habits { AxisPair, Habit }

pub fn both_axes(pair: AxisPair) -> Text { "{pair.first.letter} and {pair.second.letter}" }

// A pulse's name mustn't be split across two lines.
fn unbroken(pulse: Pulse) -> Text { pulse.label().replace(" ", "\u{a0}") }

pub fn habit_name(habit: Habit) -> Text {
  match habit {
    :wrong_way(pulse) => "{unbroken(pulse)} turned the wrong way"
    :swapped(pair) => "{both_axes(pair)} swapped"
    :reversed_order => "pulses in reverse order"
  }
}

pub fn accusation(habit: Habit) -> Text {
  match habit {
    :wrong_way(pulse) => "You seem to turn {unbroken(pulse)} the wrong way"
    :swapped(pair) => "You seem to swap {both_axes(pair)}"
    :reversed_order => "You seem to apply the last pulse first"
  }
}

pub fn advice(habit: Habit) -> Text {
  match habit {
    :wrong_way(pulse) => turning_advice(pulse)
    :swapped(pair) => {
      "A pulse’s letter names the axis that stays still. {pivot(pair.first)}, and {pivot(pair.second)}."
    }
    :reversed_order => {
      "Pulses act in time order, from left to right, as in a circuit. "
        + "It’s a product of matrices that’s read from the right."
    }
  }
}

fn turning_advice(pulse: Pulse) -> Text {
  end = positive_end(pulse.axis)
  (sense, thumb) = if pulse.turn == :minus {
    ("clockwise", opposite(end))
  } else {
    ("counterclockwise", end)
  }

  "Seen from {end.label}, it goes {sense}. "
    + "Point your right thumb along {thumb.label}, and the arrow follows your fingers."
}

fn pivot(axis: Axis) -> Text {
  end = positive_end(axis)
  "{axis.letter} pulses turn about the line from {opposite(end).label} to {end.label}"
}
