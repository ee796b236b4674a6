// How the page speaks of habits.
import ./rules/habits { AxisPair, Habit }

pub fn both_axes(pair: AxisPair) -> Text { "{pair.first.letter} and {pair.second.letter}" }

pub fn habit_name(habit: Habit) -> Text {
  match habit {
    :wrong_way(pulse) => "{pulse.label()} turned the wrong way"
    :swapped(pair) => "{both_axes(pair)} swapped"
    :reversed_order => "pulses in reverse order"
  }
}
