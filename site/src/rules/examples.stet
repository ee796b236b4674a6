// The examples that a lesson animates. Each shows the suspected pulse with nothing round it.
import ./bloch { Direction, Pulse }
import ./habits { Habit }
import ./prediction { Prediction, fewest_pulses }

// Starts on the near side come first, since they're the easiest to follow.
const starts: List<Direction> = [:plus_z, :plus_x, :plus_y, :minus_z, :minus_x, :minus_y]

// The examples go round, so any number has one.
pub fn example(habit: Habit, number: Size) -> Prediction {
  claim result.aim == habit and result.pulses.size == fewest_pulses(habit)
  claim if habit is :wrong_way(pulse) { result.pulses == [pulse] }

  // The pulses change before the start does, so a habit's three axes come one after another.
  shown = demonstrations(habit)
  pulses = shown[number % shown.size]
  found = starts.filter_map(start => Prediction.checked(habit, start, pulses))
  found[number / shown.size % found.size]
}

fn demonstrations(habit: Habit) -> List<List<Pulse>> {
  match habit {
    :wrong_way(pulse) => [[pulse]]
    :swapped(pair) => [
      [Pulse { axis: pair.first, turn: :plus }],
      [Pulse { axis: pair.second, turn: :plus }],
    ]
    :reversed_order => [[Pulse { axis: :y, turn: :plus }, Pulse { axis: :z, turn: :plus }]]
    :always_flips | :stops_short | :minus_ignored | :left_hand => habit.tour().map(pulse => [pulse])
  }
}
