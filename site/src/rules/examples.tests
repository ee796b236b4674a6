import ./habits { all_habits }

test "every habit has at least four different examples" {
  for habit in all_habits {
    expect Set.of(List.filled_by(4, n => example(habit, n))).size == 4
  }
}

test "any three examples in a row have all three axes, and one pulse each" {
  for habit in habits.half_turn_habits + habits.wide_habits {
    shown = List.filled_by(30, n => example(habit, n).pulses)
    expect shown.all(pulses => pulses.size == 1)
    for n in 0..28 {
      expect Set.of(shown[n..n + 3].map(pulses => pulses[0].axis)).size == 3
    }
  }
}
