import ./habits { all_habits }

test "every habit has at least four different examples" {
  for habit in all_habits {
    expect Set.of(List.filled_by(4, n => example(habit, n))).size == 4
  }
}
