import ./habits { all_habits }

test "each rung finds a question, and between them they catch every mix" (seed: u32) {
  var rng = random.new(seed)
  for habit in all_habits {
    ladder = List.filled_by(rungs(habit), rung => draw_rung(habit, rung, edit rng))
    for mind in all_minds {
      if mind.has(habit) { expect ladder.any(asked => catches(asked, mind)) }
    }
  }
}
