import ../pupil { Quirk }
import ./bloch { Axis }
import ./habits { all_habits }
import ./notation { mz90, x90, y90, z180 }
import ./simulation { pupil_says }

// The first rung is drawn from the opening, and the rest from `later`.
fn draw_ladder(habit: Habit, opening: Starts, later: Starts, edit rng: Rng) -> List<Prediction> {
  List.filled_by(rungs(habit), rung => {
    draw_rung(habit, opening, rung, if rung == 0 { opening } else { later }, edit rng)
  })
}

test "each rung finds a question, and between them they catch every mix" (seed: u32) {
  (opening, later) = (each(Starts.all), each(Starts.all))
  var rng = random.new(seed)
  for habit in all_habits {
    ladder = draw_ladder(habit, opening, later, edit rng)
    for mix in all_mixes {
      if mix.has(habit) { expect ladder.any(asked => catches(asked, mix)) }
    }
  }
}

test "from the ground state, a Z pulse gets a lead-in, and always flips opens about z" {
  var rng = random.new(1)
  ladder = draw_ladder(:wrong_way(mz90), :ground, :ground, edit rng)
  expect ladder[0].pulses == [x90, mz90] and ladder[1].pulses == [y90, mz90]
  expect ladder.map(asked => asked.pulses.size) == [2, 2, 3, 4]
  expect draw_ladder(:always_flips, :ground, :ground, edit rng)[0].pulses == [z180]
}

test "practice tests a habit about all three axes" (seed: u32) {
  (habit, quirk) = each(
    (Habit.left_hand, Quirk.left_hand),
    (Habit.minus_ignored, Quirk.ignores_minus),
    (Habit.always_flips, Quirk.always_flips),
    (Habit.stops_short, Quirk.stops_short),
  )

  var rng = random.new(seed)
  ladder = draw_ladder(habit, each(Starts.all), each(Starts.all), edit rng)
  for axis in Axis.all {
    partial = Quirk.only_about(axis.letter, quirk)
    expect ladder.any(
      asked => pupil_says(partial, asked.start, asked.pulses) != run(asked.start, asked.pulses)
    )
  }
}
