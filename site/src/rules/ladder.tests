import ../pupil { Quirk, work_out }
import ./bloch { Axis }
import ./habits { all_habits }

test "each rung finds a question, and between them they catch every mix" (seed: u32) {
  var rng = random.new(seed)
  for habit in all_habits {
    ladder = List.filled_by(rungs(habit), rung => draw_rung(habit, rung, edit rng))
    for mind in all_minds {
      if mind.has(habit) { expect ladder.any(asked => catches(asked, mind)) }
    }
  }
}

// Whether a pupil who has the quirk about this one axis would get the question wrong.
fn shows_about(axis: Axis, quirk: Quirk, asked: Probe) -> Bool {
  var arrow: Text = asked.start.label
  for pulse in asked.pulses {
    arrow =
      work_out(arrow, [pulse.label()], quirk: if pulse.axis == axis { quirk } else { :no_quirk })
  }

  arrow != run(asked.start, asked.pulses).label
}

test "practice tests a habit about all three axes" (seed: u32) {
  (habit, quirk) = each(
    (Habit.left_hand, Quirk.left_hand),
    (Habit.minus_ignored, Quirk.ignores_minus),
    (Habit.always_flips, Quirk.always_flips),
    (Habit.stops_short, Quirk.stops_short),
  )

  var rng = random.new(seed)
  ladder = List.filled_by(rungs(habit), rung => draw_rung(habit, rung, edit rng))
  for axis in Axis.all { expect ladder.any(asked => shows_about(axis, quirk, asked)) }
}
