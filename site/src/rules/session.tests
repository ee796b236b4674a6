import ./habits { QuarterTurn, all_habits, all_mixes }
import ./notation { my90, mz90, x90, y90, z90 }
import ./simulation { Student, Switch, answer_as, off_and_on, taught, was_missed }

fn length_asked(session: Session) -> Int? {
  if session.step is :asking(:predict(asked)) { asked.pulses.size } else { none }
}

test "a habit is taught, hidden in longer and longer sequences, and mended" {
  habit = all_habits[each(0..all_habits.size)]
  switch = each(off_and_on)
  lesson = taught(habit, switch: switch)
  session = Student {}.play_round(lesson, switch: switch)
  surveyed = lesson.answers.size
  expected: List<Int> = match habit {
    :wrong_way(pulse) if pulse.axis == :z and switch == :on => [2, 2, 3, 4]
    :left_hand => [1, 2, 3, 3, 4, 4]
    :reversed_order => [2, 3, 4, 5]
    else => [1, 2, 3, 4]
  }

  expect session.log[surveyed..].map(entry => entry.answer.pulses.size) == expected
  expect session.step == :finished(:mended(habit))
  expect session.answers.size == surveyed and session.log.size == surveyed + expected.size
  expect session.log.all(entry => entry.answer.start == :plus_z) == (switch == :on)
}

test "a steady habit is named and mended, however the switch is flipped" (seed: u32, flips: u32) {
  habit = all_habits[seed % 14]
  student = Student { mix: Mix.having(habit), effort: :learns([]) }
  session = student.play_round(Session(), seed: seed, switch: :flipped(flips))
  expect session.outcomes == [:mended(habit)]
  expect session.log.size == session.answers.size + if habit == :left_hand { 6 } else { 4 }
}

// The start and the pulses of each answer, in a round that ends with the habit mended.
fn transcript(habit: Habit) -> List<Text> {
  Student {}.play_round(taught(habit)).log.map(entry => {
    "{entry.answer.start.label} {entry.answer.pulses.map(pulse => pulse.label()).join(" ")}"
  })
}

// These two habits are the ones whose practice can't open from +z as it does from elsewhere.
test "from all six starts, a seed draws the questions that it drew before there was a switch" {
  expect transcript(:wrong_way(z90)) == [
    "+z X +90°", "+x Z −90° Y 180°", "+x Y −90°", "−z Y 180° X +90°", "+y X 180° Z +90° Y −90°",
    "+y Z +90° Y +90°", "+z X +90°", "+z X +90° Z +90°", "−z X −90° Z +90°",
    "+y Z +90°", "+x Z +90° X 180°", "−z X −90° Z +90° Y +90°", "+z X 180° Y −90° Z +90° X −90°",
  ]

  expect transcript(:always_flips) == [
    "+z X +90°", "+x Z −90° Y 180°", "+x Y −90°", "+z Z 180° Y 180°", "+y Y 180° X 180°",
    "−y Z 180° Y 180°",
    "−x X 180°", "+y Z 180° Y 180°", "−z Z +90° X 180° Z 180°", "+z Y −90° X 180° Y −90° Z −90°",
  ]
}

test "the next round doesn't hold a mended habit against the student" {
  mended = Student {}.play_round(taught(:wrong_way(x90)))
  expect Student {}.play_round(mended).outcomes == [:mended(:wrong_way(x90)), :clear]
}

test "a relapse brings the lesson back, and the third ends the round" {
  habit = Habit.swapped(:yz)
  var session = taught(habit)
  for _ in 0..2 {
    answer_as(edit session, Mix.having(habit))
    expect session.step == :teaching(habit)
    session.play(:go_on(0, :anywhere))
    expect length_asked(session) == 1
  }

  answer_as(edit session, Mix.having(habit))
  expect session.step == :finished(:unmended(habit))
}

// How the first round ends for a student who learns nothing from it.
fn unchanged_outcome(mix: Mix, seed: Int) -> Outcome {
  Student { mix }.play_round(Session(), seed: seed).outcomes[0]
}

test "a student who goes on reading backward isn't mended because wrong ways hide it" {
  mix = Mix { flipped: [my90, z90], is_reversed: true }
  outcomes = List.filled_by(20, round => unchanged_outcome(mix, 100 * round))
  expect outcomes.all(outcome => outcome is :unmended(_))
    and outcomes.has(:unmended(:reversed_order))
}

test "a student who goes on stopping short and turning X +90° the wrong way mends neither" {
  mix = Mix { flipped: [x90], half_turn: :stops_short }
  for round in 0..20 {
    expect unchanged_outcome(mix, 100 * round) is :unmended(habit) and mix.has(habit)
  }

  for habit in [Habit.stops_short, Habit.wrong_way(x90)] {
    expect Student { mix }.play_round(taught(habit)).outcomes == [:unmended(habit)]
  }
}

test "a Z pulse isn't mended because its lead-in goes the wrong way too, wherever the switch goes" {
  mix = each(
    Mix { flipped: [z90, x90] },
    Mix { flipped: [z90, x90, y90] },
    Mix { flipped: [z90, y90], swap: :xy, is_reversed: true },
  )

  lesson = taught(:wrong_way(z90), switch: :on)
  for flips in 0..64 {
    session = Student { mix }.play_round(lesson, seed: flips, switch: :flipped(flips))
    expect session.outcomes == [:unmended(:wrong_way(z90))]
    expect session.log[lesson.log.size].answer.is_right()
  }
}

test "a student whose two wrong ways cancel isn't mended by recalling the answer that they missed" {
  (pulse, mix) = each(
    (z90, Mix { flipped: [y90, z90] }),
    (mz90, Mix { flipped: [x90, mz90] }),
    (x90, Mix { flipped: [x90, mz90] }),
  )
  habit = Habit.wrong_way(QuarterTurn.of(pulse) else panic("it's a quarter turn"))
  lesson = taught(habit, switch: :on)
  student = Student { mix, effort: :recalls }
  for round in 0..30 {
    expect student.play_round(lesson, seed: 100 * round, switch: :on).outcomes == [:unmended(habit)]
  }
}

test "nobody who still has the habit, or just a part of it, is mended by recall" {
  set_time_limit(120s)
  habit = all_habits[each(0..all_habits.size)]
  (from_anywhere, from_ground) = (taught(habit), taught(habit, switch: :on))
  for i, mix in all_mixes {
    if not mix.has(habit) and not mix.has_only_part_of(habit) { continue }

    // The mixes take turns to have the switch off, on, and flipped along the way.
    switch = [Switch.off, :on, :flipped(i)][i % 3]
    lesson = if switch.starts() == :ground { from_ground } else { from_anywhere }
    session = Student { mix, effort: :recalls }.play_round(lesson, seed: i, switch: switch)
    expect session.outcomes == [:unmended(habit)]
  }
}

test "a student who slips once or twice isn't asked those again, and is mended by one more rung at most" {
  habit = all_habits[each(0..all_habits.size)]
  switch = each(off_and_on)
  lesson = taught(habit, switch: switch)
  for pattern in 0..16 {
    relapses: List<Int> = [pattern % 4, pattern % 4 + pattern / 4]
    student = Student { mix: Mix.having(habit), effort: :learns(relapses) }
    session = student.play_round(lesson, seed: 100 * pattern, switch: switch)
    given = session.log[lesson.log.size..].map(entry => entry.answer)
    for i, answer in given {
      expect answer.is_right() != relapses.has(i)
      expect not was_missed(answer.start, answer.pulses, given[..i])
    }

    expect session.outcomes == [:mended(habit)]
    expect session.practice is some(practice) and practice.rung <= rungs(habit) + 1
  }
}

test "a first rung that's asked again has a lead-in just if the switch is on by then" {
  var session = taught(:wrong_way(z90))
  expect length_asked(session) == 1
  for (starts, length) in [(Starts.ground, 2), (Starts.anywhere, 1)] {
    session.play(:point(:plus_z))
    session.play(:go_on(0, starts))
    expect length_asked(session) == length
  }
}

test "a wide habit isn't mended while any of its pulses still goes the wrong way" {
  (habit, count) = each((Habit.left_hand, 63), (Habit.minus_ignored, 7))
  switch = each(off_and_on)
  lesson = taught(habit, switch: switch)
  partly_mended = all_mixes.filter(mix => mix.has_only_part_of(habit))
  expect partly_mended.size == count
  for i, mix in partly_mended {
    session = Student { mix }.play_round(lesson, seed: 100 * i, switch: switch)
    expect session.outcomes == [:unmended(habit)]
  }
}

test "the one pulse that's left of a left hand is named alone in the next round" {
  mix = Mix { flipped: [mz90] }
  expect run(:plus_x, [mz90]) == :minus_y and mix.predict(:plus_x, [mz90]) == :plus_y
  student = Student { mix }
  session = student.play_round(student.play_round(taught(:left_hand)))
  expect session.outcomes == [:unmended(:left_hand), :unmended(:wrong_way(mz90))]
}

test "a miss that isn't the habit's repeats the rung without the lesson" {
  var session = taught(:wrong_way(x90))
  session.play(:point(:plus_x))
  session.play(:go_on(0, :anywhere))
  expect length_asked(session) == 1 and session.practice?.misses == 1
}

test "practice ends at the fourth right answer or the third miss, in whatever order they come" {
  habit = Habit.wrong_way(x90)
  lesson = taught(habit)
  for pattern in 0..64 {
    var session = copy lesson, right = 0, wrong = 0
    while right < 4 and wrong < 3 {
      if session.step == :teaching(habit) { session.play(:go_on(pattern, :anywhere)) }
      expect session.step is :asking(_)
      is_right = ((pattern >> (right + wrong)) & 1) == 1
      answer_as(edit session, if is_right { Mix {} } else { Mix.having(habit) })
      if is_right { right += 1 } else { wrong += 1 }
    }

    expect session.outcomes == [if right == 4 { :mended(habit) } else { :unmended(habit) }]
  }
}

test "a question can't be skipped, answered in the wrong form or answered twice" {
  var session = Session()
  session.play(:go_on(0, :anywhere))
  session.play(:fire([x90]))
  expect session == Session()
  session.play(:point(:plus_y))
  session.play(:point(:minus_y))
  expect session.log.map(entry => entry.answer.end) == [:plus_y]
}

// Tries each kind of move in turn, until this many rounds have ended or there have been 40 tries.
fn try_every_move(edit session: Session, end: Direction, starts: Starts, rounds: Int) {
  for seed in 0..40 {
    if session.outcomes.size >= rounds { return }
    for move in [Move.point(end), Move.fire([x90]), Move.go_on(seed, starts)] { session.play(move) }
  }
}

test "whatever a student does, a round ends" (moves: List<Move>, end: Direction, starts: Starts) {
  var session = Session()
  for move in moves { session.play(move) }
  try_every_move(edit session, end, starts, 1)
  expect not session.outcomes.is_empty()
}

test "saved progress that's believed, whatever it says, can be played to a round's end" (
  answers: List<Answer>,
  log: List<Answer>,
  outcomes: List<Outcome>,
  last: Answer,
  habit: Habit,
  end: Direction,
  opening: Starts,
  starts: Starts,
) {
  :asking(question) = Session().step else panic("a session opens with a question")
  review = Step.reviewing(Entry { question, answer: last, cause: habit })
  underway = Practice { habit, rung: 3, opening }
  (step, practice) =
    each<(Step, Practice?)>((review, underway), (review, none), (:teaching(habit), underway))
  entries = log.map(answer => Entry { question, answer, cause: none })
  var session = Session { step, answers, practice, log: entries, outcomes }
  try_every_move(edit session, end, starts, outcomes.size + 1)
  expect session.outcomes.size == outcomes.size + 1
}
