import ./habits { QuarterTurn, all_habits }
import ./notation { my90, mz90, x90, y90, z90 }
import ./students { always_off, always_on, move_of, recall_through }

// Answers the question that's open, and goes on from its review.
fn answer_as(edit session: Session, mind: Mind, starts: Starts = :anywhere) {
  for _ in 0..2 {
    session.play(move_of(mind, session.step, session.log.size, starts: starts))
  }
}

fn taught(habit: Habit, starts: Starts = :anywhere) -> Session {
  var session = Session()
  while session.step is :asking(_) { answer_as(edit session, Mind.having(habit), starts: starts) }
  expect session.step == :teaching(habit)
  session.play(:go_on(0, starts))
  session
}

fn length_asked(session: Session) -> Int? {
  if session.step is :asking(:predict(asked)) { asked.pulses.size } else { none }
}

test "a habit is taught, hidden in longer and longer sequences, and mended" {
  habit = all_habits[each(0..all_habits.size)]
  starts = each(Starts.all)
  var session = taught(habit, starts: starts), lengths = List<Int>()
  surveyed = session.answers.size
  while length_asked(session) is some(length) {
    lengths.push(length)
    answer_as(edit session, Mind {}, starts: starts)
  }

  expected: List<Int> = match habit {
    :wrong_way(pulse) if pulse.axis == :z and starts == :ground => [2, 2, 3, 4]
    :left_hand => [1, 2, 3, 3, 4, 4]
    :reversed_order => [2, 3, 4, 5]
    else => [1, 2, 3, 4]
  }

  expect lengths == expected
  expect session.step == :finished(:mended(habit))
  expect session.answers.size == surveyed and session.log.size == surveyed + expected.size
  expect session.log.all(entry => entry.answer.start == :plus_z) == (starts == :ground)
}

test "a steady habit is named and mended, however the switch is flipped" (seed: u32, flips: u32) {
  habit = all_habits[seed % 14]
  var session = Session()
  while session.outcomes.is_empty() {
    mind = if session.practice is none { Mind.having(habit) } else { Mind {} }
    starts = Starts.all[(flips >> session.log.size) & 1]
    session.play(move_of(mind, session.step, Int(seed) + session.log.size, starts: starts))
  }

  expect session.outcomes == [:mended(habit)]
  expect session.log.size == session.answers.size + if habit == :left_hand { 6 } else { 4 }
}

// The start and the pulses of each answer, in a round that ends with the habit mended.
fn transcript(habit: Habit) -> List<Text> {
  var session = taught(habit)
  while session.step is :asking(_) { answer_as(edit session, Mind {}) }
  session.log.map(entry => {
    "{entry.answer.start.label} {entry.answer.pulses.map(pulse => pulse.label()).join(" ")}"
  })
}

// These two habits are the ones whose practice can't open from +z as it does from elsewhere.
test "from all six starts, a seed draws the questions that it drew before there was a switch" {
  expect transcript(:wrong_way(z90)) == [
    "+z X +90°", "+x Z −90° Y 180°", "+x Y −90°", "−z Y 180° X +90°", "+y X 180° Z +90° Y −90°",
    "+y Z +90° Y +90°", "+z X +90°", "+z X +90° Z +90°", "−z X −90° Z +90°",
    "+y Z +90°", "+x Z +90° X 180°", "−z X −90° Z +90° Y +90°", "+z X 180° Y −90° Z +90° X −90°",
  ]

  expect transcript(:always_flips) == [
    "+z X +90°", "+x Z −90° Y 180°", "+x Y −90°", "+z Z 180° Y 180°", "+y Y 180° X 180°",
    "−y Z 180° Y 180°",
    "−x X 180°", "+y Z 180° Y 180°", "−z Z +90° X 180° Z 180°", "+z Y −90° X 180° Y −90° Z −90°",
  ]
}

test "the next round doesn't hold a mended habit against the student" {
  var session = taught(:wrong_way(x90))
  while session.step is :asking(_) { answer_as(edit session, Mind {}) }
  session.play(:go_on(0, :anywhere))
  while session.step is :asking(_) { answer_as(edit session, Mind {}) }
  expect session.outcomes == [:mended(:wrong_way(x90)), :clear]
}

test "a relapse brings the lesson back, and the third ends the round" {
  habit = Habit.swapped(:yz)
  var session = taught(habit)
  for _ in 0..2 {
    answer_as(edit session, Mind.having(habit))
    expect session.step == :teaching(habit)
    session.play(:go_on(0, :anywhere))
    expect length_asked(session) == 1
  }

  answer_as(edit session, Mind.having(habit))
  expect session.step == :finished(:unmended(habit))
}

// How the first round ends for a student who learns nothing from it.
fn unchanged_outcome(mind: Mind, seed: Int) -> Outcome {
  var session = Session()
  while session.outcomes.is_empty() {
    session.play(move_of(mind, session.step, seed + session.log.size))
  }

  session.outcomes[0]
}

test "a student who goes on reading backward isn't mended because wrong ways hide it" {
  mind = Mind { flipped: [my90, z90], is_reversed: true }
  outcomes = List.filled_by(20, round => unchanged_outcome(mind, 100 * round))
  expect outcomes.all(outcome => outcome is :unmended(_))
    and outcomes.has(:unmended(:reversed_order))
}

test "a student who goes on stopping short and turning X +90° the wrong way mends neither" {
  mind = Mind { flipped: [x90], half_turn: :stops_short }
  for round in 0..20 {
    expect unchanged_outcome(mind, 100 * round) is :unmended(habit) and mind.has(habit)
  }

  for habit in [Habit.stops_short, Habit.wrong_way(x90)] {
    var session = taught(habit)
    while session.outcomes.is_empty() {
      session.play(move_of(mind, session.step, session.log.size))
    }

    expect session.outcomes == [:unmended(habit)]
  }
}

test "a Z pulse isn't mended because its lead-in goes the wrong way too, wherever the switch goes" {
  mind = each(
    Mind { flipped: [z90, x90] },
    Mind { flipped: [z90, x90, y90] },
    Mind { flipped: [z90, y90], swap: :xy, is_reversed: true },
  )

  lesson = taught(:wrong_way(z90), starts: :ground)
  for flips in 0..64 {
    var session = copy lesson
    while session.outcomes.is_empty() {
      starts = Starts.all[(flips >> (session.log.size - lesson.log.size)) & 1]
      session.play(move_of(mind, session.step, flips + session.log.size, starts: starts))
    }

    expect session.outcomes == [:unmended(:wrong_way(z90))]
    expect session.log[lesson.log.size].answer.is_right()
  }
}

test "a student whose two wrong ways cancel isn't mended by recalling the answer that they missed" {
  (pulse, mind) = each(
    (z90, Mind { flipped: [y90, z90] }),
    (mz90, Mind { flipped: [x90, mz90] }),
    (x90, Mind { flipped: [x90, mz90] }),
  )
  habit = Habit.wrong_way(QuarterTurn.of(pulse) else panic("it's a quarter turn"))
  lesson = taught(habit, starts: :ground)
  for round in 0..30 {
    expect recall_through(lesson, mind, 100 * round, always_on).outcomes == [:unmended(habit)]
  }
}

test "nobody who still has the habit, or just a part of it, is mended by recall" {
  set_time_limit(120s)
  habit = all_habits[each(0..all_habits.size)]
  lessons = Starts.all.map(starts => taught(habit, starts: starts))
  for i, mind in all_minds {
    if not mind.has(habit) and not mind.has_only_part_of(habit) { continue }

    // The mixes take turns to have the switch off, on, and flipped along the way.
    switch = [always_off, always_on, i][i % 3]
    expect recall_through(lessons[switch & 1], mind, i, switch).outcomes == [:unmended(habit)]
  }
}

test "after a wide habit, no gauge says Mended for a habit that the student still has" {
  set_time_limit(120s)
  whole = each(Habit.minus_ignored, Habit.left_hand)
  starts = each(Starts.all)
  lesson = taught(whole, starts: starts)
  for i, mind in all_minds {
    if not mind.has_only_wrong_ways() and i % 7 > 0 { continue }
    session =
      recall_through(lesson, mind, i, if starts == :ground { always_on } else { always_off })
    for habit in all_habits {
      if mind.has(habit) or mind.has_only_part_of(habit) {
        expect session.mending(habit) != :mended
      }
    }
  }
}

test "a student who slips once or twice isn't asked those again, and is mended by one more rung at most" {
  habit = all_habits[each(0..all_habits.size)]
  starts = each(Starts.all)
  lesson = taught(habit, starts: starts)
  for pattern in 0..16 {
    slips = [pattern % 4, pattern % 4 + pattern / 4]
    var session = copy lesson
    while session.outcomes.is_empty() {
      given = session.practice_answers()
      if session.step is :asking(:predict(asked)) {
        missed = given.filter(answer => not answer.is_right())
        expect missed.all(answer => (answer.start, answer.pulses) != (asked.start, asked.pulses))
      }

      mind = if slips.has(given.size) { Mind.having(habit) } else { Mind {} }
      session.play(move_of(mind, session.step, 100 * pattern + session.log.size, starts: starts))
    }

    expect session.outcomes == [:mended(habit)]
    expect session.practice is some(practice) and practice.rung <= rungs(habit) + 1
  }
}

test "a first rung that's asked again has a lead-in just if the switch is on by then" {
  var session = taught(:wrong_way(z90))
  expect length_asked(session) == 1
  for (starts, length) in [(Starts.ground, 2), (Starts.anywhere, 1)] {
    session.play(:point(:plus_z))
    session.play(:go_on(0, starts))
    expect length_asked(session) == length
  }
}

test "a wide habit isn't mended while any of its pulses still goes the wrong way" {
  (habit, count) = each((Habit.left_hand, 63), (Habit.minus_ignored, 7))
  starts = each(Starts.all)
  lesson = taught(habit, starts: starts)
  partly_mended = all_minds.filter(mind => mind.has_only_part_of(habit))
  expect partly_mended.size == count
  for i, mind in partly_mended {
    var session = copy lesson
    while session.outcomes.is_empty() {
      session.play(move_of(mind, session.step, 100 * i + session.log.size, starts: starts))
    }

    expect session.outcomes == [:unmended(habit)]
  }
}

test "the one pulse that's left of a left hand is named alone in the next round" {
  mind = Mind { flipped: [mz90] }
  expect run(:plus_x, [mz90]) == :minus_y and mind.predict(:plus_x, [mz90]) == :plus_y
  var session = taught(:left_hand)
  while session.outcomes.size < 2 { session.play(move_of(mind, session.step, session.log.size)) }
  expect session.outcomes == [:unmended(:left_hand), :unmended(:wrong_way(mz90))]
}

test "a miss that isn't the habit's repeats the rung without the lesson" {
  var session = taught(:wrong_way(x90))
  session.play(:point(:plus_x))
  session.play(:go_on(0, :anywhere))
  expect length_asked(session) == 1 and session.practice?.misses == 1
}

test "practice ends at the fourth right answer or the third miss, in whatever order they come" {
  habit = Habit.wrong_way(x90)
  lesson = taught(habit)
  for pattern in 0..64 {
    var session = copy lesson, right = 0, wrong = 0
    while right < 4 and wrong < 3 {
      if session.step == :teaching(habit) { session.play(:go_on(pattern, :anywhere)) }
      expect session.step is :asking(_)
      is_right = ((pattern >> (right + wrong)) & 1) == 1
      answer_as(edit session, if is_right { Mind {} } else { Mind.having(habit) })
      if is_right { right += 1 } else { wrong += 1 }
    }

    expect session.outcomes == [if right == 4 { :mended(habit) } else { :unmended(habit) }]
  }
}

test "a question can't be skipped, answered in the wrong form or answered twice" {
  var session = Session()
  session.play(:go_on(0, :anywhere))
  session.play(:fire([x90]))
  expect session == Session()
  session.play(:point(:plus_y))
  session.play(:point(:minus_y))
  expect session.log.map(entry => entry.answer.end) == [:plus_y]
}

test "whatever a student does, a round ends" (moves: List<Move>, end: Direction, starts: Starts) {
  var session = Session()
  for move in moves { session.play(move) }
  for seed in 0..40 {
    if not session.outcomes.is_empty() { break }
    for move in [Move.point(end), Move.fire([x90]), Move.go_on(seed, starts)] { session.play(move) }
  }

  expect not session.outcomes.is_empty()
}

test "saved progress that's believed, whatever it says, can be played to a round's end" (
  answers: List<Answer>,
  log: List<Answer>,
  outcomes: List<Outcome>,
  last: Answer,
  habit: Habit,
  end: Direction,
  opening: Starts,
  starts: Starts,
) {
  :asking(question) = Session().step else panic("a session opens with a question")
  review = Step.reviewing(Entry { question, answer: last, cause: habit })
  underway = Practice { habit, rung: 3, opening }
  (step, practice) =
    each<(Step, Practice?)>((review, underway), (review, none), (:teaching(habit), underway))
  entries = log.map(answer => Entry { question, answer, cause: none })
  var session = Session { step, answers, practice, log: entries, outcomes }
  for seed in 0..40 {
    if session.outcomes.size > outcomes.size { break }
    for move in [Move.point(end), Move.fire([x90]), Move.go_on(seed, starts)] { session.play(move) }
  }

  expect session.outcomes.size == outcomes.size + 1
}
