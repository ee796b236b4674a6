import ../pupil { Quirk }
import ./bloch { Axis, Direction, Pulse, run }
import ./chance { pick }
import ./diagnosis { Verdict, diagnose }
import ./habits { Habit, Mix, all_habits, all_mixes }
import ./notation { mx90, my90, mz90, x90, y90, z90 }
import ./simulation { answer_of, pupil_says }

// Plays a round, and returns its verdict and the answers that it took. At the positions in
// `guesses`, the student clicks anywhere. With a quirk, it's the pupil who says where each arrow
// ends. No round may ask for one prediction twice.
fn play(
  mix: Mix,
  starts: Starts,
  seed: Int,
  guesses: [Int] = [],
  quirk: Quirk? = none,
) -> (Verdict, List<Answer>) {
  var rng = random.new(seed), answers = List<Answer>()
  loop {
    if diagnose(answers) is some(verdict) { return (verdict, answers) }
    question = next_question(answers, starts, edit rng)
    var answer = answer_of(mix, question)
    if starts == :ground { expect answer.start == :plus_z }
    if question is :predict(_) {
      expect answers.all(
        earlier => (earlier.start, earlier.pulses) != (answer.start, answer.pulses)
      )
    }

    if quirk is some(fault) { answer.end = pupil_says(fault, answer.start, answer.pulses) }
    if guesses.has(answers.size) { answer.end = pick(Direction.all, edit rng) }
    answers.push(answer)
  }
}

// The first screen says "about eleven questions".
test "a student with no habits is cleared, in about eleven questions and within fourteen" {
  starts = each(Starts.all)
  rounds = List.filled_by(30, seed => play(Mix {}, starts, seed))
  expect rounds.all(((verdict, asked)) => verdict == :clear and asked.size <= 14)
  expect (F64(rounds.sum(((_, asked)) => asked.size)) / 30.0 - 11.0).abs() < 1.0
}

test "a student who misreads one half turn is told of that habit, or of no pattern" {
  (habit, quirk) =
    each((Habit.always_flips, Quirk.always_flips), (Habit.stops_short, Quirk.stops_short))
  (axis, starts) = (each(Axis.all), each(Starts.all))
  for seed in 0..8 {
    (verdict, _) = play(Mix {}, starts, seed, quirk: Quirk.only_about(axis.letter, quirk))
    expect verdict == :suspect(habit) or verdict == :no_pattern
  }
}

test "a student who slips once is still cleared" {
  starts = each(Starts.all)
  for seed in 0..48 {
    expect play(Mix {}, starts, seed, guesses: [seed % 12]).0 == :clear
  }
}

test "each habit is named within twelve questions" {
  starts = each(Starts.all)
  habit = all_habits[each(0..all_habits.size)]
  for seed in 0..10 {
    (verdict, asked) = play(Mix.having(habit), starts, seed)
    expect verdict == :suspect(habit) and asked.size <= 12
  }
}

// Three pulses that are fair to a left hand from +z can't tell it from every other mix.
test "a left hand is named from the ground state, where it may take a longer question" {
  rounds = List.filled_by(40, seed => play(Mix.having(:left_hand), :ground, seed))
  expect rounds.all(((verdict, _)) => verdict == :suspect(:left_hand))
  expect rounds.any(((_, asked)) => asked.any(answer => answer.pulses.size == 4))
}

test "a student who turns only X −90° correctly is told of another pulse, and of no wide habit" {
  starts = each(Starts.all)
  mix = Mix { flipped: [x90, y90, my90, z90, mz90] }
  for seed in 0..20 {
    expect play(mix, starts, seed).0 is :suspect(:wrong_way(pulse)) and pulse != mx90
  }
}

fn is_turned_by(pulse: Pulse, answer: Answer) -> Bool {
  for i, fired in answer.pulses {
    before = run(answer.start, answer.pulses[..i])
    if fired == pulse and pulse.apply(before) != before { return true }
  }

  false
}

test "a student with any mix of habits is told of one that they have" {
  set_time_limit(120s)
  starts = each(Starts.all)
  half_turn = each(habits.HalfTurn.all)
  for seed, mix in all_mixes {
    if mix.half_turn == half_turn and mix.habit_count() > 0 {
      (verdict, answers) = play(mix, starts, seed)
      expect verdict is :suspect(habit) and mix.has_whole(habit)

      // Mix 139 was once accused over Z +90°, which had only met arrows along z.
      if verdict is :suspect(:wrong_way(pulse)) {
        expect answers.any(answer => is_turned_by(pulse, answer))
      }
    }
  }
}

test "someone who clicks at random is never cleared, and seldom accused" {
  starts = each(Starts.all)
  verdicts =
    List.filled_by(100, seed => play(Mix {}, starts, seed, guesses: List.filled_by(24, i => i)).0)
  expect not verdicts.has(:clear)
  expect verdicts.count(verdict => verdict is :suspect(_)) <= 10
}

test "the third question and every fourth after it steer, whatever was answered" {
  given = Answer { start: :plus_z, pulses: [x90], end: each(Direction.all) }
  starts = each(Starts.all)
  var rng = random.new(1)
  steering = List
    .filled_by(24, i => i + 1)
    .filter(number => next_question(List.filled(number - 1, given), starts, edit rng) is :steer(_))
  expect steering == [3, 7, 11, 15, 19, 23]
}
