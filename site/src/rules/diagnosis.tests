import ./bloch { Direction }
import ./examples { example }
import ./notation { mx90, x180, x90, y90, z90 }

const flipped_from_top = Answer { start: :plus_z, pulses: [x90], end: :plus_y }
const flipped_from_side = Answer { start: :plus_y, pulses: [x90], end: :minus_z }
const right_from_top = Answer { start: :plus_z, pulses: [x90], end: :minus_y }
const along_the_axis = Answer { start: :plus_x, pulses: [x90], end: :plus_x }
const right_in_order = Answer { start: :plus_z, pulses: [x180, y90], end: :minus_x }
const wild_guess = Answer { start: :plus_z, pulses: [x90], end: :minus_z }

fn lead_of(habit: Habit, answers: [Answer]) -> Int? {
  weigh_all(answers).first_where(item => item.habit == habit)?.lead()
}

expect diagnose([]) is none
expect diagnose([flipped_from_top]) is none
expect diagnose([flipped_from_top, flipped_from_side]) is none

test "three mistakes name a pulse, once three answers have told it from the left hand" {
  mistakes: List<Answer> = [flipped_from_top, flipped_from_side, flipped_from_top]
  right_about_y = Answer { start: :plus_z, pulses: [y90], end: :plus_x }
  expect diagnose(mistakes + List.filled(2, right_about_y)) is none
  expect diagnose(mistakes[1..] + List.filled(3, right_about_y)) is none
  expect diagnose(mistakes + List.filled(3, right_about_y)) == :suspect(:wrong_way(x90))
}

expect diagnose([flipped_from_top, right_from_top, flipped_from_side, flipped_from_top]) is none
expect diagnose(List.filled(4, wild_guess)) is none
expect diagnose(List.filled(5, wild_guess)) == :no_pattern
expect diagnose(List.filled(23, right_from_top)) is none
expect diagnose(List.filled(24, right_from_top)) == :no_pattern

// This many right answers against each of these habits. Those on half turns go round the axes.
fn refutations(refuted: [Habit], count: Size = 2) -> List<Answer> {
  predictions = refuted.flat_map(habit => List.filled_by(count, number => example(habit, number)))
  predictions.map(prediction => prediction.answer(run(prediction.start, prediction.pulses)))
}

test "a student isn't cleared while any habit has only one answer against it, or a half turn none" {
  // The answers against the wrong ways tell against the swaps too, and those against reversed order
  // tell against stopping short about x.
  answers = refutations(habits.wrong_ways)
    + List.filled(2, right_in_order)
    + refutations([:always_flips], count: 3)
    + refutations([:stops_short], count: 3)[1..]
  expect diagnose(answers) == :clear
  for i in 0..answers.size { expect diagnose(answers[..i] + answers[i + 1..]) is none }
}

test "right answers along a pulse's axis don't clear someone who gets it wrong everywhere else" {
  answers = refutations(habits.wrong_ways.filter(habit => habit != :wrong_way(x90)))
    + List.filled(20, right_in_order)
    + refutations(habits.half_turn_habits, count: 3)
    + List.filled(31, Answer { ..right_from_top, end: :plus_x })
    + List.filled(40, along_the_axis)
  expect weigh_all(answers).all(item => item.is_ruled_out())
  expect diagnose(answers) == :no_pattern
}

test "an arrow along the pulse's axis says nothing about which way it turns" {
  expect lead_of(:wrong_way(x90), []) == -2
  expect lead_of(:wrong_way(x90), [along_the_axis, along_the_axis]) == -2
  expect lead_of(:wrong_way(x90), [right_from_top, right_from_top]) == -8
}

test "an arrow along the pulse's axis says nothing of its direction, even if a swap would move it" {
  // Turning X +90° about y takes +x to −z, or to +z if it also goes the wrong way.
  for end in Direction.all {
    answers = List.filled(4, Answer { ..along_the_axis, end })
    expect lead_of(:wrong_way(x90), answers) == -2
    if end.axis == :z { expect diagnose(answers) == :suspect(:swapped(:xy)) }
  }
}

test "a pulse on its own axis says nothing of its direction, even if reversed order would move it" {
  for end in Direction.all {
    answers = List.filled(4, Answer { start: :plus_z, pulses: [y90, x90], end })
    expect lead_of(:wrong_way(x90), answers) == -2
  }
}

test "a pulse that meets its own axis counts if it later turns the arrow" {
  answer = Answer { start: :plus_x, pulses: [x90, z90, x90, y90], end: :plus_x }
  expect not answer.is_blind_to(:wrong_way(x90))
  expect lead_of(:wrong_way(x90), [answer]) == -3
}

test "swapped axes are found" {
  answers = [
    Answer { start: :plus_z, pulses: [x90], end: :plus_x },
    Answer { start: :plus_z, pulses: [y90], end: :minus_y },
    Answer { start: :plus_y, pulses: [x180], end: :plus_y },
  ]

  expect diagnose(answers) == :suspect(:swapped(:xy))
}

test "earlier answers decide between two habits that give the same mistake" {
  // The right answer is +x. Turning either pulse the wrong way gives −x.
  mistake = Answer { start: :plus_z, pulses: [x90, z90], end: :minus_x }
  expect diagnose([mistake, mistake, mistake]) is none
  expect likeliest_cause(mistake, weigh_all([flipped_from_top, mistake])) == :wrong_way(x90)
  expect likeliest_cause(mistake, weigh_all([right_from_top, mistake])) == :wrong_way(z90)
}

expect likeliest_cause(wild_guess, weigh_all([wild_guess])) is none
expect likeliest_cause(along_the_axis, weigh_all([])) is none

// What a student with this habit says to the first examples of its lesson.
fn mistakes_of(habit: Habit, count: Size) -> List<Answer> {
  predictions = List.filled_by(count, number => example(habit, number))
  predictions.map(
    prediction => prediction.answer(Mix.having(habit).predict(prediction.start, prediction.pulses))
  )
}

test "wrong −90° pulses aren't named until +90° pulses say which habit is behind them" {
  minuses = mistakes_of(:minus_ignored, 9)
  expect diagnose(minuses) is none
  expect diagnose(minuses + List.filled(3, right_from_top)) == :suspect(:minus_ignored)
  expect diagnose(minuses + mistakes_of(:left_hand, 9)) == :suspect(:left_hand)
}

test "the left hand isn't named while any one pulse is untried" {
  for pulse in habits.quarter_turns {
    expect diagnose(mistakes_of(:left_hand, 24).filter(answer => answer.pulses != [pulse])) is none
  }
}

test "a mistake is blamed on the left hand once a second pulse has gone the wrong way" {
  answers = mistakes_of(:left_hand, 2)
  expect likeliest_cause(answers[0], weigh_all(answers[..1])) == :wrong_way(x90)
  expect likeliest_cause(answers[1], weigh_all(answers)) == :left_hand
}

test "an arrow along the pulse's axis says nothing of the left hand or of minus signs" {
  for end in Direction.all {
    answers = List.filled(4, Answer { start: :plus_x, pulses: [mx90], end })
    expect lead_of(:left_hand, answers) == -2 and lead_of(:minus_ignored, answers) == -2
  }
}

test "a half turn that stops short and goes the wrong way doesn't name a pulse that was never asked" {
  answers = List.filled(4, Answer { start: :plus_z, pulses: [x180], end: :plus_y })
  expect diagnose(answers) == :suspect(:stops_short)
}
