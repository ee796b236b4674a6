// The survey is a round's questions before any lesson. This chooses those that will tell the most
// about a student's habits.
import json { Json }
import random { Rng }
import ./bloch { Direction }
import ./diagnosis { Evidence, Story, weigh_all }
import ./habits { Answer }
import ./prediction { Prediction }
import ./starts { Starts }
import ./target { Target }

// The third question asks the student to steer, and so does every fourth after it.
const first_steering = 3
const steering_every = 4

const warm_up_questions = 4
const predictions_to_compare = 16
const longest_from_ground = 4

pub type Question = predict(Prediction) | steer(Target)

pub Question is Json

pub fn Question.start(self) -> Direction {
  match self {
    :predict(asked) => asked.start
    :steer(goal) => goal.start
  }
}

pub fn next_question(answers: [Answer], starts: Starts, edit rng: Rng) -> Question {
  claim if starts == :ground { result.start() == :plus_z }

  number = answers.size + 1
  if number % steering_every == first_steering { return :steer(Target.draw(starts, edit rng)) }

  // The shuffle breaks ties, so that each round takes the habits in a new order.
  var evidence = weigh_all(answers)
  rng.shuffle(edit evidence)
  aim = evidence.max_by(urgency) else panic("there are no habits")
  drawn = draw_candidates(aim, answers.size, starts, edit rng)
  best = drawn.max_by(one => merit(one, aim, evidence, answers)) else panic("none was drawn")
  :predict(best)
}

// Which habit to ask about next. Each field only breaks ties in those above it.
data Urgency {
  // There's nothing more to learn about a habit that's ruled out.
  is_in_doubt: Bool,
  // The habit that's nearest to being named may end the round soonest.
  margin: Int,
  // Only a whole mistake can be named, so a wide habit comes before its parts.
  is_whole: Bool,
}

Urgency is Ordered

fn urgency(item: Evidence) -> Urgency {
  Urgency {
    is_in_doubt: not item.is_ruled_out(),
    margin: item.margin(),
    is_whole: item.guilty.mix.has_whole(item.habit),
  }
}

fn draw_candidates(
  aim: Evidence,
  answered: Size,
  starts: Starts,
  edit rng: Rng,
) -> List<Prediction> {
  claim if starts == :ground {
    every one in result { one.start == :plus_z }
  }

  // A round warms up on short sequences, and goes back to them to follow up a mistake. But a
  // left hand gets any two quarter turns right.
  is_short = (aim.lead() > 0 or answered < warm_up_questions) and aim.habit != :left_hand
  length = if is_short { 2 } else { 3 }

  // From +z a habit has so few short questions that a round can use them up, or find that none of
  // them tells it from its rival. Longer ones are there to fall back on.
  longest = if starts == :ground { longest_from_ground } else { length }
  var drawn = List<Prediction>()
  for size in length..=longest {
    invariant if starts == :ground {
      every one in drawn { one.start == :plus_z }
    }

    padding = size - prediction.fewest_pulses(aim.habit)
    drawn += List.filled_by(
      predictions_to_compare,
      _ => Prediction.draw(aim.habit, padding, starts, edit rng),
    )
  }

  drawn
}

// Which question to ask about that habit. Each field only breaks ties in those above it.
data Merit {
  // A repeat would test only the student's memory, however telling it was the first time.
  is_new: Bool,
  // A habit of half turns can't be ruled out while an axis is untested, whatever else is asked.
  tests_a_new_axis: Bool,
  // The habit's margin moves only if its story and its rival's answer differently.
  separates_rivals: Bool,
  // A longer question is only a fallback, for when no shorter one does as well on the above.
  shortness: Int,
  // A lucky guess misleads the round, which costs more than one question that tells less.
  tightness: Int,
  // What it tells of the other habits is a bonus, which shortens the round.
  doubts_tested: Int,
}

Merit is Ordered

fn merit(question: Prediction, aim: Evidence, evidence: [Evidence], answers: [Answer]) -> Merit {
  Merit {
    is_new: question.is_new(answers),
    tests_a_new_axis: aim.untested.any(pulse => question.shows_in(aim.habit, pulse)),
    separates_rivals: separates(question, aim.guilty, aim.rival),
    shortness: -question.pulses.size,
    tightness: -loopholes(question, answers),
    doubts_tested: doubts_tested(question, evidence),
  }
}

// Whether two stories would answer this prediction differently.
fn separates(question: Prediction, one: Story, other: Story) -> Bool {
  end = one.mix.predict(question.start, question.pulses)
  end != other.mix.predict(question.start, question.pulses)
}

// A half turn can be misread in so many ways that a guess is likely to fit one. So after a mistake
// a question has as few as it can, or random clicking would be accused twice as often.
fn loopholes(question: Prediction, answers: [Answer]) -> Int {
  if answers.all(answer => answer.is_right()) { return 0 }
  question.pulses.count(pulse => pulse.turn == :half)
}

fn doubts_tested(question: Prediction, evidence: [Evidence]) -> Int {
  evidence.count(
    item => not item.is_ruled_out() and separates(question, item.guilty, item.innocent)
  )
}
