// Chooses the questions that will tell the most about a student's habits.
import json { Json }
import random { Rng }
import ./bloch { Direction }
import ./diagnosis { Evidence, Story, weigh_all }
import ./habits { Answer }
import ./probe { Probe }
import ./starts { Starts }
import ./target { Target }

const questions_per_target = 4
const probes_to_compare = 16
const longest_from_ground = 4

pub type Question = predict(Probe) | steer(Target)

pub Question is Json

pub fn Question.start(self) -> Direction {
  match self {
    :predict(asked) => asked.start
    :steer(goal) => goal.start
  }
}

pub fn next_question(answers: [Answer], starts: Starts, edit rng: Rng) -> Question {
  claim if starts == :ground { result.start() == :plus_z }

  if answers.size % questions_per_target == 2 { return :steer(Target.draw(starts, edit rng)) }

  // The shuffle breaks ties, so that each round takes the habits in a new order.
  var evidence = weigh_all(answers)
  rng.shuffle(edit evidence)
  aim = evidence.max_by(
    item => (not item.is_ruled_out(), item.margin(), item.guilty.mind.has_whole(item.habit))
  ) else panic("there are no habits")

  // A round warms up on short sequences, and goes back to them to follow up a mistake. But a
  // left hand gets any two quarter turns right.
  is_short = (aim.lead() > 0 or answers.size < 4) and aim.habit != :left_hand
  length = if is_short { 2 } else { 3 }

  // From +z a habit has so few short questions that a round can use them up, or find that none of
  // them tells it from its rival. Longer ones are there to fall back on.
  longest = if starts == :ground { longest_from_ground } else { length }
  var drawn = List<Probe>()
  for size in length..=longest {
    invariant if starts == :ground {
      every one in drawn { one.start == :plus_z }
    }

    padding = size - probe.fewest_pulses(aim.habit)
    drawn += List.filled_by(
      probes_to_compare,
      _ => Probe.draw(aim.habit, padding, starts, edit rng),
    )
  }

  best = drawn.max_by(
    one => (
      one.is_new(answers),
      aim.untested.any(pulse => one.shows_in(aim.habit, pulse)),
      separates(one, aim.guilty, aim.rival),
      -one.pulses.size,
      -loopholes(one, answers),
      doubts_tested(one, evidence),
    )
  ) else panic("no probes were drawn")
  :predict(best)
}

// Whether two stories would answer this probe differently.
fn separates(question: Probe, one: Story, other: Story) -> Bool {
  end = one.mind.predict(question.start, question.pulses)
  end != other.mind.predict(question.start, question.pulses)
}

// A half turn can be misread in so many ways that a guess is likely to fit one. So after a mistake
// a question has as few as it can, or random clicking would be accused twice as often.
fn loopholes(question: Probe, answers: [Answer]) -> Int {
  if answers.all(answer => answer.is_right()) { return 0 }
  question.pulses.count(pulse => pulse.turn == :half)
}

fn doubts_tested(question: Probe, evidence: [Evidence]) -> Int {
  evidence.count(
    item => not item.is_ruled_out() and separates(question, item.guilty, item.innocent)
  )
}
