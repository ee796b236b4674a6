// Chooses the questions that will tell the most about a student's habits.
import json { Json }
import random { Rng }
import ./diagnosis { Evidence, weigh_all }
import ./habits { Answer }
import ./probe { Probe }
import ./target { Target }

const questions_per_target = 4
const probes_to_compare = 16

pub type Question = predict(Probe) | steer(Target)

pub Question is Json

pub fn next_question(answers: [Answer], edit rng: Rng) -> Question {
  if answers.size % questions_per_target == 2 { return :steer(Target.draw(edit rng)) }

  // The shuffle breaks ties, so that each round takes the habits in a new order.
  var evidence = weigh_all(answers)
  rng.shuffle(edit evidence)
  aim = evidence.max_by(item => item.lead()) else panic("there are no habits")

  // A round warms up on short sequences, and goes back to them to follow up a mistake.
  length = if aim.lead() > 0 or answers.size < 4 { 2 } else { 3 }
  padding = length - probe.fewest_pulses(aim.habit)
  drawn = List.filled_by(probes_to_compare, _ => Probe.draw(aim.habit, padding, edit rng))
  best = drawn.max_by(
    one => (
      is_new(one, answers),
      separates(one, aim),
      -loopholes(one, answers),
      doubts_tested(one, evidence),
    )
  ) else panic("no probes were drawn")
  :predict(best)
}

// A question that has just been reviewed would only test the student's memory.
fn is_new(question: Probe, answers: [Answer]) -> Bool {
  not answers.any(answer => answer.start == question.start and answer.pulses == question.pulses)
}

// Whether the best stories for and against a habit would answer this probe differently.
fn separates(question: Probe, evidence: Evidence) -> Bool {
  guilty_end = evidence.guilty.mind.predict(question.start, question.pulses)
  guilty_end != evidence.innocent.mind.predict(question.start, question.pulses)
}

// A half turn can be misread in so many ways that a guess is likely to fit one. So after a mistake
// a question has as few as it can, or random clicking would be accused twice as often.
fn loopholes(question: Probe, answers: [Answer]) -> Int {
  if answers.all(answer => answer.is_right()) { return 0 }
  question.pulses.count(pulse => pulse.turn == :half)
}

fn doubts_tested(question: Probe, evidence: [Evidence]) -> Int {
  evidence.count(item => not item.is_ruled_out() and separates(question, item))
}
