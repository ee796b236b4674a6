// The student's progress. Every change to it is a move in the session's rules.
import ./rules/bloch { Pulse }
import ./rules/session { Move, Session }

pub var progress = Session()

// The pulses that have been lined up for a goal, and not yet fired.
pub var chosen = List<Pulse>()

// How many of this lesson's examples have been passed.
pub var example_number: Size = 0

pub fn next_example() { @example_number += 1 }

pub fn choose(pulse: Pulse) { @chosen.push(pulse) }

pub fn unchoose() { _ = @chosen.pop() }

pub fn play(move: Move) {
  @progress.play(move)
  @chosen.clear()
  @example_number = 0
}

pub fn go_on() {
  play(:go_on(Random.below(Int.max_value())))
  Window.focus("prompt")
}
