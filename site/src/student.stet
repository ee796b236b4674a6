// The student's progress. Every change to it is a move in the session's rules.
import ./rules/bloch { Pulse }
import ./rules/session { Move, Session }

pub var progress = Session()

// The pulses that have been lined up for a goal, and not yet fired.
pub var chosen = List<Pulse>()

pub fn choose(pulse: Pulse) { @chosen.push(pulse) }

pub fn unchoose() { _ = @chosen.pop() }

pub fn play(move: Move) {
  @progress.play(move)
  @chosen.clear()
}

pub fn go_on() {
  play(:go_on(Random.below(Int.max_value())))
  Window.focus("prompt")
}
