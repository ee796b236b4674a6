// Simulated students, for the tests of whole rounds.
import ./bloch { Pulse, all_pulses }
import ./habits { Answer, Mind }
import ./probe { Starts }
import ./session { Move, Step }
import ./survey { Question }
import ./target { Target }

pub fn route_of(mind: Mind, goal: Target) -> List<Pulse> {
  // Someone who turns X +90° and X −90° the same way needs three of them to go the other.
  routes = [1, 3].flat_map(times => all_pulses.map(pulse => List.filled(times, pulse)))
  routes.first_where(route => mind.explains(goal.answer(route))) else panic("there's no route")
}

pub fn answer_of(mind: Mind, question: Question) -> Answer {
  match question {
    :predict(probe) => probe.answer(mind.predict(probe.start, probe.pulses))
    :steer(goal) => goal.answer(route_of(mind, goal))
  }
}

pub fn move_of(mind: Mind, step: Step, seed: Int, starts: Starts = :anywhere) -> Move {
  match step {
    :asking(:predict(probe)) => :point(mind.predict(probe.start, probe.pulses))
    :asking(:steer(goal)) => :fire(route_of(mind, goal))
    else => :go_on(seed, starts)
  }
}
