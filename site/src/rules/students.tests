// Simulated students, for the tests of whole rounds.
import ./bloch { Pulse, all_pulses }
import ./habits { Answer, Mind }
import ./probe { Probe, Starts }
import ./session { Move, Session, Step }
import ./survey { Question }
import ./target { Target }

pub fn route_of(mind: Mind, goal: Target) -> List<Pulse> {
  // Someone who turns X +90° and X −90° the same way needs three of them to go the other.
  routes = [1, 3].flat_map(times => all_pulses.map(pulse => List.filled(times, pulse)))
  routes.first_where(route => mind.explains(goal.answer(route))) else panic("there's no route")
}

pub fn answer_of(mind: Mind, question: Question) -> Answer {
  match question {
    :predict(probe) => probe.answer(mind.predict(probe.start, probe.pulses))
    :steer(goal) => goal.answer(route_of(mind, goal))
  }
}

pub fn move_of(mind: Mind, step: Step, seed: Int, starts: Starts = :anywhere) -> Move {
  match step {
    :asking(:predict(probe)) => :point(mind.predict(probe.start, probe.pulses))
    :asking(:steer(goal)) => :fire(route_of(mind, goal))
    else => :go_on(seed, starts)
  }
}

// Plays practice to its end, as a student who gives the true answer to any question that they've
// missed in it, and answers all others as `mind` would. Bit n of `switch` is on for the nth draw.
pub fn recall_through(take lesson: Session, mind: Mind, seed: Int, switch: Int) -> Session {
  var session = lesson, missed = List<Probe>()
  first = session.log.size
  while session.step is not :finished(_) {
    var answering = mind
    if session.step is :asking(:predict(asked)) {
      if missed.has(asked) { answering = Mind {} }
      if not answer_of(answering, :predict(asked)).is_right() { missed.push(copy asked) }
    }

    starts = Starts.all[(switch >> (session.log.size - first)) & 1]
    session.play(move_of(answering, session.step, seed + session.log.size, starts: starts))
  }

  session
}

pub const always_off = 0
pub const always_on = -1
