// The simulated student, for the tests of whole rounds.
import ../pupil { Quirk, work_out }
import ./bloch { Direction, Pulse, all_pulses }
import ./habits { Answer, Habit, Mix }
import ./prediction { Prediction }
import ./session { Move, Session, Step }
import ./starts { Starts }
import ./survey { Question }
import ./target { Target }

// How a student behaves in practice. Before it, they always answer with their habits.
pub type Effort =
  | learns_nothing
  // They keep their habits, but give the true answer to a question that they've missed.
  | recalls
  // They drop their habits, apart from in these answers of practice, which count from 0.
  | learns(relapses: List<Int>)

// With the defaults, a student has no habits.
pub data Student { mix: Mix = Mix {}, effort: Effort = :learns_nothing }

// Where "Start from |0⟩" stands. In a pattern, bit n is whether it's on after n more answers.
pub type Switch = off | on | flipped(pattern: Int)

pub const off_and_on: List<Switch> = [:off, :on]

pub fn Switch.starts(self, answered: Int = 0) -> Starts {
  is_on = match self {
    :off => false
    :on => true
    :flipped(pattern) => ((pattern >> answered) & 1) == 1
  }

  if is_on { :ground } else { :anywhere }
}

// Plays on until a round ends.
pub fn Student.play_round(self, from: Session, seed: Int = 0, switch: Switch = :off) -> Session {
  @play_until(from, seed, switch, session => session.outcomes.size > from.outcomes.size)
}

// The first question of practice, for a student who has just this habit.
pub fn taught(habit: Habit, switch: Switch = :off) -> Session {
  student = Student { mix: Mix.having(habit) }
  var session =
    student.play_until(Session(), 0, switch, now => now.step is :teaching(_) | :finished(_))
  expect session.step == :teaching(habit)
  session.play(:go_on(0, switch.starts()))
  session
}

// The student keeps their own count of practice, so as not to rely on the session's.
fn Student.play_until(
  self,
  from: Session,
  seed: Int,
  switch: Switch,
  is_done: fn(Session) -> Bool,
) -> Session {
  var session = copy from, practiced = List<Answer>()
  while not is_done(session) {
    var mix = copy @mix
    if session.practice is not none and session.step is :asking(:predict(asked)) {
      if @knows(asked, practiced) { mix = Mix {} }
      practiced.push(answer_of(mix, :predict(asked)))
    }

    starts = switch.starts(answered: session.log.size - from.log.size)
    session.play(move_of(mix, session.step, seed + session.log.size, starts))
  }

  session
}

// Whether the student gives the true answer, after these earlier ones in practice.
fn Student.knows(self, asked: Prediction, earlier: [Answer]) -> Bool {
  match @effort {
    :learns_nothing => false
    :recalls => was_missed(asked.start, asked.pulses, earlier)
    :learns(relapses) => not relapses.has(earlier.size)
  }
}

pub fn was_missed(start: Direction, pulses: [Pulse], earlier: [Answer]) -> Bool {
  earlier.any(answer => answer.start == start and answer.pulses == pulses and not answer.is_right())
}

// Answers the question that's open, and goes on from its review.
pub fn answer_as(edit session: Session, mix: Mix) {
  for _ in 0..2 {
    session.play(move_of(mix, session.step, session.log.size, :anywhere))
  }
}

fn move_of(mix: Mix, step: Step, seed: Int, starts: Starts) -> Move {
  match step {
    :asking(:predict(prediction)) => :point(mix.predict(prediction.start, prediction.pulses))
    :asking(:steer(goal)) => :fire(route_of(mix, goal))
    else => :go_on(seed, starts)
  }
}

pub fn answer_of(mix: Mix, question: Question) -> Answer {
  match question {
    :predict(prediction) => prediction.answer(mix.predict(prediction.start, prediction.pulses))
    :steer(goal) => goal.answer(route_of(mix, goal))
  }
}

fn route_of(mix: Mix, goal: Target) -> List<Pulse> {
  // Someone who turns X +90° and X −90° the same way needs three of them to go the other.
  routes = [1, 3].flat_map(times => all_pulses.map(pulse => List.filled(times, pulse)))
  routes.first_where(route => mix.explains(goal.answer(route))) else panic("there's no route")
}

// Where the page tests' pupil says that the arrow ends. Its quirks needn't be any mix.
pub fn pupil_says(quirk: Quirk, start: Direction, pulses: [Pulse]) -> Direction {
  said = work_out(start.label, pulses.map(pulse => pulse.label()), quirk: quirk)
  Direction.all.first_where(end => end.label == said) else panic("it's a direction")
}
