// How far up its ladder a practice has come. The ladder on the screen and the words at the end of
// the round both tell of this.
import ./habits { Answer }
import ./ladder { rung_length, rungs }
import ./practice { Practice }
import ./prediction { fewest_pulses, needs_lead_in }
import ./session { Session, Step }
import ./starts { Starts }

// What the pulses under test have round them. A lesson that has come back can't tell how long the
// next question will be, so there it's undecided.
pub type Cover = alone | lead_in | hidden | undecided

// `length` is how many pulses the rung had when it was last asked, or else is planned to have.
pub data Rung { length: Int, cover: Cover }

// The first `passed` rungs have been answered rightly.
pub data Climb { rungs: List<Rung>, passed: Size, misses: Size }

// Returns none unless this round has come to a lesson.
pub fn climb_of(session: Session, starts: Starts) -> Climb? {
  underway = try session.practice
  is_teaching = session.step is :teaching(_)

  // Under a lesson, the ladder tells of the question that will be drawn next.
  practice = if is_teaching { underway.drawn_from(starts) } else { underway }
  answers = session.practice_answers()
  asked = lengths_asked(answers, session.step)
  count = if practice.has_passed(answers) {
    practice.rung
  } else {
    max(practice.rung + 1, rungs(practice.habit))
  }

  ladder = List.filled_by(count, rung => {
    length = asked.get(rung) else rung_length(practice.habit, practice.opening, rung)
    is_undecided = is_teaching and rung == practice.rung and practice.misses > 0
    Rung { length, cover: if is_undecided { :undecided } else { cover_of(practice, rung, length) } }
  })

  Climb { rungs: ladder, passed: practice.rung, misses: practice.misses }
}

// Those of the rungs that are passed, and then that of the current one, if it has been asked.
fn lengths_asked(answers: [Answer], step: Step) -> List<Int> {
  var lengths = answers.filter(answer => answer.is_right()).map(answer => answer.pulses.size)
  if step is :asking(:predict(open)) {
    lengths.push(open.pulses.size)
  } else if answers.last() is some(last) and not last.is_right() {
    lengths.push(last.pulses.size)
  }

  lengths
}

fn cover_of(practice: Practice, rung: Int, length: Int) -> Cover {
  others = length - fewest_pulses(practice.habit)
  if others == 0 { return :alone }
  is_lead_in = rung == 0 and others == 1 and needs_lead_in(practice.habit, practice.opening)
  if is_lead_in { :lead_in } else { :hidden }
}
