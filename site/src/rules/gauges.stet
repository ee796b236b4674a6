// What each habit's gauge shows: the round's evidence, until practice has mended the habit.
import ./diagnosis { Evidence, Standing, ruled_out_lead, suspect_margin }
import ./habits { Habit, Mix }
import ./ladder { holdouts }
import ./session { Session }

// A little is left in the gauge of a habit that was practiced, but not shown to be mended.
const practiced_percent = 26

pub data Gauge { habit: Habit, standing: Standing, percent: Int }

pub fn gauge_of(item: Evidence, session: Session) -> Gauge {
  claim result.habit == item.habit

  // Practice speaks for the mended habit and those that it covers, and the evidence for all others.
  claim if session.step is :finished(:mended(whole)) and Mix.having(whole).has(item.habit) {
    result.standing is :mended | :practiced
  } else {
    result.standing == item.standing() and result.standing is not :mended | :practiced
  }

  claim if session.step == :finished(:mended(item.habit)) { result.standing == :mended }

  habit = item.habit
  if session.step is :finished(:mended(whole)) and Mix.having(whole).has(habit) {
    // The questions were chosen for the whole habit, so a second one may have hidden this part.
    if habit == whole or holdouts(habit, session.practice_answers()).is_empty() {
      return Gauge { habit, standing: :mended, percent: 0 }
    }

    return Gauge { habit, standing: :practiced, percent: practiced_percent }
  }

  Gauge { habit, standing: item.standing(), percent: percent_of(item) }
}

// Only a suspect fills its gauge, however sure it is that a part of it is there. And only a habit
// that's ruled out empties it.
fn percent_of(item: Evidence) -> Int {
  (empty, full) = (ruled_out_lead, suspect_margin)
  least = if item.is_ruled_out() { empty } else { empty + 1 }
  most = if item.standing() == :suspected { full } else { full - 1 }
  100 * (item.lead().clamp(least, most) - empty) / (full - empty)
}
