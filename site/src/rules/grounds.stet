// What's promised of a round's findings: each has its grounds in the student's own answers. This is
// all proof, and none of it runs.
import ./diagnosis { Evidence, diagnose, telling_against }
import ./gauges { gauge_of }
import ./habits { Habit, Mix, all_mixes }
import ./ladder { catches, has_outgrown, holdouts, rungs, stopping_rung }
import ./session { Session }

// Nobody is accused, cleared or called mended without the answers to show for it.
pub proof fn findings_have_grounds(session: Session, habit: Habit) {
  require is_earned(session)

  claim if session.step is :teaching(_) | :finished(:mended(_) | :unmended(_)) {
    session.answers.count(answer => not answer.is_right()) >= 3
  }

  claim if session.step == :finished(:clear) { telling_against(habit, session.answers) >= 2 }
  claim if session.step == :finished(:mended(habit)) {
    session.practice is some(practice)
      and session.log[practice_start(session)..].count(entry => entry.answer.is_right())
        == practice.rung
      and if practice.misses == 0 {
        practice.rung == rungs(habit)
      } else {
        practice.rung >= rungs(habit)
      }
  }
}

// Whatever other habits a student has, they can't be called mended without giving an answer in
// practice that they wouldn't have given before, and hadn't just been shown. Nor can one who has
// mended only part of the habit. That goes for a round's outcome, and for every gauge.
pub proof fn mended_takes_a_change(session: Session, item: Evidence, mix: Mix) {
  require is_earned(session)
  require session.step == :finished(:mended(item.habit))
    or gauge_of(item, session).standing == :mended
  require all_mixes.has(mix) and (mix.has(item.habit) or mix.has_only_part_of(item.habit))
  claim has_changed(session, mix)

  // A flawless climb passed the mix's own rung. In every other case, no holdout is left.
  if session.step != :finished(:mended(item.habit)) or session.practice?.phase() != :flawless {
    prove holdouts(item.habit, session.practice_answers()).is_empty()
    outgrowing_is_a_change(session, mix)
  }
}

// Some answer in practice isn't the mix's, and is to a question that hadn't been missed in it.
spec fn has_changed(session: Session, mix: Mix) -> Bool {
  (log, first) = (session.log, practice_start(session))
  first >= 0 and any i in first..log.size {
    answer = log[i].answer
    not mix.explains(answer) and every j in first..i {
      earlier = log[j].answer
      earlier.is_right() or earlier.start != answer.start or earlier.pulses != answer.pulses
    }
  }
}

// What a student is told follows from the answers at the end of their logbook. Every session
// that was played from the start is earned, as Session claims.
pub spec fn is_earned(session: Session) -> Bool {
  follows_verdict(session) and follows_log(session) and follows_ladder(session)
}

spec fn follows_verdict(session: Session) -> Bool {
  match (session.step, session.practice) {
    (_, some(practice)) => diagnose(session.answers) == :suspect(practice.habit)
    (:finished(:clear), none) => diagnose(session.answers) == :clear
    (:finished(_), none) => diagnose(session.answers) == :no_pattern
    else => true
  }
}

// The log ends with the answers that are weighed, and then those that the ladder counts.
spec fn follows_log(session: Session) -> Bool {
  (log, first) = (session.log, practice_start(session))
  round_start = first - session.answers.size
  round_start >= 0
    and every i in 0..session.answers.size { log[round_start + i].answer == session.answers[i] }
    and if session.practice is some(practice) {
      log[first..].count(entry => entry.answer.is_right()) == practice.rung
        and every i in first..log.size {
          log[i].question is :predict(asked) and asked.aim == practice.habit
        }
    }
}

// Until there's a miss, each mix that has the habit, or just a part of it, is caught at its own
// rung. So a student who has passed that rung has given an answer that the mix wouldn't. After a
// miss, the habit is mended only if no such mix is left.
spec fn follows_ladder(session: Session) -> Bool {
  practice = session.practice else return true
  if practice.phase() is :after_miss | :past_plan {
    return session.step is not :finished(:mended(_))
      or practice.has_passed(session.practice_answers())
  }

  log = session.log
  every mix in all_mixes {
    if stopping_rung(practice.habit, practice.opening, mix) is some(stop) {
      if stop < practice.rung {
        any i in practice_start(session)..log.size { i >= 0 and not mix.explains(log[i].answer) }
      } else if stop == practice.rung and session.step is :asking(:predict(asked)) {
        catches(asked, mix)
      }
    }
  }
}

// Where practice begins in the log, which is at its end if there's been none this round.
spec fn practice_start(session: Session) -> Int {
  practice = session.practice else return session.log.size
  session.log.size - practice.rung - practice.misses
}

// A lemma, which leads from the code's test of practice's answers to the log.
proof fn outgrowing_is_a_change(session: Session, mix: Mix) {
  require practice_start(session) >= 0 and has_outgrown(mix, session.practice_answers())
  claim has_changed(session, mix)
}
