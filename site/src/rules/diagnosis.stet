// The verdict on a round's answers, and all that's promised of it and of the gauges. The scoring
// behind them is in evidence.stet, and the steps of the proofs are in diagnosis_lemmas.stet.
import ./bloch { Axis, Pulse, run }
import ./habits { Answer, Habit, Mix, all_habits, all_mixes, misread_about, only_meets_own_axis }

part evidence, diagnosis_lemmas

// A round gives up after this many slips, or this many answers.
const most_slips = 5
const most_answers = 24

pub type Verdict = suspect(Habit) | clear | no_pattern

// Returns none while more answers are needed.
pub fn diagnose(answers: [Answer]) -> Verdict? {
  // Nobody is accused with fewer than three mistakes.
  claim if result is some(:suspect(_)) { answers.count(answer => not answer.is_right()) >= 3 }

  // A habit is named just when a gauge says "Suspected", and it's the one with the most evidence.
  claim (result is some(:suspect(_)))
    == any item in weigh_all(answers) { item.standing() == :suspected }
  claim if result is some(:suspect(named)) {
    any item in weigh_all(answers) {
      item.habit == named and every other in weigh_all(answers) { other.margin() <= item.margin() }
    }
  }

  // A student is cleared just when every gauge says "Ruled out", and for each habit they got two
  // answers right that it would have got wrong.
  claim (result == :clear) == every item in weigh_all(answers) {
    item.standing() == :ruled_out and telling_against(item.habit, answers) >= 2
  }

  claim if result == :clear {
    every habit: Habit { telling_against(habit, answers) >= 2 }
  }

  // A round takes at most 24 answers, and doesn't give up before it has five.
  claim if result is none { answers.size < 24 }
  claim if result == :no_pattern { answers.size >= 5 }

  // If one habit explains every answer, the student is neither cleared nor accused of another.
  claim every habit in all_habits {
    if answers.all(answer => Mix.having(habit).explains(answer)) {
      result != :clear and if result is some(:suspect(named)) { named == habit }
    }
  }

  // If wrong quarter turns alone explain every answer, the habit that's named is made only of them.
  claim every mix in all_mixes {
    if mix.has_only_wrong_ways()
        and answers.all(answer => mix.explains(answer))
        and result is some(:suspect(named)) {
      mix.has_whole(named) and every pulse: Pulse {
        if named.covers(pulse) { mix.flipped.has(pulse) }
      }
    }
  }

  evidence = weigh_all(answers)

  // A +90° pulse that has shown only in half turns is level with stopping short, which comes first.
  strongest = evidence.max_by(item => (item.margin(), item.habit == :stops_short))
    else panic("there are no habits")
  proof strongest_is_a_fair_suspect(strongest, answers)

  if strongest.margin() >= suspect_margin { return :suspect(strongest.habit) }
  if evidence.all(item => item.is_ruled_out())
      and all_habits.all(habit => is_refuted(habit, answers)) {
    return :clear
  }

  if unexplained(answers, evidence) >= most_slips or answers.size >= most_answers {
    return :no_pattern
  }

  none
}

// An answer in which a habit's pulses only meet their own axes counts neither for nor against that
// habit, whatever the student said in it or before it.
pub proof fn own_axis_counts_for_nothing(
  habit: Habit,
  answers: [Answer],
  earlier: Evidence,
  later: Evidence,
) {
  require answers.last() is some(last) and only_meets_own_axis(habit, last)
  require weigh_all(answers[..answers.size - 1]).has(earlier) and weigh_all(answers).has(later)
  require earlier.habit == habit and later.habit == habit
  claim later.lead() == earlier.lead() and later.margin() == earlier.margin()

  spec before = answers[..answers.size - 1]
  prove is_weighed(earlier, before) and is_weighed(later, answers)
  prove every mix in all_mixes {
    cost_for(later.habit, mix, answers) == cost_for(later.habit, mix, before)
  }

  prove later.guilty.cost == earlier.guilty.cost
  prove later.innocent.cost == earlier.innocent.cost
  prove later.rival.cost == earlier.rival.cost
}

// A gauge says "Ruled out" only after two answers that count for it, and that a student with just
// that habit wouldn't have given.
pub proof fn ruling_out_takes_two(item: Evidence, answers: [Answer]) {
  require weigh_all(answers).has(item)
  claim if item.standing() == :ruled_out {
    slips_for(item.habit, Mix.having(item.habit), answers) >= 2
  }

  habits.simple_mixes_are_listed()
  prove is_weighed(item, answers)
  prove all_mixes.has(Mix.having(item.habit))
  prove item.innocent.cost >= 0
}

// A habit of half turns is ruled out only once, for each axis, the student has got right an answer
// that the habit about just that axis would get wrong.
pub proof fn ruling_out_takes_every_axis(item: Evidence, answers: [Answer], axis: Axis) {
  require weigh_all(answers).has(item) and item.habit is :always_flips | :stops_short
  claim if item.standing() == :ruled_out {
    any answer in answers {
      answer.is_right()
        and answer.end != misread_about(axis, item.habit, answer.start, answer.pulses)
    }
  }

  prove item.untested == untested_half_turns(item.habit, answers)
  prove item.habit.tour().has(Pulse { axis, turn: :half })
}

// A student who steadily misreads the half turn about one axis, and nothing else, is never cleared.
pub proof fn one_misread_half_turn_is_not_cleared(habit: Habit, axis: Axis, answers: [Answer]) {
  require habit is :always_flips | :stops_short
  require every answer in answers {
    answer.end == misread_about(axis, habit, answer.start, answer.pulses)
  }

  claim diagnose(answers) != :clear

  habits.every_habit_is_listed(habit)
  if all_habits.find(habit) is some(at) {
    ruling_out_takes_every_axis(weigh_all(answers)[at], answers, axis)
  }
}

// How many answers the best account of the whole round has to call slips. No answer is blind to
// order, so that account is one of reversed order's two stories.
fn unexplained(answers: [Answer], evidence: [Evidence]) -> Int {
  order = evidence.first_where(item => item.habit == :reversed_order) else panic("it's a habit")
  best = if order.lead() > 0 { order.guilty } else { order.innocent }
  slips(best.mix, answers)
}

// Gauges alone can't clear a student. A pulse's gauge may blame its mistakes on a swap, while the
// answers that rule out that swap are among those that it leaves out.
fn is_refuted(habit: Habit, answers: [Answer]) -> Bool {
  claim result == (telling_against(habit, answers) >= 2)

  mix = Mix.having(habit)
  answers.count(answer => answer.is_right() and not mix.explains(answer)) >= answers_to_rule_out
}

// How many answers are right, and would have been wrong with this habit.
pub spec fn telling_against(habit: Habit, answers: [Answer]) -> Int {
  answers.count(answer => {
    answer.end == run(answer.start, answer.pulses)
      and answer.end != Mix.having(habit).predict(answer.start, answer.pulses)
  })
}
