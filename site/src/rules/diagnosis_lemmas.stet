// Steps toward the claims in diagnosis.stet and evidence.stet. None of these is a promise itself.
part of diagnosis

// All that `diagnose` needs to know of the habit with the widest margin.
proof fn strongest_is_a_fair_suspect(strongest: Evidence, answers: [Answer]) {
  require weigh_all(answers).has(strongest)
  require every other in weigh_all(answers) { other.margin() <= strongest.margin() }
  claim strongest.margin()
    <= slip_cost * answers.count(answer => not answer.is_right()) - habit_cost
  claim every habit in all_habits { is_fair_to_steady_habit(strongest, habit, answers) }
  claim every mind in all_minds { is_fair_to_wrong_ways(strongest, mind, answers) }
  claim every mind: Mind {
    every pulse: Pulse {
      if mind.has(strongest.habit) and strongest.habit.covers(pulse) { mind.flipped.has(pulse) }
    }
  }

  margin_needs_mistakes(strongest, answers)
  habits.covered_pulses_are_flipped(strongest.habit)
  prove every habit in all_habits { is_fair_to_steady_habit(strongest, habit, answers) } by {
    steady_habit_has_the_best_margin(habit, strongest, answers)
    if all_habits.find(habit) is some(at) {
      steady_habit_has_the_best_margin(habit, weigh_all(answers)[at], answers)
    }
  }

  prove every mind in all_minds { is_fair_to_wrong_ways(strongest, mind, answers) } by {
    wrong_ways_are_a_close_rival(mind, strongest, answers)
  }
}

spec fn is_fair_to_steady_habit(strongest: Evidence, habit: Habit, answers: [Answer]) -> Bool {
  if answers.all(answer => Mind.having(habit).explains(answer)) {
    strongest.margin() >= -habit_cost and (strongest.habit == habit or strongest.margin() <= 0)
  }
}

spec fn is_fair_to_wrong_ways(strongest: Evidence, mind: Mind, answers: [Answer]) -> Bool {
  if mind.has_only_wrong_ways() and answers.all(answer => mind.explains(answer)) {
    mind.has_whole(strongest.habit) or strongest.margin() < suspect_margin
  }
}

// One innocent story is that every mistake was a slip, and that limits any habit's margin.
proof fn margin_needs_mistakes(item: Evidence, answers: [Answer]) {
  require is_weighed(item, answers)
  claim item.rival.cost - item.guilty.cost
    <= slip_cost * answers.count(answer => not answer.is_right()) - habit_cost

  // The mind with no habits is among those that were weighed.
  habits.simple_minds_are_listed()
  prove every answer in answers { Mind {}.explains(answer) == answer.is_right() } by {
    habits.no_habits_means_right(answer)
  }

  prove slips_for(item.habit, Mind {}, answers) <= answers.count(answer => not answer.is_right())
  prove item.guilty.cost >= habit_cost
}

// If one habit explains every answer, no story that has any habit can be cheaper.
proof fn steady_habit_has_the_best_margin(habit: Habit, item: Evidence, answers: [Answer]) {
  require all_habits.has(habit)
  require is_weighed(item, answers)
  claim if answers.all(answer => Mind.having(habit).explains(answer)) {
    if item.habit == habit {
      item.guilty.cost <= item.rival.cost + habit_cost
    } else {
      item.rival.cost <= item.guilty.cost
    }
  }

  habits.simple_minds_are_listed()
  prove all_minds.has(Mind.having(habit))
  prove item.guilty.cost >= habit_cost
  if answers.all(answer => Mind.having(habit).explains(answer)) {
    prove cost_for(item.habit, Mind.having(habit), answers) == habit_cost
  }
}

// No mix of wrong ways costs so much that, if it explains every answer, it can be outdone.
proof fn wrong_ways_are_a_close_rival(mind: Mind, item: Evidence, answers: [Answer]) {
  require all_minds.has(mind)
  require is_weighed(item, answers)
  claim if mind.has_only_wrong_ways() and answers.all(answer => mind.explains(answer)) {
    mind.has_whole(item.habit) or item.rival.cost - item.guilty.cost < suspect_margin
  }

  habits.wrong_ways_are_few(mind)
  prove item.guilty.cost >= habit_cost
  if mind.has_only_wrong_ways() and answers.all(answer => mind.explains(answer)) {
    prove cost_for(item.habit, mind, answers) <= suspect_margin
  }
}

proof fn slips_split(habit: Habit, mind: Mind, answers: [Answer]) {
  claim slips(mind, answers)
    == slips_for(habit, mind, answers)
      + slips(mind, answers.filter(answer => answer.is_blind_to(habit)))
}
