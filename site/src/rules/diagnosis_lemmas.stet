// Steps toward the claims in diagnosis.stet and evidence.stet. None of these is a promise itself.
part of diagnosis

// All that `diagnose` needs to know of the habit with the widest margin.
proof fn strongest_is_a_fair_suspect(strongest: Evidence, answers: [Answer]) {
  require weigh_all(answers).has(strongest)
  require every other in weigh_all(answers) { other.margin() <= strongest.margin() }
  claim strongest.margin()
    <= slip_cost * answers.count(answer => not answer.is_right()) - habit_cost
  claim every habit in all_habits { is_fair_to_steady_habit(strongest, habit, answers) }
  claim every mix in all_mixes { is_fair_to_wrong_ways(strongest, mix, answers) }
  claim every mix: Mix {
    every pulse: Pulse {
      if mix.has(strongest.habit) and strongest.habit.covers(pulse) { mix.flipped.has(pulse) }
    }
  }

  margin_needs_mistakes(strongest, answers)

  // A mix that has the habit turns each pulse that it covers the wrong way.
  habits.covered_pulses_are_flipped(strongest.habit)
  prove every habit in all_habits { is_fair_to_steady_habit(strongest, habit, answers) } by {
    steady_habit_has_the_best_margin(habit, strongest, answers)
    if all_habits.find(habit) is some(at) {
      steady_habit_has_the_best_margin(habit, weigh_all(answers)[at], answers)
    }
  }

  prove every mix in all_mixes { is_fair_to_wrong_ways(strongest, mix, answers) } by {
    wrong_ways_are_a_close_rival(mix, strongest, answers)
  }
}

spec fn is_fair_to_steady_habit(strongest: Evidence, habit: Habit, answers: [Answer]) -> Bool {
  if answers.all(answer => Mix.having(habit).explains(answer)) {
    strongest.margin() >= -habit_cost and (strongest.habit == habit or strongest.margin() <= 0)
  }
}

spec fn is_fair_to_wrong_ways(strongest: Evidence, mix: Mix, answers: [Answer]) -> Bool {
  if mix.has_only_wrong_ways() and answers.all(answer => mix.explains(answer)) {
    mix.has_whole(strongest.habit) or strongest.margin() < suspect_margin
  }
}

// One innocent story is that every mistake was a slip, and that limits any habit's margin.
proof fn margin_needs_mistakes(item: Evidence, answers: [Answer]) {
  require is_weighed(item, answers)
  claim item.rival.cost - item.guilty.cost
    <= slip_cost * answers.count(answer => not answer.is_right()) - habit_cost

  // The mix with no habits is among those that were weighed.
  habits.simple_mixes_are_listed()
  prove every answer in answers { Mix {}.explains(answer) == answer.is_right() } by {
    habits.no_habits_means_right(answer)
  }

  prove slips_for(item.habit, Mix {}, answers) <= answers.count(answer => not answer.is_right())
  prove item.guilty.cost >= habit_cost
}

// If one habit explains every answer, no story that has any habit can be cheaper.
proof fn steady_habit_has_the_best_margin(habit: Habit, item: Evidence, answers: [Answer]) {
  require all_habits.has(habit)
  require is_weighed(item, answers)
  claim if answers.all(answer => Mix.having(habit).explains(answer)) {
    if item.habit == habit {
      item.guilty.cost <= item.rival.cost + habit_cost
    } else {
      item.rival.cost <= item.guilty.cost
    }
  }

  habits.simple_mixes_are_listed()
  prove all_mixes.has(Mix.having(habit))
  prove item.guilty.cost >= habit_cost
  if answers.all(answer => Mix.having(habit).explains(answer)) {
    prove cost_for(item.habit, Mix.having(habit), answers) == habit_cost
  }
}

// No mix of wrong ways costs so much that, if it explains every answer, it can be outdone.
proof fn wrong_ways_are_a_close_rival(mix: Mix, item: Evidence, answers: [Answer]) {
  require all_mixes.has(mix)
  require is_weighed(item, answers)
  claim if mix.has_only_wrong_ways() and answers.all(answer => mix.explains(answer)) {
    mix.has_whole(item.habit) or item.rival.cost - item.guilty.cost < suspect_margin
  }

  habits.wrong_ways_are_few(mix)
  prove item.guilty.cost >= habit_cost
  if mix.has_only_wrong_ways() and answers.all(answer => mix.explains(answer)) {
    prove cost_for(item.habit, mix, answers) <= suspect_margin
  }
}

proof fn slips_split(habit: Habit, mix: Mix, answers: [Answer]) {
  claim slips(mix, answers)
    == slips_for(habit, mix, answers)
      + slips(mix, answers.filter(answer => answer.is_blind_to(habit)))
}
