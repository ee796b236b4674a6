// Finds the simplest story that fits a student's answers. A story is a mix of habits. It pays for
// each habit that it assumes, and pays more for each answer that it has to call a slip.
import ./bloch { Axis, Pulse, run }
import ./habits { Answer, Habit, Mind, all_habits, all_minds, misread_about, only_meets_own_axis }

const habit_cost = 2
const slip_cost = 3

// With no answers the other way, it takes three to suspect a habit and two to rule it out.
const answers_to_suspect = 3
const answers_to_rule_out = 2
pub const suspect_lead = answers_to_suspect * slip_cost - habit_cost
pub const ruled_out_lead = -answers_to_rule_out * slip_cost - habit_cost

// A round gives up after this many slips, or this many answers.
const most_slips = 5
const most_answers = 24

pub data Story { mind: Mind, cost: Int }

fn slips(mind: Mind, answers: [Answer]) -> Int {
  answers.count(answer => not mind.explains(answer))
}

fn cost(mind: Mind, answers: [Answer]) -> Int {
  habit_cost * mind.habit_count() - handedness_discount(mind) + slip_cost * slips(mind, answers)
}

// Wrong ways come together, so each after the first costs less. The six of the left hand cost as
// much as one habit, and so do the three of minus ignored.
fn handedness_discount(mind: Mind) -> Int {
  wrong_ways = mind.flipped.size
  if not mind.has(:minus_ignored) { return max(wrong_ways - 1, 0) }
  as_one = if mind.has(:left_hand) { wrong_ways } else { 3 }
  (as_one - 1) * habit_cost + (wrong_ways - as_one)
}

// A rival story is an innocent one, or one in which the habit is just part of a wider mistake.
type Side = guilty | innocent | rival

fn Side.admits(self, mind: Mind, habit: Habit) -> Bool {
  match self {
    :guilty => mind.has(habit)
    :innocent => not mind.has(habit)
    :rival => not mind.has_whole(habit)
  }
}

// The cheapest story on each side. No story has a habit of half turns about just one axis, so
// `untested` lists the half turns that a student may still misread in that way.
pub data Evidence {
  habit: Habit,
  guilty: Story,
  innocent: Story,
  rival: Story,
  untested: List<Pulse>,
}

// The evidence that the student has the habit.
pub fn Evidence.lead(self) -> Int { @innocent.cost - @guilty.cost }

// The evidence that it's a whole mistake. This is the lead, unless a wider habit may be behind it.
pub fn Evidence.margin(self) -> Int { @rival.cost - @guilty.cost }

pub fn Evidence.is_ruled_out(self) -> Bool { @lead() <= ruled_out_lead and @untested.is_empty() }

pub table Standing | label: Str {
  ruled_out        | "Ruled out"
  unlikely         | "Unlikely"
  open             | "Open"
  possible         | "Possible"
  suspected        | "Suspected"
}

pub fn Evidence.standing(self) -> Standing {
  if @margin() >= suspect_lead { return :suspected }
  if @lead() > 0 { return :possible }
  if @lead() >= -habit_cost { return :open }
  if @is_ruled_out() { :ruled_out } else { :unlikely }
}

// A story with a swap or a reversal moves an arrow that really lies along a pulse's axis, and so
// would read a turning direction into it. What such answers cost each story is given back.
fn weigh(habit: Habit, stories: [Story], answers: [Answer]) -> Evidence {
  proved require stories.size == all_minds.size
  proved require every i, story in stories {
    story.mind == all_minds[i] and story.cost == cost(story.mind, answers)
  }

  claim result.habit == habit and is_weighed(result, answers)
  claim result.untested == untested_half_turns(habit, answers)

  blind = answers.filter(answer => answer.is_blind_to(habit))
  prove every mind in all_minds {
    cost_for(habit, mind, answers) == cost(mind, answers) - slip_cost * slips(mind, blind)
  } by {
    slips_split(habit, mind, answers)
  }

  if blind.is_empty() { return compare(habit, stories, answers) }
  compare(
    habit,
    stories.map(story => Story {
      ..story,
      cost: story.cost - slip_cost * slips(story.mind, blind),
    }),
    answers,
  )
}

fn compare(habit: Habit, stories: [Story], answers: [Answer]) -> Evidence {
  Evidence {
    habit,
    guilty: cheapest(stories, habit, :guilty),
    innocent: cheapest(stories, habit, :innocent),
    rival: cheapest(stories, habit, :rival),
    untested: untested_half_turns(habit, answers),
  }
}

fn untested_half_turns(habit: Habit, answers: [Answer]) -> List<Pulse> {
  if habit is not :always_flips | :stops_short { return [] }
  habit.tour().filter(
    pulse => not answers.any(
      answer => answer.is_right()
        and answer.end != habit.predict_in(pulse, answer.start, answer.pulses)
    )
  )
}

fn cheapest(stories: [Story], habit: Habit, side: Side) -> Story {
  claim stories.has(result) and side.admits(result.mind, habit)
  claim every story in stories {
    if side.admits(story.mind, habit) { result.cost <= story.cost }
  }

  var best: read Story? = none
  for at, story in stories {
    invariant every earlier in stories[..at] {
      if side.admits(earlier.mind, habit) { best is some(found) and found.cost <= earlier.cost }
    }

    if best is some(found) and found.cost <= story.cost { continue }
    if side.admits(story.mind, habit) { best = story }
  }

  best else panic("some minds have each habit, and some don't")
}

pub fn weigh_all(answers: [Answer]) -> List<Evidence> {
  claim result.map(item => item.habit) == all_habits
  claim every item in result { is_weighed(item, answers) }
  claim every item in result { item.untested == untested_half_turns(item.habit, answers) }

  stories = all_minds.map(mind => Story { mind, cost: cost(mind, answers) })
  all_habits.map(habit => weigh(habit, stories, answers))
}

spec fn is_weighed(item: Evidence, answers: [Answer]) -> Bool {
  is_cheapest(item.guilty, item.habit, :guilty, answers)
    and is_cheapest(item.innocent, item.habit, :innocent, answers)
    and is_cheapest(item.rival, item.habit, :rival, answers)
}

spec fn is_cheapest(story: Story, habit: Habit, side: Side, answers: [Answer]) -> Bool {
  side.admits(story.mind, habit)
    and all_minds.has(story.mind)
    and story.cost == cost_for(habit, story.mind, answers)
    and every mind in all_minds {
      if side.admits(mind, habit) { story.cost <= cost_for(habit, mind, answers) }
    }
}

// What a story costs when this habit is the one that's being weighed.
spec fn cost_for(habit: Habit, mind: Mind, answers: [Answer]) -> Int {
  habit_cost * mind.habit_count()
    - handedness_discount(mind)
    + slip_cost * slips_for(habit, mind, answers)
}

spec fn slips_for(habit: Habit, mind: Mind, answers: [Answer]) -> Int {
  answers.count(answer => not answer.is_blind_to(habit) and not mind.explains(answer))
}

// An answer in which a habit's pulses only meet their own axes counts neither for nor against that
// habit, whatever the student said in it or before it.
pub proof fn own_axis_counts_for_nothing(
  habit: Habit,
  answers: [Answer],
  earlier: Evidence,
  later: Evidence,
) {
  require answers.last() is some(last) and only_meets_own_axis(habit, last)
  require weigh_all(answers[..answers.size - 1]).has(earlier) and weigh_all(answers).has(later)
  require earlier.habit == habit and later.habit == habit
  claim later.lead() == earlier.lead() and later.margin() == earlier.margin()

  spec before = answers[..answers.size - 1]
  prove is_weighed(earlier, before) and is_weighed(later, answers)
  prove every mind in all_minds {
    cost_for(later.habit, mind, answers) == cost_for(later.habit, mind, before)
  }

  prove later.guilty.cost == earlier.guilty.cost
  prove later.innocent.cost == earlier.innocent.cost
  prove later.rival.cost == earlier.rival.cost
}

// A gauge says "Ruled out" only after two answers that count for it, and that a student with just
// that habit wouldn't have given.
pub proof fn ruling_out_takes_two(item: Evidence, answers: [Answer]) {
  require weigh_all(answers).has(item)
  claim if item.standing() == :ruled_out {
    slips_for(item.habit, Mind.having(item.habit), answers) >= 2
  }

  habits.simple_minds_are_listed()
  prove is_weighed(item, answers)
  prove all_minds.has(Mind.having(item.habit))
  prove item.innocent.cost >= 0
}

// A habit of half turns is ruled out only once, for each axis, the student has got right an answer
// that the habit about just that axis would get wrong.
pub proof fn ruling_out_takes_every_axis(item: Evidence, answers: [Answer], axis: Axis) {
  require weigh_all(answers).has(item) and item.habit is :always_flips | :stops_short
  claim if item.standing() == :ruled_out {
    any answer in answers {
      answer.is_right()
        and answer.end != misread_about(axis, item.habit, answer.start, answer.pulses)
    }
  }

  prove item.untested == untested_half_turns(item.habit, answers)
  prove item.habit.tour().has(Pulse { axis, turn: :half })
}

// A student who steadily misreads the half turn about one axis, and nothing else, is never cleared.
pub proof fn one_misread_half_turn_is_not_cleared(habit: Habit, axis: Axis, answers: [Answer]) {
  require habit is :always_flips | :stops_short
  require every answer in answers {
    answer.end == misread_about(axis, habit, answer.start, answer.pulses)
  }

  claim diagnose(answers) != :clear

  habits.every_habit_is_listed(habit)
  if all_habits.find(habit) is some(at) {
    ruling_out_takes_every_axis(weigh_all(answers)[at], answers, axis)
  }
}

pub type Verdict = suspect(Habit) | clear | no_pattern

// Returns none while more answers are needed.
pub fn diagnose(answers: [Answer]) -> Verdict? {
  // Nobody is accused with fewer than three mistakes.
  claim if result is some(:suspect(_)) { answers.count(answer => not answer.is_right()) >= 3 }

  // A habit is named just when a gauge says "Suspected", and it's the one with the most evidence.
  claim (result is some(:suspect(_)))
    == any item in weigh_all(answers) { item.standing() == :suspected }
  claim if result is some(:suspect(named)) {
    any item in weigh_all(answers) {
      item.habit == named and every other in weigh_all(answers) { other.margin() <= item.margin() }
    }
  }

  // A student is cleared just when every gauge says "Ruled out", and for each habit they got two
  // answers right that it would have got wrong.
  claim (result == :clear) == every item in weigh_all(answers) {
    item.standing() == :ruled_out and telling_against(item.habit, answers) >= 2
  }

  claim if result == :clear {
    every habit: Habit { telling_against(habit, answers) >= 2 }
  }

  // A round takes at most 24 answers, and doesn't give up before it has five.
  claim if result is none { answers.size < 24 }
  claim if result == :no_pattern { answers.size >= 5 }

  // If one habit explains every answer, the student is neither cleared nor accused of another.
  claim every habit in all_habits {
    if answers.all(answer => Mind.having(habit).explains(answer)) {
      result != :clear and if result is some(:suspect(named)) { named == habit }
    }
  }

  // If wrong quarter turns alone explain every answer, the habit that's named is made only of them.
  claim every mind in all_minds {
    if mind.has_only_wrong_ways()
        and answers.all(answer => mind.explains(answer))
        and result is some(:suspect(named)) {
      mind.has_whole(named) and every pulse: Pulse {
        if named.covers(pulse) { mind.flipped.has(pulse) }
      }
    }
  }

  evidence = weigh_all(answers)

  // A +90° pulse that has shown only in half turns is level with stopping short, which comes first.
  strongest = evidence.max_by(item => (item.margin(), item.habit == :stops_short))
    else panic("there are no habits")
  proof lead_needs_mistakes(strongest, answers)
  prove every habit in all_habits {
    if answers.all(answer => Mind.having(habit).explains(answer)) {
      strongest.margin() >= -habit_cost and (strongest.habit == habit or strongest.margin() <= 0)
    }
  } by {
    steady_habit_leads(habit, strongest, answers)
    if all_habits.find(habit) is some(at) { steady_habit_leads(habit, evidence[at], answers) }
  }

  prove every mind in all_minds {
    if mind.has_only_wrong_ways() and answers.all(answer => mind.explains(answer)) {
      mind.has_whole(strongest.habit) or strongest.margin() < suspect_lead
    }
  } by {
    wrong_ways_are_a_close_rival(mind, strongest, answers)
  }

  proof habits.covered_pulses_are_flipped(strongest.habit)

  if strongest.margin() >= suspect_lead { return :suspect(strongest.habit) }
  if evidence.all(item => item.is_ruled_out())
      and all_habits.all(habit => is_refuted(habit, answers)) {
    return :clear
  }

  // No answer is blind to order, so one of its two stories is the best account of the whole round.
  order = evidence.first_where(item => item.habit == :reversed_order) else panic("it's a habit")
  best = if order.lead() > 0 { order.guilty } else { order.innocent }
  if slips(best.mind, answers) >= most_slips or answers.size >= most_answers { return :no_pattern }
  none
}

// Gauges alone can't clear a student. A pulse's gauge may blame its mistakes on a swap, while the
// answers that rule out that swap are among those that it leaves out.
fn is_refuted(habit: Habit, answers: [Answer]) -> Bool {
  claim result == (telling_against(habit, answers) >= 2)

  mind = Mind.having(habit)
  answers.count(answer => answer.is_right() and not mind.explains(answer)) >= answers_to_rule_out
}

// How many answers are right, and would have been wrong with this habit.
pub spec fn telling_against(habit: Habit, answers: [Answer]) -> Int {
  answers.count(answer => {
    answer.end == run(answer.start, answer.pulses)
      and answer.end != Mind.having(habit).predict(answer.start, answer.pulses)
  })
}

// Whether the simplest story that has this habit turns every pulse the wrong way.
pub fn seems_left_handed(habit: Habit, answers: [Answer]) -> Bool {
  weigh_all(answers).any(item => item.habit == habit and item.guilty.mind.has(:left_hand))
}

// Of the habits that would give this wrong answer by themselves, the one with the most evidence.
pub fn likeliest_cause(answer: Answer, evidence: [Evidence]) -> Habit? {
  claim if result is some(habit) {
    Mind.having(habit).explains(answer) and not answer.is_right()
  }

  claim if result is none and not answer.is_right() {
    every item in evidence { not Mind.having(item.habit).explains(answer) }
  }

  if answer.is_right() { return none }
  causes = evidence.filter(item => Mind.having(item.habit).explains(answer))
  causes.max_by(item => item.margin())?.habit
}

// One innocent story is that every mistake was a slip, and that limits any habit's margin.
proof fn lead_needs_mistakes(item: Evidence, answers: [Answer]) {
  require is_weighed(item, answers)
  claim item.rival.cost - item.guilty.cost
    <= slip_cost * answers.count(answer => not answer.is_right()) - habit_cost

  // The mind with no habits is among those that were weighed.
  habits.simple_minds_are_listed()
  prove every answer in answers { Mind {}.explains(answer) == answer.is_right() } by {
    habits.no_habits_means_right(answer)
  }

  prove slips_for(item.habit, Mind {}, answers) <= answers.count(answer => not answer.is_right())
  prove item.guilty.cost >= habit_cost
}

// If one habit explains every answer, no story that has any habit can be cheaper.
proof fn steady_habit_leads(habit: Habit, item: Evidence, answers: [Answer]) {
  require all_habits.has(habit)
  require is_weighed(item, answers)
  claim if answers.all(answer => Mind.having(habit).explains(answer)) {
    if item.habit == habit {
      item.guilty.cost <= item.rival.cost + habit_cost
    } else {
      item.rival.cost <= item.guilty.cost
    }
  }

  habits.simple_minds_are_listed()
  prove all_minds.has(Mind.having(habit))
  prove item.guilty.cost >= habit_cost
  if answers.all(answer => Mind.having(habit).explains(answer)) {
    prove cost_for(item.habit, Mind.having(habit), answers) == habit_cost
  }
}

// No mix of wrong ways costs so much that, if it explains every answer, it can be outdone.
proof fn wrong_ways_are_a_close_rival(mind: Mind, item: Evidence, answers: [Answer]) {
  require all_minds.has(mind)
  require is_weighed(item, answers)
  claim if mind.has_only_wrong_ways() and answers.all(answer => mind.explains(answer)) {
    mind.has_whole(item.habit) or item.rival.cost - item.guilty.cost < suspect_lead
  }

  habits.wrong_ways_are_few(mind)
  prove item.guilty.cost >= habit_cost
  if mind.has_only_wrong_ways() and answers.all(answer => mind.explains(answer)) {
    prove cost_for(item.habit, mind, answers) <= suspect_lead
  }
}

proof fn slips_split(habit: Habit, mind: Mind, answers: [Answer]) {
  claim slips(mind, answers)
    == slips_for(habit, mind, answers)
      + slips(mind, answers.filter(answer => answer.is_blind_to(habit)))
}
