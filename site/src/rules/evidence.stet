// Finds the simplest story that fits a student's answers. A story is a mix of habits. It pays for
// each habit that it assumes, and pays more for each answer that it has to call a slip.
part of diagnosis

const habit_cost = 2
const slip_cost = 3

// With no answers the other way, three give a habit the margin to be suspected, and two sink its
// lead far enough to rule it out. A habit of half turns also needs each of the three axes tested.
const answers_to_suspect = 3
const answers_to_rule_out = 2
pub const suspect_margin = answers_to_suspect * slip_cost - habit_cost
pub const ruled_out_lead = -answers_to_rule_out * slip_cost - habit_cost

pub data Story { mix: Mix, cost: Int }

fn slips(mix: Mix, answers: [Answer]) -> Int { answers.count(answer => not mix.explains(answer)) }

fn cost(mix: Mix, answers: [Answer]) -> Int {
  habit_cost * mix.habit_count() - handedness_discount(mix) + slip_cost * slips(mix, answers)
}

// Wrong ways come together, so each after the first costs less. The six of the left hand cost as
// much as one habit, and so do the three of minus ignored.
fn handedness_discount(mix: Mix) -> Int {
  wrong_ways = mix.flipped.size
  if not mix.has(:minus_ignored) { return max(wrong_ways - 1, 0) }
  as_one = if mix.has(:left_hand) { wrong_ways } else { 3 }
  (as_one - 1) * habit_cost + (wrong_ways - as_one)
}

// A rival story is an innocent one, or one in which the habit is just part of a wider mistake.
type Side = guilty | innocent | rival

fn Side.admits(self, mix: Mix, habit: Habit) -> Bool {
  match self {
    :guilty => mix.has(habit)
    :innocent => not mix.has(habit)
    :rival => not mix.has_whole(habit)
  }
}

// The cheapest story on each side. No story has a habit of half turns about just one axis, so
// `untested` lists the half turns that a student may still misread in that way.
pub data Evidence {
  habit: Habit,
  guilty: Story,
  innocent: Story,
  rival: Story,
  untested: List<Pulse>,
}

// The evidence that the student has the habit.
pub fn Evidence.lead(self) -> Int { @innocent.cost - @guilty.cost }

// The evidence that it's a whole mistake. This is the lead, unless a wider habit may be behind it.
pub fn Evidence.margin(self) -> Int { @rival.cost - @guilty.cost }

pub fn Evidence.is_ruled_out(self) -> Bool { @lead() <= ruled_out_lead and @untested.is_empty() }

// What a gauge says. The evidence gives the first five, and only practice gives the last two.
pub table Standing | label: Str {
  ruled_out        | "Ruled out"
  unlikely         | "Unlikely"
  open             | "Open"
  possible         | "Possible"
  suspected        | "Suspected"
  practiced        | "Practiced"
  mended           | "Mended"
}

pub fn Evidence.standing(self) -> Standing {
  if @margin() >= suspect_margin { return :suspected }
  if @lead() > 0 { return :possible }
  if @lead() >= -habit_cost { return :open }
  if @is_ruled_out() { :ruled_out } else { :unlikely }
}

// A story with a swap or a reversal moves an arrow that really lies along a pulse's axis, and so
// would read a turning direction into it. What such answers cost each story is given back.
fn weigh(habit: Habit, stories: [Story], answers: [Answer]) -> Evidence {
  proved require stories.size == all_mixes.size
  proved require every i, story in stories {
    story.mix == all_mixes[i] and story.cost == cost(story.mix, answers)
  }

  claim result.habit == habit and is_weighed(result, answers)
  claim result.untested == untested_half_turns(habit, answers)

  blind = answers.filter(answer => answer.is_blind_to(habit))
  prove every mix in all_mixes {
    cost_for(habit, mix, answers) == cost(mix, answers) - slip_cost * slips(mix, blind)
  } by {
    slips_split(habit, mix, answers)
  }

  if blind.is_empty() { return gather_evidence(habit, stories, answers) }
  gather_evidence(
    habit,
    stories.map(story => Story { ..story, cost: story.cost - slip_cost * slips(story.mix, blind) }),
    answers,
  )
}

fn gather_evidence(habit: Habit, stories: [Story], answers: [Answer]) -> Evidence {
  Evidence {
    habit,
    guilty: cheapest(stories, habit, :guilty),
    innocent: cheapest(stories, habit, :innocent),
    rival: cheapest(stories, habit, :rival),
    untested: untested_half_turns(habit, answers),
  }
}

fn untested_half_turns(habit: Habit, answers: [Answer]) -> List<Pulse> {
  if habit is not :always_flips | :stops_short { return [] }
  habit.tour().filter(
    pulse => not answers.any(
      answer => answer.is_right()
        and answer.end != habit.predict_in(pulse, answer.start, answer.pulses)
    )
  )
}

fn cheapest(stories: [Story], habit: Habit, side: Side) -> Story {
  claim stories.has(result) and side.admits(result.mix, habit)
  claim every story in stories {
    if side.admits(story.mix, habit) { result.cost <= story.cost }
  }

  var best: read Story? = none
  for at, story in stories {
    invariant every earlier in stories[..at] {
      if side.admits(earlier.mix, habit) { best is some(found) and found.cost <= earlier.cost }
    }

    if best is some(found) and found.cost <= story.cost { continue }
    if side.admits(story.mix, habit) { best = story }
  }

  best else panic("some mixes have each habit, and some don't")
}

pub fn weigh_all(answers: [Answer]) -> List<Evidence> {
  claim result.map(item => item.habit) == all_habits
  claim every item in result { is_weighed(item, answers) }
  claim every item in result { item.untested == untested_half_turns(item.habit, answers) }

  stories = all_mixes.map(mix => Story { mix, cost: cost(mix, answers) })
  all_habits.map(habit => weigh(habit, stories, answers))
}

spec fn is_weighed(item: Evidence, answers: [Answer]) -> Bool {
  is_cheapest(item.guilty, item.habit, :guilty, answers)
    and is_cheapest(item.innocent, item.habit, :innocent, answers)
    and is_cheapest(item.rival, item.habit, :rival, answers)
}

spec fn is_cheapest(story: Story, habit: Habit, side: Side, answers: [Answer]) -> Bool {
  side.admits(story.mix, habit)
    and all_mixes.has(story.mix)
    and story.cost == cost_for(habit, story.mix, answers)
    and every mix in all_mixes {
      if side.admits(mix, habit) { story.cost <= cost_for(habit, mix, answers) }
    }
}

// What a story costs when this habit is the one that's being weighed.
spec fn cost_for(habit: Habit, mix: Mix, answers: [Answer]) -> Int {
  habit_cost * mix.habit_count()
    - handedness_discount(mix)
    + slip_cost * slips_for(habit, mix, answers)
}

spec fn slips_for(habit: Habit, mix: Mix, answers: [Answer]) -> Int {
  answers.count(answer => not answer.is_blind_to(habit) and not mix.explains(answer))
}

// Whether the simplest story that has this habit turns every pulse the wrong way.
pub fn seems_left_handed(habit: Habit, answers: [Answer]) -> Bool {
  weigh_all(answers).any(item => item.habit == habit and item.guilty.mix.has(:left_hand))
}

// Of the habits that would give this wrong answer by themselves, the one with the most evidence.
pub fn likeliest_cause(answer: Answer, evidence: [Evidence]) -> Habit? {
  claim if result is some(habit) { Mix.having(habit).explains(answer) and not answer.is_right() }

  claim if result is none and not answer.is_right() {
    every item in evidence { not Mix.having(item.habit).explains(answer) }
  }

  if answer.is_right() { return none }
  causes = evidence.filter(item => Mix.having(item.habit).explains(answer))
  causes.max_by(item => item.margin())?.habit
}
