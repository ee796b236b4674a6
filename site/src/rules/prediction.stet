// A prediction is a question that asks where the arrow ends, in order to test for one habit.
import json { Json }
import random { Rng }
import ./bloch { Direction, Pulse, all_pulses, run }
import ./chance { pick }
import ./habits { Answer, Habit, Mix }
import ./starts { Starts }

// No other file can build or change one, so these hold for every prediction that the page asks.
pub type Prediction {
  pub readonly aim: Habit,
  pub readonly start: Direction,
  pub readonly pulses: List<Pulse>,
}
  // In a test of turning direction, no pulse meets an arrow that lies along its own axis.
  claim if @aim is :wrong_way(_) | :minus_ignored | :left_hand {
    every i in 0..@pulses.size { run(@start, @pulses[..i]).axis != @pulses[i].axis }
  }
  // A student who has just the habit that's tested for can't be right by accident.
  claim Mix.having(@aim).predict(@start, @pulses) != run(@start, @pulses)

pub Prediction is Json

// Returns none unless the pulses are a fair test of the habit.
pub fn Prediction.checked(aim: Habit, start: Direction, pulses: [Pulse]) -> Prediction? {
  claim if result is some(prediction) {
    prediction.aim == aim and prediction.start == start and prediction.pulses == pulses
  }

  // No fair test is turned down.
  claim if result is none {
    Mix.having(aim).predict(start, pulses) == run(start, pulses)
      or (aim is :wrong_way(_) | :minus_ignored | :left_hand
        and any i in 0..pulses.size { run(start, pulses[..i]).axis == pulses[i].axis })
  }

  if aim.is_about_direction() {
    for i, pulse in pulses {
      if run(start, pulses[..i]).axis == pulse.axis { return none }
    }
  }

  if Mix.having(aim).predict(start, pulses) == run(start, pulses) { return none }
  Prediction { aim, start, pulses }
}

pub fn Prediction.answer(self, end: Direction) -> Answer {
  claim result.is_right() == (end == run(@start, @pulses))

  Answer { start: @start, pulses: @pulses, end }
}

// A question that has just been reviewed would only test the student's memory.
pub fn Prediction.is_new(self, answers: [Answer]) -> Bool {
  not answers.any(answer => answer.start == @start and answer.pulses == @pulses)
}

// Whether a student who has the habit in just this pulse would get the prediction wrong.
pub fn Prediction.shows_in(self, habit: Habit, only: Pulse) -> Bool {
  habit.predict_in(only, @start, @pulses) != run(@start, @pulses)
}

// However well it's hidden, the pulse under test is among those that are asked.
pub proof fn prediction_has_its_pulse(asked: Prediction) {
  claim if asked.aim is :wrong_way(pulse) { asked.pulses.has(pulse) }
  claim if asked.aim.is_about_direction() { asked.pulses.any(pulse => asked.aim.covers(pulse)) }

  if asked.aim.is_about_direction() and not asked.pulses.any(pulse => asked.aim.covers(pulse)) {
    // Without it, a student with the habit would be right, and no prediction allows that.
    habits.wrong_way_needs_a_turn(asked.aim, asked.start, asked.pulses)
  }
}

// It takes two pulses to have an order.
pub fn fewest_pulses(aim: Habit) -> Size {
  if aim is :reversed_order { 2 } else { 1 }
}

// A Z pulse can't turn an arrow at +z, so there another pulse has to tip the arrow over first.
pub fn needs_lead_in(aim: Habit, starts: Starts) -> Bool {
  starts == :ground and aim is :wrong_way(pulse) and pulse.axis == :z
}

// Draws sequences until one is fair. `padding` is how many other pulses hide the ones under test.
pub fn Prediction.draw(aim: Habit, padding: Size, starts: Starts, edit rng: Rng) -> Prediction {
  proved require padding > 0 or not needs_lead_in(aim, starts)

  claim result.aim == aim
  claim result.pulses.size == fewest_pulses(aim) + padding
  claim if starts == :ground { result.start == :plus_z }

  loop {
    pulses = pad(draw_core(aim, edit rng), padding, edit rng)
    if Prediction.checked(aim, starts.draw(edit rng), pulses) is some(prediction) {
      return prediction
    }
  }
}

fn draw_core(aim: Habit, edit rng: Rng) -> List<Pulse> {
  match aim {
    :wrong_way(pulse) => [pulse]
    :swapped(pair) => {
      [
        pick(
          all_pulses.filter(pulse => pulse.axis == pair.first or pulse.axis == pair.second),
          edit rng,
        ),
      ]
    }
    :reversed_order => {
      first = pick(all_pulses, edit rng)
      [first, draw_neighbor(first, edit rng)]
    }
    :always_flips | :stops_short | :minus_ignored | :left_hand => [pick(aim.tour(), edit rng)]
  }
}

// The padding goes on alternate sides, so that the core ends up in the middle.
fn pad(take core: List<Pulse>, padding: Size, edit rng: Rng) -> List<Pulse> {
  var pulses = core
  first_side = rng.below(2)
  for added in 0..padding {
    if added % 2 == first_side {
      pulses.insert(0, draw_neighbor(pulses[0], edit rng))
    } else {
      pulses.push(draw_neighbor(pulses[pulses.size - 1], edit rng))
    }
  }

  pulses
}

// Two pulses in a row about one axis would only be one pulse in disguise.
fn draw_neighbor(pulse: Pulse, edit rng: Rng) -> Pulse {
  pick(all_pulses.filter(other => other.axis != pulse.axis), edit rng)
}
