// The questions of practice. Two habits can cancel and give a right answer, so these are chosen to
// let nobody climb every rung who still has the habit, whichever others they have.
//
// A ladder's `opening` is the starts that its first rung was drawn from. The later rungs may be
// drawn from others, but they have to make up for what that one couldn't catch.
import random { Rng }
import ./bloch { Pulse, run }
import ./habits { Habit, Mind, all_minds }
import ./probe { Probe, Starts, fewest_pulses, needs_lead_in }

// The left hand has a rung for each of its six pulses.
pub fn rungs(habit: Habit) -> Size {
  if habit is :left_hand { 6 } else { 4 }
}

// How many other pulses hide those under test.
table padding(habit: Habit, rung: Size) -> Size {
  :left_hand | 3      => 2
  :left_hand | 4 or 5 => 3
  _          | _      => rung
}

fn other_pulses(habit: Habit, opening: Starts, rung: Size) -> Size {
  if rung == 0 and needs_lead_in(habit, opening) { 1 } else { padding(habit, rung) }
}

pub fn rung_length(habit: Habit, opening: Starts, rung: Size) -> Int {
  fewest_pulses(habit) + other_pulses(habit, opening, rung)
}

pub proof fn ladders_have_their_lengths(habit: Habit, opening: Starts) {
  claim rungs(habit) == lengths_of(habit, opening).size
  claim every rung, length in lengths_of(habit, opening) {
    rung_length(habit, opening, rung) == length
  }
}

spec fn lengths_of(habit: Habit, opening: Starts) -> [Int] {
  match habit {
    :wrong_way(pulse) if pulse.axis == :z and opening == :ground => [2, 2, 3, 4]
    :left_hand => [1, 2, 3, 3, 4, 4]
    :reversed_order => [2, 3, 4, 5]
    else => [1, 2, 3, 4]
  }
}

// The rung that this student can't pass. Nothing can cancel a habit in a well chosen pulse that's
// alone. But for any pair of pulses, some mix hides reversed order, so there each rung takes a
// share of the mixes. Someone who has mended part of a habit is stopped at the first pulse that's
// left.
pub fn stopping_rung(habit: Habit, opening: Starts, mind: Mind) -> Size? {
  claim (result is not none) == (mind.has(habit) or mind.has_only_part_of(habit))
  claim if result is some(rung) { rung < rungs(habit) }

  if not mind.has(habit) {
    if not mind.has_only_part_of(habit) { return none }
    return habit.tour().find_where(pulse => mind.flipped.has(pulse))
  }

  if needs_lead_in(habit, opening) { return stopping_rung_after_lead_in(mind) }
  match (habit, mind.swap) {
    (:reversed_order, some(:xy)) => 1
    (:reversed_order, some(:yz)) => 2
    (:reversed_order, some(:xz)) => 3
    else => 0
  }
}

// A lead-in that goes the wrong way cancels the Z pulse after it, so no one question from +z
// catches every mix. The first rung leads in with X +90°, the second with Y +90°, and the third has
// both. Swapping X and Y while reading backward takes four pulses to catch.
fn stopping_rung_after_lead_in(mind: Mind) -> Size {
  match (mind.swap, mind.is_reversed) {
    (some(:xy), true) => 3
    (some(_), true) => 2
    (some(_), false) | (none, true) => 0
    (none, false) if not mind.flipped.has(Pulse { axis: :x, turn: :plus }) => 0
    (none, false) if not mind.flipped.has(Pulse { axis: :y, turn: :plus }) => 1
    (none, false) => 2
  }
}

pub fn catches(asked: Probe, mind: Mind) -> Bool {
  mind.predict(asked.start, asked.pulses) != run(asked.start, asked.pulses)
}

// The rungs take a habit's tour in order. Each catches a student who misreads just that pulse, so
// between them they test the habit about all three axes.
pub fn tests_its_axis(asked: Probe, opening: Starts, rung: Size) -> Bool {
  tour = asked.aim.tour()
  if tour.is_empty() { return true }

  // From +z, only Z 180° shows this habit alone. The other three rungs still have an axis each.
  if asked.aim == :always_flips and opening == :ground and rung == 0 { return true }
  asked.shows_in(asked.aim, tour[rung % tour.size])
}

pub fn draw_rung(
  habit: Habit,
  opening: Starts,
  rung: Size,
  starts: Starts,
  edit rng: Rng,
) -> Probe {
  proved require rung > 0 or opening == starts

  claim if starts == :ground { result.start == :plus_z }
  claim result.aim == habit and result.pulses.size == rung_length(habit, opening, rung)
  claim tests_its_axis(result, opening, rung)
  claim every mind in all_minds {
    if stopping_rung(habit, opening, mind) == rung { catches(result, mind) }
  }

  to_stop = all_minds.filter(mind => stopping_rung(habit, opening, mind) == rung)
  loop {
    drawn = Probe.draw(habit, other_pulses(habit, opening, rung), starts, edit rng)
    if tests_its_axis(drawn, opening, rung) and to_stop.all(mind => catches(drawn, mind)) {
      return drawn
    }
  }
}
