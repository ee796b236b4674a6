// The questions of practice. Two habits can cancel and give a right answer, so these are chosen to
// let nobody climb every rung who still has the habit, whichever others they have.
//
// A ladder's `opening` is the starts that its first rung was drawn from. The later rungs may be
// drawn from others, but they have to make up for what that one couldn't catch.
//
// Until there's a miss, each rung stops a fixed share of the mixes. A miss shows its answer, and
// that question may be the only one that stops the whole share. So from then on the questions are
// new ones, chosen for the mixes that are left, and there are more rungs for as long as any is.
import random { Rng }
import ./bloch { Pulse, run }
import ./habits { Answer, Habit, Mix, all_mixes }
import ./prediction { Prediction, fewest_pulses, needs_lead_in }
import ./starts { Starts }

const predictions_to_compare = 64

// The left hand has a rung for each of its six pulses.
pub fn rungs(habit: Habit) -> Size {
  if habit is :left_hand { 6 } else { 4 }
}

// How many other pulses hide those under test.
table padding(habit: Habit, rung: Size) -> Size {
  _          | 0..=2 => rung
  :left_hand | 3     => 2
  _          | _     => 3
}

fn other_pulses(habit: Habit, opening: Starts, rung: Size) -> Size {
  if rung == 0 and needs_lead_in(habit, opening) { 1 } else { padding(habit, rung) }
}

pub fn rung_length(habit: Habit, opening: Starts, rung: Size) -> Int {
  fewest_pulses(habit) + other_pulses(habit, opening, rung)
}

pub proof fn ladders_have_their_lengths(habit: Habit, opening: Starts) {
  claim rungs(habit) == lengths_of(habit, opening).size
  claim every rung, length in lengths_of(habit, opening) {
    rung_length(habit, opening, rung) == length
  }
}

spec fn lengths_of(habit: Habit, opening: Starts) -> [Int] {
  match habit {
    :wrong_way(pulse) if pulse.axis == :z and opening == :ground => [2, 2, 3, 4]
    :left_hand => [1, 2, 3, 3, 4, 4]
    :reversed_order => [2, 3, 4, 5]
    else => [1, 2, 3, 4]
  }
}

// The rung that this student can't pass. Nothing can cancel a habit in a well chosen pulse that's
// alone. But for any pair of pulses, some mix hides reversed order, so there each rung takes a
// share of the mixes. Someone who has mended part of a habit is stopped at the first pulse that's
// left.
pub fn stopping_rung(habit: Habit, opening: Starts, mix: Mix) -> Size? {
  claim (result is not none) == (mix.has(habit) or mix.has_only_part_of(habit))
  claim if result is some(rung) { rung < rungs(habit) }

  if not mix.has(habit) {
    if not mix.has_only_part_of(habit) { return none }
    return habit.tour().find_where(pulse => mix.flipped.has(pulse))
  }

  if needs_lead_in(habit, opening) { return stopping_rung_after_lead_in(mix) }
  match (habit, mix.swap) {
    (:reversed_order, some(:xy)) => 1
    (:reversed_order, some(:yz)) => 2
    (:reversed_order, some(:xz)) => 3
    else => 0
  }
}

// A lead-in that goes the wrong way cancels the Z pulse after it, so no one question from +z
// catches every mix. The first rung leads in with X +90°, the second with Y +90°, and the third has
// both. Swapping X and Y while reading backward takes four pulses to catch.
fn stopping_rung_after_lead_in(mix: Mix) -> Size {
  match (mix.swap, mix.is_reversed) {
    (some(:xy), true) => 3
    (some(_), true) => 2
    (some(_), false) | (none, true) => 0
    (none, false) if not mix.flipped.has(Pulse { axis: :x, turn: :plus }) => 0
    (none, false) if not mix.flipped.has(Pulse { axis: :y, turn: :plus }) => 1
    (none, false) => 2
  }
}

pub fn catches(asked: Prediction, mix: Mix) -> Bool {
  mix.predict(asked.start, asked.pulses) != run(asked.start, asked.pulses)
}

// The rungs take a habit's tour in order. Each catches a student who misreads just that pulse, so
// between them they test the habit about all three axes.
pub fn tests_its_axis(asked: Prediction, opening: Starts, rung: Size) -> Bool {
  tour = asked.aim.tour()
  if tour.is_empty() or rung >= rungs(asked.aim) { return true }

  // From +z, only Z 180° shows this habit alone. The other three rungs still have an axis each.
  if asked.aim == :always_flips and opening == :ground and rung == 0 { return true }
  asked.shows_in(asked.aim, tour[rung % tour.size])
}

pub fn draw_rung(
  habit: Habit,
  opening: Starts,
  rung: Size,
  starts: Starts,
  edit rng: Rng,
) -> Prediction {
  proved require rung > 0 or opening == starts

  claim if starts == :ground { result.start == :plus_z }
  claim result.aim == habit and result.pulses.size == rung_length(habit, opening, rung)
  claim tests_its_axis(result, opening, rung)
  claim every mix in all_mixes {
    if stopping_rung(habit, opening, mix) == rung { catches(result, mix) }
  }

  to_stop = all_mixes.filter(mix => stopping_rung(habit, opening, mix) == rung)
  loop {
    drawn = Prediction.draw(habit, other_pulses(habit, opening, rung), starts, edit rng)
    if tests_its_axis(drawn, opening, rung) and to_stop.all(mix => catches(drawn, mix)) {
      return drawn
    }
  }
}

// The mixes that have the habit, or just a part of it, and that the student may still be using
// after these answers in practice.
pub fn holdouts(habit: Habit, answers: [Answer]) -> List<Mix> {
  all_mixes.filter(
    mix => (mix.has(habit) or mix.has_only_part_of(habit)) and not has_outgrown(mix, answers)
  )
}

// A right answer may only be recalled if its question was missed before, as older pages let it be.
pub fn has_outgrown(mix: Mix, answers: [Answer]) -> Bool {
  for i, answer in answers {
    is_recalled = answers[..i].any(
      earlier => earlier.start == answer.start
        and earlier.pulses == answer.pulses
        and not earlier.is_right()
    )
    if answer.is_right() and not is_recalled and not mix.explains(answer) { return true }
  }

  false
}

// A question that this practice hasn't asked, and that catches as many holdouts as it can. If none
// turns up at the rung's own length, it's longer.
pub fn draw_after_miss(
  habit: Habit,
  opening: Starts,
  rung: Size,
  answers: [Answer],
  starts: Starts,
  edit rng: Rng,
) -> Prediction {
  proved require rung > 0 or opening == starts

  claim if starts == :ground { result.start == :plus_z }
  claim result.aim == habit and result.pulses.size >= rung_length(habit, opening, rung)
  claim tests_its_axis(result, opening, rung) and result.is_new(answers)

  left = holdouts(habit, answers)
  var others = other_pulses(habit, opening, rung)
  loop {
    invariant others >= other_pulses(habit, opening, rung)

    drawn =
      List.filled_by(predictions_to_compare, _ => Prediction.draw(habit, others, starts, edit rng))
    fitting = drawn.filter(one => one.is_new(answers) and tests_its_axis(one, opening, rung))
    if fitting.max_by(one => left.count(mix => catches(one, mix))) is some(best)
        and (left.is_empty() or left.any(mix => catches(best, mix))) {
      prove drawn.has(best)
      return best
    }

    others += 1
  }
}
