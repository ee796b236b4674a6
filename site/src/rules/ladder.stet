// The questions of practice. Two habits can cancel and give a right answer, so these are chosen to
// let nobody climb every rung who still has the habit, whichever others they have.
import random { Rng }
import ./bloch { run }
import ./habits { Habit, Mind, all_minds }
import ./probe { Probe, fewest_pulses }

// The left hand has a rung for each of its six pulses.
pub fn rungs(habit: Habit) -> Size {
  if habit is :left_hand { 6 } else { 4 }
}

// How many other pulses hide those under test.
table padding(habit: Habit, rung: Size) -> Size {
  :left_hand | 3      => 2
  :left_hand | 4 or 5 => 3
  _          | _      => rung
}

pub fn rung_length(habit: Habit, rung: Size) -> Int { fewest_pulses(habit) + padding(habit, rung) }

pub proof fn ladders_have_their_lengths(habit: Habit) {
  claim rungs(habit) == lengths_of(habit).size
  claim every rung, length in lengths_of(habit) { rung_length(habit, rung) == length }
}

spec fn lengths_of(habit: Habit) -> [Int] {
  match habit {
    :left_hand => [1, 2, 3, 3, 4, 4]
    :reversed_order => [2, 3, 4, 5]
    else => [1, 2, 3, 4]
  }
}

// The rung that this student can't pass. Nothing can cancel a habit in a well chosen pulse that's
// alone. But for any pair of pulses, some mix hides reversed order, so there each rung takes a
// share of the mixes. Someone who has mended part of a habit is stopped at the first pulse that's
// left.
pub fn stopping_rung(habit: Habit, mind: Mind) -> Size? {
  claim (result is not none) == (mind.has(habit) or mind.has_only_part_of(habit))
  claim if result is some(rung) { rung < rungs(habit) }

  if not mind.has(habit) {
    if not mind.has_only_part_of(habit) { return none }
    return habit.tour().find_where(pulse => mind.flipped.has(pulse))
  }

  match (habit, mind.swap) {
    (:reversed_order, some(:xy)) => 1
    (:reversed_order, some(:yz)) => 2
    (:reversed_order, some(:xz)) => 3
    else => 0
  }
}

pub fn catches(asked: Probe, mind: Mind) -> Bool {
  mind.predict(asked.start, asked.pulses) != run(asked.start, asked.pulses)
}

// The rungs take a habit's tour in order. Each catches a student who misreads just that pulse, so
// between them they test the habit about all three axes.
pub fn tests_its_axis(asked: Probe, rung: Size) -> Bool {
  tour = asked.aim.tour()
  if tour.is_empty() { return true }
  var arrow = asked.start
  for pulse in asked.pulses {
    mind = if pulse == tour[rung % tour.size] { Mind.having(asked.aim) } else { Mind {} }
    arrow = mind.predict(arrow, [pulse])
  }

  arrow != run(asked.start, asked.pulses)
}

pub fn draw_rung(habit: Habit, rung: Size, edit rng: Rng) -> Probe {
  claim result.aim == habit and result.pulses.size == rung_length(habit, rung)
  claim tests_its_axis(result, rung)
  claim every mind in all_minds {
    if stopping_rung(habit, mind) == rung { catches(result, mind) }
  }

  to_stop = all_minds.filter(mind => stopping_rung(habit, mind) == rung)
  loop {
    drawn = Probe.draw(habit, padding(habit, rung), :anywhere, edit rng)
    if tests_its_axis(drawn, rung) and to_stop.all(mind => catches(drawn, mind)) { return drawn }
  }
}
