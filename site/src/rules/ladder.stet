// The questions of practice. Two habits can cancel and give a right answer, so these are chosen to
// let nobody climb all four rungs who still has the habit, whichever others they have.
import random { Rng }
import ./bloch { run }
import ./habits { Habit, Mind, all_minds }
import ./probe { Probe, fewest_pulses }

// The rung that a student with this habit can't pass. Nothing can cancel a wrong way or a swap in a
// pulse that's alone. But for any pair of pulses, some mix hides reversed order, so there each rung
// takes a share of the mixes.
pub fn stopping_rung(habit: Habit, mind: Mind) -> Size {
  match (habit, mind.swap) {
    (:reversed_order, some(:xy)) => 1
    (:reversed_order, some(:yz)) => 2
    (:reversed_order, some(:xz)) => 3
    else => 0
  }
}

pub fn catches(asked: Probe, mind: Mind) -> Bool {
  mind.predict(asked.start, asked.pulses) != run(asked.start, asked.pulses)
}

pub fn draw_rung(habit: Habit, rung: Size, edit rng: Rng) -> Probe {
  claim result.aim == habit and result.pulses.size == fewest_pulses(habit) + rung
  claim every mind in all_minds {
    if mind.has(habit) and stopping_rung(habit, mind) == rung { catches(result, mind) }
  }

  to_stop = all_minds.filter(mind => mind.has(habit) and stopping_rung(habit, mind) == rung)
  loop {
    drawn = Probe.draw(habit, rung, edit rng)
    if to_stop.all(mind => catches(drawn, mind)) { return drawn }
  }
}
