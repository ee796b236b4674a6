import ./diagnosis { weigh_all }
import ./habits { all_mixes }
import ./simulation { Student, off_and_on, taught }

test "after a wide habit, no gauge says Mended for a habit that the student still has" {
  set_time_limit(120s)
  whole = each(Habit.minus_ignored, Habit.left_hand)
  switch = each(off_and_on)
  lesson = taught(whole, switch: switch)
  evidence = weigh_all(lesson.answers)
  for i, mix in all_mixes {
    if not mix.has_only_wrong_ways() and i % 7 > 0 { continue }
    session = Student { mix, effort: :recalls }.play_round(lesson, seed: i, switch: switch)
    for item in evidence {
      if mix.has(item.habit) or mix.has_only_part_of(item.habit) {
        expect gauge_of(item, session).standing != :mended
      }
    }
  }
}
