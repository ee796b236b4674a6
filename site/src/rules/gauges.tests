import ./diagnosis { weigh_all }
import ./habits { all_minds }
import ./simulation { Student, off_and_on, taught }

test "after a wide habit, no gauge says Mended for a habit that the student still has" {
  set_time_limit(120s)
  whole = each(Habit.minus_ignored, Habit.left_hand)
  switch = each(off_and_on)
  lesson = taught(whole, switch: switch)
  evidence = weigh_all(lesson.answers)
  for i, mind in all_minds {
    if not mind.has_only_wrong_ways() and i % 7 > 0 { continue }
    session = Student { mind, effort: :recalls }.play_round(lesson, seed: i, switch: switch)
    for item in evidence {
      if mind.has(item.habit) or mind.has_only_part_of(item.habit) {
        expect gauge_of(item, session).standing != :mended
      }
    }
  }
}
