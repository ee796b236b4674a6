import ../pupil { Quirk }
import ./notation { mx90, my90, x180, x90, y180, y90, z90 }
import ./simulation { pupil_says }

expect Mix.having(:wrong_way(x90)).misread(:plus_z, [x90, mx90, y90, x180])
  == [mx90, mx90, y90, x180]

expect Mix.having(:swapped(:xy)).misread(:plus_z, [x90, my90, z90, x180]) == [y90, mx90, z90, y180]
expect Mix.having(:swapped(:yz)).misread(:plus_z, [x90, y90, z90]) == [x90, z90, y90]
expect Mix.having(:swapped(:xz)).misread(:plus_z, [x90, y90, z90]) == [z90, y90, x90]
expect Mix.having(:reversed_order).misread(:plus_z, [x90, y90, z90]) == [z90, y90, x90]

test "a wrong way belongs to the pulse as it's written, even if its axis is swapped" {
  mix = Mix { flipped: [x90], swap: :xy, is_reversed: true }
  expect mix.misread(:plus_z, [x90, y90]) == [x90, my90]
}

test "a left hand gets one quarter turn wrong, and two right" {
  mix = Mix.having(:left_hand)
  expect run(:plus_z, [x90]) == :minus_y and mix.predict(:plus_z, [x90]) == :plus_y
  expect run(:plus_z, [x90, z90]) == :plus_x and mix.predict(:plus_z, [x90, z90]) == :plus_x
}

test "a student who ignores minus signs gets just the −90° pulses wrong" {
  mix = Mix.having(:minus_ignored)
  expect run(:plus_z, [my90]) == :minus_x and mix.predict(:plus_z, [my90]) == :plus_x
  expect mix.predict(:plus_z, [y90]) == run(:plus_z, [y90])
}

test "a student who always flips does so even along the pulse's own axis" {
  mix = Mix.having(:always_flips)
  expect run(:plus_x, [x180]) == :plus_x and mix.predict(:plus_x, [x180]) == :minus_x
  expect run(:plus_z, [y90, x180]) == :plus_x and mix.predict(:plus_z, [y90, x180]) == :minus_x
}

test "180° is read as +90° before a wrong way or a swap acts" {
  mix = Mix.having(:stops_short)
  expect run(:plus_z, [x180]) == :minus_z and mix.predict(:plus_z, [x180]) == :minus_y
  expect Mix { ..mix, flipped: [x90] }.predict(:plus_z, [x180]) == :plus_y
  expect Mix { ..mix, flipped: [x90], swap: :xy }.misread(:plus_z, [x180, y180]) == [my90, x90]
}

test "a student with no habits is always right" (answer: Answer) {
  expect Mix {}.explains(answer) == answer.is_right()
}

test "each mix of the fourteen habits is there once" {
  expect all_habits.size == 14
  mixes = Set.of(all_mixes.map(mix => all_habits.map(habit => mix.has(habit))))
  expect all_mixes.size == 64 * 4 * 2 * 3 and mixes.size == all_mixes.size
  parts = all_habits.filter(habit => not wide_habits.has(habit))
  expect all_mixes.all(mix => mix.habit_count() == parts.count(habit => mix.has(habit)))
}

fn quirk_of(habit: Habit) -> Quirk {
  match habit {
    :wrong_way(pulse) => :flips(pulse.label())
    :swapped(pair) => :swaps(pair.first.letter, pair.second.letter)
    :reversed_order => :reads_backward
    :always_flips => :always_flips
    :stops_short => :stops_short
    :minus_ignored => :ignores_minus
    :left_hand => :left_hand
  }
}

test "each habit ends where the pupil with that quirk does" (
  start: Direction,
  pulses: List<Pulse>,
) {
  for habit in all_habits {
    expect Mix.having(habit).predict(start, pulses) == pupil_says(quirk_of(habit), start, pulses)
  }
}
