import ./habits { all_habits, quarter_turns }
import ./notation { mx90, my90, x180, x90, y90, z90 }

expect Prediction.checked(:wrong_way(x90), :plus_z, [x90]) is not none
expect Prediction.checked(:wrong_way(x90), :minus_x, [x90]) is none
expect Prediction.checked(:wrong_way(x90), :plus_z, []) is none

// Y +90° puts the arrow on the x axis just before the pulse under test.
expect Prediction.checked(:wrong_way(x90), :plus_z, [y90, x90]) is none

// The last pulse would show the habit, but the first is wasted on its own axis.
expect Prediction.checked(:wrong_way(x90), :plus_x, [x90, z90, x90]) is none

// Two wrong quarter turns make a right half turn.
expect Prediction.checked(:wrong_way(x90), :plus_z, [x90, x90]) is none

// An arrow that should stay put is a fair test of which axis a student turns about.
expect Prediction.checked(:swapped(:xy), :plus_x, [x90]) is not none

// Left hand and minus ignored are about turning direction too, so no pulse may be wasted.
expect Prediction.checked(:left_hand, :plus_z, [y90, x180]) is none
expect Prediction.checked(:minus_ignored, :plus_x, [mx90, my90]) is none
expect Prediction.checked(:minus_ignored, :plus_x, [my90]) is not none

// Always flips shows nowhere else than on a pulse's own axis.
expect Prediction.checked(:always_flips, :plus_z, [y90, x180]) is not none
expect Prediction.checked(:always_flips, :plus_z, [x180]) is none

expect Prediction.checked(:reversed_order, :plus_z, [x90, y90]) is not none
expect Prediction.checked(:reversed_order, :plus_z, [x90, x180]) is none

test "a prediction is found for every habit, however well it's hidden" (seed: u32) {
  starts = each(Starts.all)
  var rng = random.new(seed)
  for aim in all_habits {
    least = if needs_lead_in(aim, starts) { 1 } else { 0 }
    for padding in least..=4 {
      pulses = Prediction.draw(aim, padding, starts, edit rng).pulses
      for i in 1..pulses.size { expect pulses[i - 1].axis != pulses[i].axis }
    }
  }
}

test "a pulse that's hidden among two others is the middle one" (seed: u32) {
  starts = each(Starts.all)
  var rng = random.new(seed)
  for pulse in quarter_turns {
    expect Prediction.draw(:wrong_way(pulse), 2, starts, edit rng).pulses[1] == pulse
  }
}
