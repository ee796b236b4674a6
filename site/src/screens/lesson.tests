import test_tabs { BrowserTab, css, wait }
import ../browsing { open_lesson, put_progress, saved_progress }
import ../pupil { Quirk, answer, asked, heading, work_out }
import ../reading { drawn }

with test_tabs

test "each kind of habit is found, and gets its own advice" {
  (quirk, title, advised) = each(
    (
      Quirk.flips("Y −90°"),
      "turn Y −90° the wrong way",
      "from +y, it goes clockwise. Point your right thumb along −y",
    ),
    (
      Quirk.flips("Z +90°"),
      "turn Z +90° the wrong way",
      "goes counterclockwise. Point your right thumb along +z",
    ),
    (Quirk.swaps("Y", "Z"), "swap Y and Z", "Z pulses turn about the line from −z to +z"),
    (Quirk.reads_backward, "apply the last pulse first", "from left to right"),
    (Quirk.left_hand, "use your left hand", "Use your right hand"),
    (Quirk.ignores_minus, "ignore the minus sign", "−90° goes clockwise"),
    (Quirk.always_flips, "think that 180° always flips", "an arrow along that axis stays put"),
    (Quirk.stops_short, "stop short on 180°", "A half turn is two quarter turns"),
  )

  tab = open_lesson(quirk)
  expect heading(tab) == "You seem to {title}" and tab.has_text(css(".advice"), advised)
}

test "the suspect is animated alone, beside the student's version, from each start in turn" {
  tab = open_lesson(:flips("Y −90°"))
  for (start, right, wrong) in [("+z", "−x", "+x"), ("+x", "+z", "−z"), ("−z", "+x", "−x")] {
    expect tab.texts(css(".prompt li")) == [start, "Y −90°", right] and drawn(tab) == start
    tab.type("Pulses played", "1")
    expect drawn(tab) == right and drawn(tab, arrow: ".imagined") == wrong
    expect tab.has_text(css(".advice"), "white arrow goes to {right},")
    expect tab.has_text(css(".advice"), "your way, to {wrong}.")
    tab.click("Another example")
  }
}

// The lesson's start and pulses, and where its white and orange arrows end.
fn example_shown(tab: BrowserTab) -> Text {
  (start, pulses) = asked(tab)
  tab.type("Pulses played", "{pulses.size}")
  (white, orange) = (drawn(tab) else "no dot", drawn(tab, arrow: ".imagined") else "no dot")
  "{pulses.join(" then ")} from {start}: white {white}, orange {orange}"
}

test "a lesson on reversed order shows a pair of pulses" {
  tab = open_lesson(:reads_backward)
  expect example_shown(tab) == "Y +90° then Z +90° from +z: white +y, orange +x"
}

test "a lesson on swapped axes shows each of the two pulses from one start, and then the next" {
  tab = open_lesson(:swaps("X", "Y"))
  expect example_shown(tab) == "X +90° from +z: white −y, orange +x"
  for shown in [
    "Y +90° from +z: white +x, orange −y",
    "X +90° from +x: white +x, orange −z",
    "Y +90° from +x: white −z, orange +x",
  ] {
    tab.click("Another example")
    expect example_shown(tab) == shown
  }
}

test "a habit about all three axes is animated on each of them within two presses" {
  (quirk, angle) = each(
    (Quirk.left_hand, "+90°"),
    (Quirk.ignores_minus, "−90°"),
    (Quirk.always_flips, "180°"),
    (Quirk.stops_short, "180°"),
  )

  tab = open_lesson(quirk)
  for axis in ["X", "Y", "Z"] {
    (start, pulses) = asked(tab)
    (right, wrong) = (work_out(start, pulses), work_out(start, pulses, quirk: quirk))
    expect pulses == ["{axis} {angle}"] and right != wrong
    tab.type("Pulses played", "1")
    expect drawn(tab) == right and drawn(tab, arrow: ".imagined") == wrong
    expect tab.has_text(css(".advice"), "your way, to {wrong}.")
    tab.click("Another example")
  }
}

test "an arrow that always flips goes over the sphere, while the white one stays" {
  tab = open_lesson(:always_flips)
  for (start, halfway) in [("+x", "+y"), ("+y", "+z"), ("+z", "−y")] {
    tab.type("Pulses played", "0.5")
    expect drawn(tab) == start and drawn(tab, arrow: ".imagined") == halfway
    expect tab.has_text(css(".advice"), "white arrow stays at {start},")
    tab.click("Another example")
  }
}

test "a lesson is animated even if the review before it showed the same turn" {
  tab = open_lesson(:flips("Y +90°"))
  (shown, lesson) = (asked(tab), saved_progress(tab))
  tab.click("Now I’ll try")

  // One draw in four asks the lesson's own example. This goes back to the lesson until one does.
  for _ in 0..40 {
    if asked(tab) == shown { break }
    put_progress(tab, lesson)
    tab.click("Now I’ll try")
  }

  expect asked(tab) == shown
  answer(tab, quirk: :flips("Y +90°"))
  wait(2s)
  tab.click("Next")
  expect drawn(tab) == "+z"
  wait(2s)
  expect drawn(tab) == "+x"
}
