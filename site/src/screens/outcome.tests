import test_tabs { css, open_tab }
import ../browsing { open_drill, open_lesson, open_practice }
import ../pupil { Quirk, fire, heading, is_asking, journey, keep_answering, work_out }

with test_tabs

test "one slip is counted, and doesn't stop a student from being cleared" {
  tab = open_tab("/")
  expect tab.has_text(css(".details"), "In about eleven questions,")
  tab.click("−z")
  tab.click("Next")
  var right = 0
  while not tab.is_visible("Start a new round") {
    keep_answering(tab, most: 1)
    right += 1
  }

  expect heading(tab) == "No bad habits found"
  expect tab.has_text(css(".summary"), "You got {right} of {right + 1} right,")
  expect tab.has_text(css(".summary"), "every habit that this drill looks for.")
  tab.click("Start a new round")
  expect tab.is_visible("Round 2 · Question 1")
}

expect work_out("+z", ["Z 180°"], quirk: :only_about("Z", :always_flips)) == "−z"
expect work_out("+z", ["Y 180°"], quirk: :only_about("Y", :stops_short)) == "+x"

test "a student who misreads one half turn isn't cleared, and its gauge isn't ruled out" {
  (quirk, gauge) = each(
    (Quirk.only_about("Z", :always_flips), "Always flips"),
    (Quirk.only_about("Y", :stops_short), "Stops short"),
  )

  tab = open_drill(is_switched_on: each(false, true))
  while is_asking(tab) {
    keep_answering(tab, quirk: quirk, most: 1)
    expect not tab.texts(css(".gauge")).has("{gauge} Ruled out")
  }

  expect heading(tab) != "No bad habits found"
}

test "a student who learns the lesson is told that the habit is mended" {
  tab = open_practice(:swaps("X", "Y"))
  keep_answering(tab)
  expect heading(tab) == "That one’s mended"
  expect tab.has_text(
    css(".summary"),
    "X and Y swapped. You now get it right alone, and hidden in 4 pulses.",
  )
}

test "a student who keeps the habit isn't kept in practice for ever" {
  tab = open_lesson(:flips("X +90°"))
  for _ in 0..3 {
    tab.click("Now I’ll try")
    keep_answering(tab, quirk: :flips("X +90°"))
  }

  expect heading(tab) == "That one needs more time"
  expect tab.texts(css(".summary")) == [
    "The suspect was X +90° turned the wrong way, and practice stops after 3 misses. "
      + "A second habit may be in the way, so a new round will look again.",
  ]
  expect tab.is_visible("Misses: 3 of 3") and tab.texts(css(".gauge")).has("X +90° Suspected")
  tab.click("Open the playground")
  expect heading(tab) == "Fire a pulse, and watch"
  tab.click("Logbook")
  expect tab.texts(css(".rounds p"))
    == ["Round 1 found X +90° turned the wrong way, which needed more time."]
}

test "a student who always clicks the same place is told that there's no pattern" {
  tab = open_tab("/")
  while not tab.is_visible("Start a new round") {
    if journey(tab) is none { tab.click("−z") } else { fire(tab, ["X 180°"]) }
    tab.click("Next")
  }

  expect heading(tab) == "No clear pattern yet"
  expect tab.has_text(
    css(".summary"),
    " right, and your answers don’t settle on any habit. "
      + "It may help to watch single pulses in the playground first.",
  )
  tab.click("Logbook")
  expect tab.texts(css(".rounds p")) == ["Round 1 found no clear pattern."]
}
