import test_tabs { css, wait }
import ../browsing { open_playground }
import ../reading { drawn, points_of, tip_of }

with test_tabs

test "pulses turn the arrow in order, and can be undone and cleared" {
  tab = open_playground()
  expect tab.is_disabled("Undo") and tab.is_disabled("Clear")
  tab.click("X +90°")
  tab.click("Z +90°")
  wait(2s)
  expect tab.texts(css(".circuit li")) == ["+z", "X +90°", "Z +90°", "+x"]
  expect drawn(tab) == "+x" and tab.is_visible("The arrow is at +x, which is |+⟩.")
  tab.click("Undo")
  expect drawn(tab) == "−y"
  tab.click("Clear")
  expect drawn(tab) == "+z"
}

test "halfway through X +90°, the arrow is between +z and −y, and scrubbing holds it there" {
  tab = open_playground()
  tab.click("X +90°")
  tab.type("Pulses played", "0.5")
  wait(2s)
  expect tip_of(tab, ".arrow") == (191.1, 149.0)
  tab.click("Replay")
  wait(2s)
  expect drawn(tab) == "−y"
}

test "the trail, the grid and the ring round the axis all go the way that the arrow does" {
  (pulse, goes_left) = each(("X +90°", true), ("X −90°", false))
  tab = open_playground()
  tab.click(pulse)
  tab.type("Pulses played", "0.2")
  tip = tip_of(tab, ".arrow")
  trail = points_of(tab, ".trail .near")
  ring = points_of(tab, ".curl path:first-child")
  expect (tip.0 < 300.0) == goes_left and (ring[1].0 < ring[0].0) == goes_left
  expect trail.first() == (300.0, 123.3) and trail.last() == tip
  expect points_of(tab, ".grid:nth-of-type(2) .near").has(tip)
}

test "a half turn goes the right-handed way, and the player names the pulse that's playing" {
  tab = open_playground()
  tab.click("Y 180°")
  tab.click("X −90°")
  tab.type("Pulses played", "0.5")
  expect drawn(tab) == "+x" and tab.texts(css(".player .pulse")) == ["Y 180°"]
  tab.type("Pulses played", "2")
  expect drawn(tab) == "−y" and tab.texts(css(".player .pulse")) == ["X −90°"]
}

test "picking a new start in the middle of a pulse stops it" {
  tab = open_playground()
  tab.click("X +90°")
  wait(700ms)
  expect drawn(tab) is none
  tab.click("−x")
  wait(2s)
  expect drawn(tab) == "−x" and tab.count(css(".trail")) == 0
}

test "someone who wants less motion sees the end at once" {
  tab = open_playground()
  tab.set_reduced_motion(true)
  tab.click("X +90°")
  expect drawn(tab) == "−y"
}
