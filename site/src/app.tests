import test_tabs { BrowserTab, css, open_tab, wait }
import ./browsing { open_drill }
import ./pupil { Quirk, answer, watch_round }

with test_tabs

fn expect_fit(tab: BrowserTab) {
  expect not tab.overflows_horizontally(css("html"))
  expect not tab.overflows_horizontally(css(".gauge"))
  expect not tab.overflows_horizontally(css(".details"))
  board = tab.bounding_box(css(".board"))
  for gauge in tab.bounding_boxes(css(".gauge")) {
    expect gauge.x + gauge.width <= board.x + board.width - 16.0
  }

  // Whatever was pressed, the sphere is in sight when its arrow turns.
  ball = tab.bounding_box(css(".ball"))
  expect ball.y >= 0.0 and ball.y + ball.height <= 640.0

  poles = tab.bounding_boxes(css(".pole"))
  for i, pole in poles {
    expect pole.width >= 43.9 and not poles[..i].any(other => other.overlaps(pole))
  }
}

test "every step of a round fits a small phone" {
  set_time_limit(120s)
  (quirk, is_switched_on) =
    each((Quirk.reads_backward, false), (Quirk.left_hand, false), (Quirk.flips("Z −90°"), true))

  tab = open_drill(is_switched_on: is_switched_on)
  tab.resize(340, 640)
  tab.set_frame_rate(4)
  watch_round(tab, quirk, :learns_from_the_lesson, () => {
    expect_fit(tab)
    if tab.is_visible("Another example") {
      tab.click("Another example")
      expect_fit(tab)
    }
  })
}

test "a double click on a button that goes on moves only one step" {
  tab = open_tab("/")
  tab.click("−y")
  tab.double_click("Next")
  expect tab.is_visible("Round 1 · Question 2") and tab.is_enabled("−y")

  // The rack of the third question appears where this button was.
  answer(tab)
  button = tab.bounding_box("Next")
  tab.point_at("Next", button.width / 2.0, button.height / 2.0)
  tab.double_click("Next")
  expect tab.is_disabled("Fire the pulses")
}

test "a double click on Next answers nothing, whichever part of the sphere scrolls under it" {
  set_time_limit(120s)
  tab = open_tab("/")
  tab.resize(390, 664)
  tab.set_frame_rate(4)
  tab.click("−y")
  wait(1s)

  // A dot reaches across 29 pixels here, so these steps can't miss one.
  tab.scroll_by("Next", 0.0, 160.0 + 25.0 * F64(each(0..8)))
  wait(1s)
  tab.point_at("Next", 6.0, 20.0)
  tab.double_click("Next")
  expect tab.is_visible("Round 1 · Question 2") and tab.is_enabled("+y")
}

test "clicking and typing at random breaks nothing" {
  set_time_limit(120s)
  tab = open_tab("/")
  tab.set_frame_rate(4)
  tab.run_random_steps(80)
  expect tab.title() == "Where the Qubit Points"
}
