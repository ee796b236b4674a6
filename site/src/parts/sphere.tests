import test_tabs { BrowserTab, css, open_tab, wait }
import ../browsing { open_playground }
import ../reading { dots, drawn, tip_of }

with test_tabs

test "the arrow is drawn to the direction that's picked" {
  tab = open_playground()
  for label in ["+x", "−x", "+y", "−y", "−z", "+z"] {
    tab.click(label)
    expect drawn(tab) == label
  }
}

test "each button lies just beyond its own dot" {
  tab = open_playground()
  picture = tab.bounding_box(css(".globe"))
  for (label, dot_x, dot_y) in dots {
    button = tab.bounding_box(label)
    x = (button.x + button.width / 2.0 - picture.x) * 600.0 / picture.width
    y = (button.y + button.height / 2.0 - picture.y) * 600.0 / picture.width
    expect (x - 300.0 - 1.36 * (dot_x - 300.0)).hypot(y - 300.0 - 1.36 * (dot_y - 300.0)) < 1.0
  }
}

test "a tap on a dot picks it, but a drag from one only turns the view" {
  tab = open_playground()
  tab.point_at(css(".globe"), 454.0, 337.0)
  tab.pointer_down()
  tab.pointer_up()
  expect drawn(tab) == "+y"

  tab.point_at(css(".globe"), 200.0, 350.0)
  tab.pointer_down()
  tab.point_at(css(".globe"), 230.0, 350.0)
  tab.pointer_up()
  expect drawn(tab) is none
  tab.click("Reset view")
  expect drawn(tab) == "+y"
}

// Drags from the middle of the picture, by this many of its 600 units.
fn drag_view(tab: BrowserTab, right: F64, down: F64) {
  tab.point_at(css(".globe"), 300.0, 300.0)
  tab.pointer_down()
  tab.point_at(css(".globe"), 300.0 + right, 300.0 + down)
  tab.pointer_up()
}

// Clicks whatever is on top at the middle of one of the selector's matches. Pointing can scroll the
// page, so they're measured afresh each time.
fn click_middle(tab: BrowserTab, selector: Str, place: Int) {
  box = tab.bounding_boxes(css(selector))[place]
  sphere = tab.bounding_box(css(".sphere"))
  tab.point_at(
    css(".sphere"),
    box.x + box.width / 2.0 - sphere.x,
    box.y + box.height / 2.0 - sphere.y,
  )
  tab.pointer_down()
  tab.pointer_up()
}

test "from the highest view, the dots of +z and −z are answers, whichever axis is toward the student" {
  (place, label) = each((4, "+z"), (5, "−z"))
  tab = open_tab("/")

  // These bring +x, +y, −x and −y to the front.
  drag_view(tab, each(115.0, -180.0, 705.0, 410.0), 200.0)
  click_middle(tab, ".spoke circle", place)
  expect tab.texts(css(".verdict h3")) == ["It ends at −y, not {label}."]
}

test "all the way round the smallest picture, a click on each dot and label picks its direction" {
  set_time_limit(120s)
  key = each("up", "down")
  tab = open_playground()
  tab.resize(340, 340)
  for _ in 0..2 { tab.press_in(css(".picture"), key) }

  // The first drag brings +x to the front, and each of the others goes 45° on.
  for right in [115.0] + List.filled(7, 147.7) {
    drag_view(tab, right, 0.0)
    for selector in [".spoke circle", ".pole"] {
      for i, dot in dots {
        click_middle(tab, selector, i)
        expect tab.texts(css(".circuit .state"))[0] == dot.0
      }
    }
  }
}

test "a touch that's interrupted picks nothing" {
  tab = open_playground()
  tab.finger_down(css(".globe"), 454.0, 337.0)
  tab.cancel_touch()
  expect drawn(tab) == "+z"
}

test "a right click on a dot isn't an answer" {
  tab = open_tab("/")
  tab.point_at(css(".globe"), 454.0, 337.0)
  tab.right_click(css(".globe"))
  expect not tab.is_visible("Next")
  tab.pointer_down()
  tab.pointer_up()
  expect tab.is_visible("Next") and tab.is_visible("It ends at −y, not +y.")
}

test "the second half of a double click isn't an answer, when a dot has scrolled under it" {
  tab = open_tab("/")
  tab.resize(390, 664)
  dot = tab.bounding_box(css(".spoke.axis-y:not(.behind) circle"))
  tab.click("−y")
  wait(1s)
  button = tab.bounding_box("Next")
  tab.scroll_by("Next", 0.0, button.y + 20.0 - dot.y)
  wait(1s)
  tab.point_at("Next", dot.x - button.x, 20.0)
  tab.double_click("Next")
  expect tab.is_visible("Round 1 · Question 2") and tab.is_enabled("+y")
  expect tab.bounding_box(css(".spoke.axis-y:not(.behind) circle")) == dot
}

test "the sphere can be looked round with only a keyboard" {
  tab = open_tab("/")
  tab.press_in(css("[role=tabpanel]"), "tab")
  tab.press("left")
  expect tab.is_visible("Reset view")
}

test "each arrow key turns the view as a drag that way does" {
  (key, right, down) =
    each(("left", -60.0, 0.0), ("right", 60.0, 0.0), ("up", 0.0, -60.0), ("down", 0.0, 60.0))
  tab = open_playground()
  tab.click("+y")
  drag_view(tab, right, down)
  (x, y) = tip_of(tab, ".arrow")

  tab.press_in("Reset view", "enter")
  tab.press_in(css("[role=tabpanel]"), "tab")
  tab.press(key)
  tip = tip_of(tab, ".arrow")
  expect (tip.0 - x).hypot(tip.1 - y) < 1.0
}
