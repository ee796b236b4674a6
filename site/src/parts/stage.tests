// The sphere is in view when a turn starts to play.
import test_tabs { BrowserTab, css, open_blank_tab, wait }
import ../browsing { switch }
import ../pupil { watch_round }

with test_tabs

data Phone { tab: BrowserTab, width: Int, height: Int }

fn open_phone(size: (Int, Int)) -> Phone {
  (width, height) = size
  tab = open_blank_tab()
  tab.add_touch_screen()
  tab.resize(width, height)
  tab.visit("/")
  tab.set_frame_rate(4)
  Phone { tab, width, height }
}

fn Phone.expect_in_view(self, selector: Str) {
  for box in @tab.bounding_boxes(css(selector)) {
    expect box.x >= 0.0 and box.x + box.width <= F64(@width)
    expect box.y >= 0.0 and box.y + box.height <= F64(@height)
  }
}

fn Phone.expect_sphere_in_view(self) { @expect_in_view(".ball, .pole") }

test "on a phone, the first answer is told and played in view, and Enter goes on" {
  phone = open_phone(each((375, 553), (360, 640), (844, 340)))
  phone.tab.tap("+y")
  for _ in 0..3 {
    phone.expect_sphere_in_view()
    wait(750ms)
  }

  expect phone.tab.texts(css(".verdict h3")) == ["It ends at −y, not +y."]
  phone.expect_in_view(".verdict h3")
  phone.tab.press("enter")
  expect phone.tab.is_visible("Round 1 · Question 2")
}

// These are common phones, the ends of the range, and both sides of each change of layout.
const windows: List<(Int, Int)> = [
  (340, 340), (375, 553), (360, 640), (390, 664),
  (640, 340), (660, 340), (844, 340), (880, 500), (1280, 340),
]

test "each answer's and lesson's turn starts in view, in any window, wherever the page was" {
  set_time_limit(120s)
  phone = open_phone(windows[each(0..windows.size)])
  tab = phone.tab
  watch_round(tab, :reads_backward, :learns_from_a_miss, () => {
    if tab.is_visible("Next") { phone.expect_sphere_in_view() }
    if tab.is_visible("Another example") {
      phone.expect_sphere_in_view()
      tab.click("Another example")
      phone.expect_sphere_in_view()
      tab.focus("Another example")
      tab.press("enter")
      phone.expect_sphere_in_view()
    }
  })
}

test "a turn that's started by a key, by Replay, by coming back to it or by Watch is in view" {
  set_time_limit(120s)
  phone = open_phone(windows[each(0..windows.size)])
  tab = phone.tab
  tab.focus(switch)
  tab.press("y")
  phone.expect_sphere_in_view()
  tab.focus(switch)
  tab.click("Replay")
  phone.expect_sphere_in_view()
  for screen in ["Logbook", "Drill"] { tab.click(screen) }
  phone.expect_sphere_in_view()
  tab.visit("/")
  phone.expect_sphere_in_view()
  tab.scroll_by(css(".board"), 0.0, 2000.0)
  wait(1s)
  tab.reload()
  wait(250ms)
  phone.expect_sphere_in_view()
  for button in ["Logbook", "Watch answer 1"] { tab.click(button) }
  phone.expect_sphere_in_view()
}
