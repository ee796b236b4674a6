// The sphere is in view when a turn starts to play.
import test_tabs { BrowserTab, css, open_blank_tab, wait }

with test_tabs

data Phone { tab: BrowserTab, width: Int, height: Int }

fn open_phone(size: (Int, Int)) -> Phone {
  (width, height) = size
  tab = open_blank_tab()
  tab.add_touch_screen()
  tab.resize(width, height)
  tab.visit("/")
  tab.set_frame_rate(4)
  Phone { tab, width, height }
}

fn Phone.expect_in_view(self, selector: Str) {
  for box in @tab.bounding_boxes(css(selector)) {
    expect box.x >= 0.0 and box.x + box.width <= F64(@width)
    expect box.y >= 0.0 and box.y + box.height <= F64(@height)
  }
}

fn Phone.expect_sphere_in_view(self) { @expect_in_view(".ball, .pole") }

test "on a phone, the first answer is told and played in view, and Enter goes on" {
  phone = open_phone(each((375, 553), (360, 640), (844, 340)))
  phone.tab.tap("+y")
  for _ in 0..3 {
    phone.expect_sphere_in_view()
    wait(750ms)
  }

  expect phone.tab.texts(css(".verdict h3")) == ["It ends at −y, not +y."]
  phone.expect_in_view(".verdict h3")
  phone.tab.press("enter")
  expect phone.tab.is_visible("Round 1 · Question 2")
}
