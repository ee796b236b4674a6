import test_tabs { BrowserTab, css, open_tab }
import ./pupil { answer }

with test_tabs

fn expect_fit(tab: BrowserTab) {
  expect not tab.overflows_horizontally(css("html"))
  expect not tab.overflows_horizontally(css(".gauge"))
  poles = tab.bounding_boxes(css(".pole"))
  for i, pole in poles {
    expect pole.width >= 43.9 and not poles[..i].any(other => other.overlaps(pole))
  }
}

test "every step of a round fits a small phone" {
  set_time_limit(120s)
  tab = open_tab("/")
  tab.resize(340, 640)
  tab.set_frame_rate(4)
  while not tab.is_visible("Start a new round") {
    expect_fit(tab)
    if tab.count(css(".go-on")) > 0 {
      tab.click(css(".go-on"))
    } else {
      answer(tab, quirk: if tab.count(css(".ladder")) > 0 { :no_quirk } else { :reads_backward })
    }
  }

  expect_fit(tab)
}
