import test_tabs { css, open_tab, wait }
import ../pupil { Quirk, answer }

with test_tabs

test "every step that has pulses plays them from the beginning, whatever came before" {
  set_time_limit(120s)
  quirk = each(
    Quirk.flips("X +90°"),
    Quirk.flips("Y +90°"),
    Quirk.flips("Z −90°"),
    Quirk.swaps("X", "Y"),
    Quirk.reads_backward,
  )

  tab = open_tab("/")
  tab.set_frame_rate(4)
  while not tab.is_visible("Start a new round") {
    if tab.count(css(".go-on")) > 0 { tab.click(css(".go-on")) } else { answer(tab, quirk: quirk) }
    if tab.is_visible("Next") or tab.is_visible("Now I’ll try") {
      expect tab.count(css(".trail")) == 0
      wait(750ms)
      expect tab.count(css(".trail")) > 0
    }
  }
}
