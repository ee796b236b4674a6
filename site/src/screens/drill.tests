import test_tabs { css, open_tab, wait }
import ../pupil { Quirk, watch_round }

with test_tabs

test "every step that has pulses plays them from the beginning, whatever came before" {
  set_time_limit(120s)
  quirk = each(
    Quirk.flips("X +90°"),
    Quirk.flips("Y +90°"),
    Quirk.flips("Z −90°"),
    Quirk.swaps("X", "Y"),
    Quirk.reads_backward,
  )

  tab = open_tab("/")
  tab.set_frame_rate(4)
  watch_round(tab, quirk, :learns_nothing, () => {
    if tab.is_visible("Next") or tab.is_visible("Now I’ll try") {
      expect tab.count(css(".trail")) == 0
      wait(750ms)
      expect tab.count(css(".trail")) > 0
    }
  })
}
