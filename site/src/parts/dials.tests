import test_tabs { css, open_tab }
import ../browsing { open_playground }
import ../pupil { answer, asked, keep_answering, work_out }
import ../reading { tip_of }

with test_tabs

test "the dials follow the arrow, and the playground keeps the last four" {
  tab = open_playground()
  for pulse in ["X 180°", "Y +90°", "X −90°", "Z +90°", "X 180°"] { tab.click(pulse) }
  expect tab.texts(css(".dial span")) == ["−z → −x", "stays at −x", "−x → −y", "−y → +y"]
}

test "on every dial, +90° goes counterclockwise from the top to the label on the left" {
  (top, pulse, left) = each(("+z", "X +90°", "−y"), ("+z", "Y +90°", "+x"), ("−x", "Z +90°", "−y"))
  tab = open_playground()
  tab.click(top)
  tab.click(pulse)
  expect tab.attribute(css(".dial .turn"), "d")?.starts_with("M300.0 164.6") == true
  expect tip_of(tab, ".dial") == (164.6, 300.0)
  expect tab.attribute(css(".dial text", text: left), "x")?.starts_with("44.3") == true
}

test "a review has a dial for each pulse of its question" {
  tab = open_tab("/")
  keep_answering(tab, most: 1)
  (start, pulses) = asked(tab)
  answer(tab)
  expect tab.texts(css(".dial b")) == pulses
  expect tab.texts(css(".dial span"))[0].ends_with(work_out(start, pulses[..1]))
}
