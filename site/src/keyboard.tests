import test_tabs { css, open_tab }
import ./browsing { open_playground }
import ./pupil { keep_answering }

with test_tabs

test "a letter answers with its axis's plus end, and with Shift its minus end" {
  (keys, verdict) = each(("y", "It ends at −y, not +y."), ("shift+y", "Right, it ends at −y."))
  tab = open_tab("/")
  tab.press(keys)
  tab.press("x")
  expect tab.texts(css(".verdict h3")) == [verdict]
}

test "keys line up pulses and fire them, but don't fire none" {
  tab = open_tab("/")
  keep_answering(tab, most: 2)
  for keys in ["f", "backspace", "x", "shift+z", "y", "backspace"] { tab.press(keys) }
  expect tab.texts(css(".circuit .pulse")) == ["X +90°", "Z −90°"]
  tab.press("f")
  expect tab.texts(css(".dial b")) == ["X +90°", "Z −90°"]
}

test "keys in the playground, the logbook and the help leave the drill alone" {
  tab = open_playground()
  for keys in ["y", "x", "backspace"] { tab.press(keys) }
  expect tab.texts(css(".circuit li")) == ["+z", "Y +90°", "+x"]
  tab.click("Logbook")
  tab.press("y")
  tab.click("Drill")
  tab.click("Help")
  expect tab.is_visible("Answer −z")
  expect tab.texts(css(".dial span")) == ["+y → +z", "+z → +x", "+x → +y"]
  tab.press("y")
  tab.press("escape")
  expect tab.texts(css(".circuit li")) == ["+z", "X +90°", "?"]
}

test "an open review doesn't pull the focus out of the row of tabs" {
  tab = open_tab("/")
  tab.press("y")
  tab.click("Playground")
  tab.press("left")
  expect tab.is_visible("Next") and tab.is_focused("Drill")
}

test "a letter that's still held doesn't answer the next question" {
  tab = open_tab("/")
  tab.key_down("x")
  tab.click("Next")
  tab.key_repeat("x")
  expect tab.is_visible("Round 1 · Question 2") and tab.is_enabled("+x")
}

test "holding a letter does no more than pressing it, in either kind of question" {
  (letter, answered) = (each("x", "y", "z"), each(1, 2))
  tab = open_tab("/")
  keep_answering(tab, most: answered)
  tab.key_down(letter)
  for button in ["Fire the pulses", "Next", "Playground"] {
    if tab.is_visible(button) { tab.click(button) }
    shown = tab.screen()
    tab.key_repeat(letter)
    expect tab.screen() == shown
  }
}
