import test_tabs { BrowserTab, css, open_tab }
import ./browsing { open_lesson, open_practice, put_progress, saved_progress }
import ./pupil { answer, asked, heading, keep_answering }

with test_tabs

test "a reload neither takes back an answer nor changes the question" {
  tab = open_tab("/")
  tab.click("+y")
  tab.reload()
  expect tab.is_visible("It ends at −y, not +y.")
  tab.click("Next")
  question = asked(tab)
  tab.reload()
  expect asked(tab) == question
}

test "a reload keeps the lesson and the place in practice" {
  tab = open_lesson(:flips("X +90°"))
  tab.reload()
  tab.click("Now I’ll try")
  keep_answering(tab, most: 2)
  tab.reload()
  expect tab.texts(css(".ladder [aria-current=step]")) == ["Hidden in 3"]
}

test "two tabs share one drill, and pulses chosen in one go when the other answers" {
  (first, second) = (open_tab("/"), open_tab("/"))
  keep_answering(first, most: 2)
  expect heading(second) == heading(first)
  second.click("X 180°")
  keep_answering(first, most: 4)
  expect second.is_visible("Round 1 · Question 7") and second.is_disabled("Fire the pulses")
}

test "a tab that has fallen behind doesn't answer a question that it never showed" {
  ahead = open_tab("/", browser: "other")
  keep_answering(ahead, most: 1)
  behind = open_tab("/")
  put_progress(behind, saved_progress(ahead), is_heard: false)
  behind.click("−y")
  expect asked(behind) == asked(ahead) and behind.is_enabled("−y")
}

// Edits the saved progress by hand, and reloads.
fn tamper(tab: BrowserTab, before: Str, after: Str) {
  text = saved_progress(tab) else panic("nothing was saved")
  put_progress(tab, text.replace(before, after))
  tab.reload()
}

test "a saved question that has been made unfair is refused" {
  tab = open_tab("/")
  tab.click("−y")
  tamper(tab, "plus_z", "plus_x")
  expect tab.has_text(css(".alert"), "couldn’t be read") and asked(tab).0 == "+z"
  tab.click("−y")
  expect tab.count(css(".alert")) == 0
}

test "a saved lesson whose practice is already over is refused" {
  tab = open_lesson(:flips("X +90°"))
  (before, after) = each((`"rung":0`, `"rung":4`), (`"misses":0`, `"misses":3`))
  tamper(tab, before, after)
  expect tab.has_text(css(".alert"), "couldn’t be read") and tab.is_visible("Round 1 · Question 1")
}

test "saved practice of the left hand is held to its six rungs" {
  tab = open_practice(:left_hand)
  keep_answering(tab, most: 5)
  tab.reload()
  expect tab.count(css(".ladder .done")) == 5
  keep_answering(tab, most: 1)
  tab.reload()
  expect heading(tab) == "That one’s mended"
  tamper(tab, `"rung":6`, `"rung":4`)
  expect tab.has_text(css(".alert"), "couldn’t be read")
}

test "saved practice with more extra rungs than answers is refused" {
  tab = open_practice(:flips("X +90°"))
  answer(tab, quirk: :flips("X +90°"))
  tamper(tab, `"rung":0`, `"rung":5`)
  expect tab.count(css(".alert")) == 0 and tab.count(css(".ladder .done")) == 5
  tamper(tab, `"rung":5`, `"rung":5000000000`)
  expect tab.has_text(css(".alert"), "couldn’t be read")
}

test "the drill goes on when storage is full" {
  tab = open_tab("/")
  tab.set_storage_full(true)
  keep_answering(tab, most: 3)
  expect tab.is_visible("Round 1 · Question 4")
}
