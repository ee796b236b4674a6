import test_tabs { css, open_tab, wait }
import ../browsing { open_practice }
import ../pupil { Quirk, answer, asked, fire, journey, keep_answering, work_out }
import ../reading { drawn }

with test_tabs

test "answers are listed newest first, and counted" {
  tab = open_tab("/")
  keep_answering(tab, quirk: :swaps("X", "Y"), most: 1)
  keep_answering(tab, most: 2)
  tab.click("Logbook")
  expect tab.texts(css(".stats dd")) == ["3", "2", "0"]
  rows = tab.texts(css("tbody tr"))
  expect rows.size == 3 and rows[0].starts_with("3 Steer") and rows[0].ends_with("Right Watch")
  expect rows[2] == "1 Predict +z X +90° −y +x Wrong, as if with X and Y swapped Watch"

  tab.click("Watch answer 1")
  expect tab.is_focused(css("#prompt"))
  wait(2s)
  expect tab.texts(css(".circuit li")) == ["+z", "X +90°", "−y"] and drawn(tab) == "−y"
}

test "each answer is listed as it was given, after later ones and a reload" {
  tab = open_tab("/")
  route: List<Text> = ["X +90°", "Y 180°", "Z −90°", "Z −90°"]
  var given = List<Text>()
  for guess in ["−z", "+x", "−y", "−x"] {
    var start = "", pulses = copy route, expected: Text = guess
    if journey(tab) is some((from, goal)) {
      (start, expected) = (from, goal)
      fire(tab, route)
    } else {
      (start, pulses) = asked(tab)
      tab.click(guess)
    }

    given.push("{start} {pulses.join(" ")} {work_out(start, pulses)} {expected} ")
    tab.click("Next")
  }

  tab.reload()
  tab.click("Logbook")
  rows = tab.texts(css("tbody tr")).reversed()
  expect rows.size == 4 and rows[2].starts_with("3 Steer")
  for i, row in rows { expect row.contains(given[i]) }
}

test "each round's finding is written down" {
  tab = open_practice(:flips("X +90°"))
  keep_answering(tab)
  tab.click("Start a new round")
  keep_answering(tab)
  tab.click("Logbook")
  expect tab.texts(css(".stats dd"))[2] == "2"
  expect tab.texts(css(".rounds p")) == [
    "Round 1 found X +90° turned the wrong way, and you mended it.",
    "Round 2 found no bad habits.",
  ]
}

test "a habit about all three axes is named after a wrong answer, logged and replayed" {
  (quirk, name) = each(
    (Quirk.left_hand, "the left hand used for turns"),
    (Quirk.ignores_minus, "the minus ignored"),
    (Quirk.always_flips, "a half turn that always flips"),
    (Quirk.stops_short, "a half turn that stops short"),
  )

  tab = open_practice(quirk)
  keep_answering(tab, most: 2)
  (start, pulses) = asked(tab)
  (right, wrong) = (work_out(start, pulses), work_out(start, pulses, quirk: quirk))
  answer(tab, quirk: quirk)
  tab.type("Pulses played", "3")
  expect tab.is_visible("It would reach {wrong} with {name}, as the orange arrow shows.")
  expect drawn(tab) == right and drawn(tab, arrow: ".imagined") == wrong
  tab.click("Next")
  tab.click("Now I’ll try")
  tab.click("Logbook")
  expect tab.texts(css("tbody tr"))[0].ends_with("{right} {wrong} Wrong, as if with {name} Watch")
  tab.click("Watch answer {tab.texts(css(".stats dd"))[0]}")
  tab.type("Pulses played", "3")
  expect tab.texts(css(".circuit .pulse")) == pulses and drawn(tab) == right
  tab.click("Drill")
  keep_answering(tab)
  tab.click("Logbook")
  expect tab.texts(css(".rounds p")) == ["Round 1 found {name}, and you mended it."]
}

test "progress is erased only once that's confirmed" {
  tab = open_tab("/")
  keep_answering(tab, most: 1)
  tab.click("Logbook")
  tab.click("Erase my progress")
  tab.click("Cancel")
  expect tab.count(css("tbody tr")) == 1
  tab.click("Erase my progress")
  tab.click("Erase")
  expect tab.has_text(css(".logbook"), "Nothing here yet.")
  tab.reload()
  expect tab.is_visible("Round 1 · Question 1")
}
