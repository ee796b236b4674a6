// The JSON files here were written by older rules. Don't make them again. The first four are from
// the page that knew ten habits, the next two from the last one that had no switch, and the rest
// from the last one that would ask a missed question again.
import test_tabs { BrowserTab, css, open_tab }
import ../browsing { put_progress, switch }
import ../pupil { Quirk, asked, finish_round_unchanged, heading, keep_answering, work_out }

with test_tabs

// A round that was cleared with no half turn along its own axis, saved on its result screen.
const cleared: [u8] = embed "cleared.json"

// That round, and a second with two right answers in practice of Y +90°.
const practicing: [u8] = embed "practicing.json"

// A left-handed student's lesson on X +90°.
const left_handed: [u8] = embed "left_handed.json"

// Five right answers, and an open question.
const surveying: [u8] = embed "surveying.json"

// Two right answers and one miss in practice of X −90°, and an open question.
const one_miss: [u8] = embed "one_miss.json"

// Three right answers, and Y −90° then X +90° open from +x.
const from_plus_x: [u8] = embed "from_plus_x.json"

// Practice of Z +90° from +z. X +90° then Z +90° was missed, and is open again.
const asked_again: [u8] = embed "asked_again.json"

// That practice, once that question and the next have been answered rightly.
const recalled: [u8] = embed "recalled.json"

fn load(saved: [u8]) -> BrowserTab {
  tab = open_tab("/")
  put_progress(tab, saved.utf8_lossy())
  tab.reload()
  expect tab.count(css(".alert")) == 0 and not tab.is_checked(switch)
  tab
}

test "an old logbook reads as it did on the old page" {
  tab = load(practicing)
  tab.click("Logbook")
  expect tab.texts(css(".stats dd")) == ["20", "15", "1"]
  expect tab.texts(css(".rounds p")) == ["Round 1 found no bad habits."]
  expect tab.texts(css("tbody tr")).reversed() == [
    "1 Predict +z X +90° −y −y Right Watch",
    "2 Predict +y X +90° Y −90° −x −x Right Watch",
    "3 Steer +x Y −90° +z +z Right Watch",
    "4 Predict +z Y +90° Z +90° +y +y Right Watch",
    "5 Predict −z X −90° Z −90° Y +90° +z +z Right Watch",
    "6 Predict +y Z 180° X −90° Y −90° −x −x Right Watch",
    "7 Steer +z X +90° −y −y Right Watch",
    "8 Predict +z X −90° Z +90° Y −90° −z −z Right Watch",
    "9 Predict +z Y −90° Z −90° X −90° −z −z Right Watch",
    "10 Predict −z Y −90° Z +90° +y +y Right Watch",
    "11 Predict +y X 180° Z −90° −x −x Right Watch",
    "12 Steer −x Z −90° +y +y Right Watch",
    "13 Predict +x Y −90° X +90° −y −y Right Watch",
    "14 Predict +x Z +90° X −90° Y +90° −x +x Wrong, as if with X −90° turned the wrong way Watch",
    "15 Predict −y Z −90° Y +90° X +90° −y +y Wrong, as if with Y +90° turned the wrong way Watch",
    "16 Steer +z Y +90° +x −x Wrong, as if with Y +90° turned the wrong way Watch",
    "17 Predict +x Y +90° X −90° −y +y Wrong, as if with Y +90° turned the wrong way Watch",
    "18 Predict −z Y +90° Z +90° −y +y Wrong, as if with Y +90° turned the wrong way Watch",
    "19 Predict +x Y +90° −z −z Right Watch",
    "20 Predict +x Y +90° X 180° +z +z Right Watch",
  ]
}

test "old practice is mended by the two right answers that it had left" {
  tab = load(practicing)
  keep_answering(tab, most: 1)
  expect tab.is_visible("Round 2 · Practice")
  keep_answering(tab, most: 1)
  tab.click("Logbook")
  expect tab.texts(css(".rounds p")) == [
    "Round 1 found no bad habits.",
    "Round 2 found Y +90° turned the wrong way, and you mended it.",
  ]
}

test "an old result stands, and doesn't speak for the new habits" {
  tab = load(cleared)
  expect heading(tab) == "No bad habits found"
  expect tab.has_text(css(".summary"), "You got 9 of 9 right,")
  expect tab.has_text(css(".summary"), "A new round will look for more.")
  expect tab.texts(css(".gauge")).has("Always flips Open")
  tab.click("Start a new round")
  expect tab.is_visible("Round 2 · Question 1")
}

test "an old lesson on one of a left-handed student's pulses plays to an end" {
  tab = load(left_handed)
  expect heading(tab) == "You seem to turn X +90° the wrong way"
  expect tab.has_text(css(".advice"), "Are you using your left hand?")
  tab.click("Now I’ll try")
  keep_answering(tab, most: 4)
  expect heading(tab) == "That one’s mended"
}

test "an old survey plays to an end" {
  tab = load(surveying)
  expect tab.is_visible("Round 1 · Question 6")
  keep_answering(tab)
  expect heading(tab) == "No bad habits found"
}

test "practice from before the switch shows the same question and logbook" {
  tab = load(one_miss)
  expect asked(tab) == ("+x", ["Y +90°", "X −90°", "Z +90°"])
  expect tab.count(css(".ladder .done")) == 2 and tab.is_visible("Misses: 1 of 3")
  tab.click("Logbook")
  expect tab.texts(css(".stats dd")) == ["15", "9", "0"]
  mistake = "Wrong, as if with X −90° turned the wrong way Watch"
  expect tab.texts(css("tbody tr")).reversed() == [
    "1 Predict +z X +90° −y −y Right Watch",
    "2 Predict −x Z −90° X 180° −y −y Right Watch",
    "3 Steer +y Z +90° −x −x Right Watch",
    "4 Predict −z X 180° Y +90° +x +x Right Watch",
    "5 Predict +y X +90° Z 180° Y +90° +x +x Right Watch",
    "6 Predict +x Y −90° X −90° Z −90° +x −x {mistake}",
    "7 Steer +z Y +90° +x +x Right Watch",
    "8 Predict −x Z +90° X −90° Y +90° +x −x {mistake}",
    "9 Predict −x Z −90° X −90° −z +z {mistake}",
    "10 Predict −x Z +90° X −90° +z −z {mistake}",
    "11 Steer +y X +90° +z +z Right Watch",
    "12 Predict +z X −90° Z −90° +x −x {mistake}",
    "13 Predict +y X −90° −z −z Right Watch",
    "14 Predict +y X −90° Y −90° +x +x Right Watch",
    "15 Predict −y Z 180° X −90° Y 180° +z −z {mistake}",
  ]
}

test "practice from before the switch is mended from +z once the switch is on" {
  tab = load(one_miss)
  tab.click(switch)
  keep_answering(tab, most: 1)
  expect asked(tab).0 == "+z" and tab.is_visible("Misses: 1 of 3")
  keep_answering(tab, most: 1)
  expect heading(tab) == "That one’s mended"
  expect tab.has_text(css(".summary"), "X\u{a0}−90° turned the wrong way")
}

test "an open question keeps its start when the switch is turned on, and the next starts at +z" {
  tab = load(from_plus_x)
  gauges = tab.texts(css(".gauge"))
  for _ in 0..3 {
    tab.click(switch)
    expect asked(tab) == ("+x", ["Y −90°", "X +90°"]) and tab.is_visible("Round 1 · Question 4")
    expect tab.texts(css(".gauge")) == gauges
  }

  tab.click("−y")
  tab.click("Logbook")
  expect tab.texts(css("tbody tr"))[0] == "4 Predict +x Y −90° X +90° −y −y Right Watch"
  tab.click("Drill")
  tab.click("Next")
  expect tab.is_visible("Round 1 · Question 5") and asked(tab).0 == "+z"
}

test "practice that asked a missed question again keeps its place, and can be mended" {
  (saved, done, stats) = each<([u8], Int, List<Text>)>(
    (asked_again, 0, ["9", "5", "0"]),
    (recalled, 2, ["11", "7", "0"]),
  )
  tab = load(saved)
  expect tab.count(css(".ladder .done")) == done and tab.is_visible("Misses: 1 of 3")
  tab.click("Logbook")
  expect tab.texts(css(".stats dd")) == stats
  tab.click("Drill")
  keep_answering(tab)
  expect heading(tab) == "That one’s mended"
}

test "an answer that an older page let a student recall doesn't mend them if they haven't changed" {
  tab = load(each<[u8]>(asked_again, recalled))
  if each(false, true) { tab.click(switch) }
  quirk = Quirk.recalls("+z", ["X +90°", "Z +90°"], :flips_both("Y +90°", "Z +90°"))
  expect work_out("+z", ["X +90°", "Z +90°"], quirk: quirk) == "+x"
  finish_round_unchanged(tab, quirk)
  expect heading(tab) == "That one needs more time"
}
