// The switch that starts questions from |0⟩.
import test_tabs { BrowserTab, css, open_blank_tab, open_tab }
import ../browsing { open_drill, open_lesson, put_progress, saved_progress, switch }
import ../pupil { answer, asked, fire, heading, journey, keep_answering, watch_round }
import ../reading { logged_starts, were_all_from_ground }

with test_tabs

test "a faultless student is cleared from +z, and the next round starts there too" {
  tab = open_tab("/")
  expect not tab.is_checked(switch)
  tab.click(switch)
  expect tab.is_checked(switch) and asked(tab) == ("+z", ["X +90°"])
  tab.click("−y")
  expect tab.is_visible("Right, it ends at −y.")
  tab.click("Next")
  keep_answering(tab)
  expect heading(tab) == "No bad habits found" and were_all_from_ground(tab)
  tab.click("Start a new round")
  expect tab.is_checked(switch) and asked(tab).0 == "+z"
}

test "any pulses that steer from +z to +y are accepted" {
  (pulses, verdict) = each<(List<Text>, Text)>(
    (["X −90°"], "Right, it ends at +y."),
    (["Y +90°", "Z +90°"], "Right, it ends at +y."),
    (["X +90°"], "It ends at −y, not +y."),
  )

  tab = open_drill(is_switched_on: true)
  keep_answering(tab, most: 1)
  answer(tab)
  review = saved_progress(tab)

  // One draw in four has this goal. This goes back to the review until one does.
  for _ in 0..40 {
    put_progress(tab, review)
    tab.click("Next")
    if journey(tab) == ("+z", "+y") { break }
  }

  expect heading(tab) == "Steer from +z to +y"
  fire(tab, pulses)
  expect tab.texts(css(".verdict h3")) == [verdict]
}

test "Y +90° is named, practiced and mended from +z" {
  tab = open_lesson(:flips("Y +90°"), is_switched_on: true)
  expect heading(tab) == "You seem to turn Y +90° the wrong way"

  // The lesson keeps its examples.
  tab.click("Another example")
  expect asked(tab) == ("+x", ["Y +90°"])
  tab.click("Now I’ll try")
  expect asked(tab) == ("+z", ["Y +90°"])
  tab.click("+x")
  expect tab.is_visible("Right, it ends at +x.")
  tab.click("Next")
  for length in 2..=4 {
    expect asked(tab).1.size == length
    keep_answering(tab, most: 1)
  }

  expect heading(tab) == "That one’s mended" and were_all_from_ground(tab)
  expect tab.has_text(css(".summary"), "right alone, and hidden in 4 pulses")
}

test "a swap of X and Y is named from +z, and needs more time if nothing is learned" {
  tab = open_drill(is_switched_on: true)
  tab.click("+x")
  expect tab.is_visible("It ends at −y, not +x.")
  tab.click("Next")
  for _ in 0..3 {
    keep_answering(tab, quirk: :swaps("X", "Y"))
    expect heading(tab) == "You seem to swap X and Y"
    tab.click("Now I’ll try")
  }

  keep_answering(tab, quirk: :swaps("X", "Y"))
  expect heading(tab) == "That one needs more time" and were_all_from_ground(tab)
}

test "the switch outlasts a reload and erasing, and turning it off brings other starts back" {
  set_time_limit(120s)
  tab = open_drill(is_switched_on: true)
  keep_answering(tab, most: 3)
  question = asked(tab)
  tab.reload()
  expect tab.is_checked(switch) and asked(tab) == question
  for button in ["Logbook", "Erase my progress", "Erase", "Drill"] { tab.click(button) }
  expect tab.is_visible("Round 1 · Question 1") and tab.is_checked(switch)
  tab.reload()
  expect tab.is_checked(switch)
  tab.click(switch)
  tab.reload()
  expect not tab.is_checked(switch)
  keep_answering(tab)
  expect Set.of(logged_starts(tab)).size > 2
}

fn shown_and_saved(tab: BrowserTab) -> (List<Text>, Text?) {
  shown = tab.texts(css(".prompt, .details, .gauge, .ladder .done"))
  (shown, saved_progress(tab))
}

test "a flip at any step of a round changes nothing that's shown or saved of it" {
  set_time_limit(120s)
  tab = open_tab("/")
  watch_round(tab, :flips("X +90°"), :learns_from_a_miss, () => {
    if tab.is_visible("Another example") { tab.click("Another example") }
    if tab.is_visible("Fire the pulses") { tab.click("Y 180°") }
    before = shown_and_saved(tab)
    for _ in 0..3 {
      tab.click(switch)
      expect shown_and_saved(tab) == before
    }

    if tab.is_visible("Fire the pulses") { tab.click("Undo") }
  })

  tab.click("Start a new round")
  expect tab.is_visible("Round 2 · Question 1")
}

test "two tabs share the switch" {
  (first, second) = (open_tab("/"), open_tab("/"))
  first.click(switch)
  expect second.is_checked(switch)
  keep_answering(second, most: 5)
  expect were_all_from_ground(first)
}

test "the switch works when storage is full" {
  tab = open_tab("/")
  tab.set_storage_full(true)
  tab.click(switch)
  keep_answering(tab, most: 5)
  expect tab.is_checked(switch) and were_all_from_ground(tab)
}

test "the space bar flips the switch, and the letters still answer from there" {
  tab = open_tab("/")
  tab.press("shift+y")
  tab.press("tab")
  expect tab.is_focused(switch)
  tab.press("space")
  expect tab.is_checked(switch)
  tab.click("Next")
  tab.focus(switch)
  tab.press("x")
  expect tab.is_visible("Next") and tab.is_checked(switch)
}

test "on a phone, the switch is easy to tap, and comes after the question and its answer" {
  tab = open_blank_tab()
  tab.add_touch_screen()
  tab.resize(340, 640)
  tab.visit("/")
  (label, details) = (tab.bounding_box(css(".starts")), tab.bounding_box(css(".details")))
  expect label.height >= 44.0 and label.y >= details.y + details.height
  expect not label.overlaps(tab.bounding_box(css(".board")))
  tab.tap(css(".starts"))
  expect tab.is_checked(switch)
}
