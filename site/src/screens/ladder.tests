// Practice, and the ladder that tells of it.
import test_tabs { BrowserTab, css }
import ../browsing { open_drill, open_lesson, open_practice, switch }
import ../pupil { asked, heading, keep_answering, work_out }
import ../reading { were_all_from_ground }

with test_tabs

fn rung_names(tab: BrowserTab) -> List<Text> { tab.texts(css(".ladder li")) }

test "in practice the suspect is hidden in longer sequences, and never meets its own axis" {
  tab = open_practice(:flips("Y −90°"))
  for rung, name in ["Alone", "Hidden in 2", "Hidden in 3", "Hidden in 4"] {
    (start, pulses) = asked(tab)
    expect tab.texts(css(".ladder [aria-current=step]")) == [name]
    expect tab.count(css(".ladder .done")) == rung
    expect pulses.size == rung + 1 and pulses.has("Y −90°")
    for i in 0..pulses.size {
      expect work_out(start, pulses[..i]) != work_out(start, pulses[..i + 1])
    }

    keep_answering(tab, most: 1)
  }

  expect tab.is_visible("Round 1 · Result")
}

test "a left hand is mended by six right answers, and the next round is clear" {
  tab = open_practice(:left_hand)
  for rung, length in [1, 2, 3, 3, 4, 4] {
    (start, pulses) = asked(tab)
    name: Text = if rung == 0 { "Alone" } else { "Hidden in {length}" }
    expect tab.texts(css(".ladder [aria-current=step]")) == [name] and pulses.size == length
    expect work_out(start, pulses, quirk: :left_hand) != work_out(start, pulses)
    for i in 0..length {
      expect work_out(start, pulses[..i]) != work_out(start, pulses[..i + 1])
    }

    keep_answering(tab, most: 1)
  }

  expect heading(tab) == "That one’s mended" and tab.has_text(css(".summary"), "hidden in 4 pulses")
  tab.click("Start a new round")
  keep_answering(tab)
  expect heading(tab) == "No bad habits found"
}

test "reversed order is alone in a pair, and is then hidden in up to five pulses" {
  tab = open_lesson(:reads_backward)
  expect rung_names(tab) == ["Alone", "Hidden in 3", "Hidden in 4", "Hidden in 5"]
  tab.click("Now I’ll try")
  keep_answering(tab, most: 4)
  expect tab.has_text(css(".summary"), "You now get it right alone, and hidden in 5 pulses.")
}

test "repeating the habit in practice brings the lesson back" {
  tab = open_practice(:reads_backward)
  keep_answering(tab, most: 1)
  keep_answering(tab, quirk: :reads_backward)
  expect heading(tab) == "You seem to apply the last pulse first"
    and tab.is_visible("Misses: 1 of 3")
  tab.click("Now I’ll try")
  expect tab.texts(css(".ladder [aria-current=step]")) == ["Hidden in 3"] and asked(tab).1.size == 3
}

test "a Z pulse is practiced after a lead-in, and the page doesn't say that it was alone" {
  set_time_limit(120s)
  pulse = each("Z +90°", "Z −90°")
  led_in: List<Text> = ["Lead-in", "Hidden in 2", "Hidden in 3", "Hidden in 4"]
  tab = open_lesson(:flips(pulse), is_switched_on: true)
  expect heading(tab) == "You seem to turn {pulse} the wrong way" and asked(tab) == ("+x", [pulse])
  expect rung_names(tab) == led_in
  tab.click(switch)
  expect rung_names(tab)[0] == "Alone"
  tab.click(switch)
  tab.click("Now I’ll try")
  for length in [2, 2, 3, 4] {
    (start, pulses) = asked(tab)
    expect start == "+z" and pulses.size == length and pulses.has(pulse)
    for i in 0..length {
      expect work_out(start, pulses[..i]) != work_out(start, pulses[..i + 1])
    }

    // What has been asked stays as it was, with the switch off and after a reload.
    tab.click(switch)
    tab.reload()
    expect asked(tab) == (start, pulses) and rung_names(tab) == led_in
    tab.click(switch)
    keep_answering(tab, most: 1)
  }

  tab.click(switch)
  expect heading(tab) == "That one’s mended"
  expect tab.has_text(css(".summary"), "right after one other pulse, and hidden in 4 pulses")
}

test "after a slip on the only question that has X +90° alone, practice asks a longer one" {
  tab = open_practice(:flips("X +90°"), is_switched_on: true)
  expect asked(tab) == ("+z", ["X +90°"])
  tab.click(each("+y", "−z"))
  expect rung_names(tab)[0] == "Alone"
  tab.click("Next")
  if tab.is_visible("Now I’ll try") {
    expect rung_names(tab)[0] == "Try again"
    tab.click("Now I’ll try")
  }

  tab.reload()
  expect asked(tab).1.size == 2
  expect rung_names(tab) == ["Hidden in 2", "Hidden in 2", "Hidden in 3", "Hidden in 4"]
  keep_answering(tab)
  expect heading(tab) == "That one’s mended" and were_all_from_ground(tab)
  expect tab.has_text(css(".summary"), "You now get it right hidden in 4 pulses.")
}

test "a relapse on the second lead-in brings the lesson back, and the first still counts" {
  tab = open_practice(:flips("Z +90°"), is_switched_on: true)
  expect asked(tab) == ("+z", ["X +90°", "Z +90°"])
  keep_answering(tab, most: 1)
  expect asked(tab) == ("+z", ["Y +90°", "Z +90°"])
  tab.click("−y")
  expect tab.is_visible("It ends at +y, not −y.")
  tab.click("Next")
  expect rung_names(tab) == ["Lead-in", "Try again", "Hidden in 3", "Hidden in 4"]
  tab.click("Now I’ll try")
  keep_answering(tab)
  expect tab.has_text(
    css(".summary"),
    "You now get it right after one other pulse, and hidden in 4 pulses.",
  )
}

test "after a slip on the second lead-in, the ladder gets a fifth rung, which fits a small phone" {
  tab = open_drill(is_switched_on: true)
  tab.resize(340, 640)
  tab.set_frame_rate(4)
  keep_answering(tab, quirk: :flips("Z +90°"))
  tab.click("Now I’ll try")
  keep_answering(tab, most: 1)
  tab.click("+z")
  tab.click("Next")
  keep_answering(tab, most: 3)
  tab.reload()
  expect rung_names(tab) == ["Lead-in", "Hidden in 2", "Hidden in 3", "Hidden in 4", "Hidden in 4"]
  expect tab.count(css(".ladder .done")) == 4 and asked(tab).1.size == 4
  expect not tab.overflows_horizontally(css(".details"))
  keep_answering(tab, most: 1)
  tab.reload()
  expect heading(tab) == "That one’s mended" and tab.count(css(".ladder .done")) == 5
}
