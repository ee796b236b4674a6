import test_tabs { BrowserTab, css, open_tab }
import ../browsing { open_lesson, open_practice, put_progress, saved_progress }
import ../pupil { Quirk, finish_round_unchanged, fire, journey, keep_answering, work_out }

with test_tabs

fn standing(tab: BrowserTab, label: Str) -> List<Text> {
  tab.texts(css(".gauge")).filter_map(text => text.strip_suffix(" {label}").map(name => "{name}"))
}

fn level_of(tab: BrowserTab, name: Str) -> Text? {
  (family, place) = if name == "Minus ignored" {
    (".pairs .family:first-child", 0)
  } else {
    (".many", tab.texts(css(".many .gauge b")).find(name) else panic("it has no gauge"))
  }

  tab.attribute(css("{family} .gauge:nth-child({place + 1}) .level"), "style")
}

// The scale runs from a lead of −8 to one of 7. It starts at −2, and an answer moves it by 3.
test "a right answer counts against just the habits that would have got it wrong" {
  tab = open_tab("/")
  expect standing(tab, "Open").size == 14 and level_of(tab, "X +90°") == "width: 40%;"
  tab.click("−y")
  expect standing(tab, "Unlikely") == ["X +90°", "Left hand", "X and Y", "X and Z"]
  expect standing(tab, "Open").size == 10 and level_of(tab, "X +90°") == "width: 20%;"
  tab.click("Next")
  keep_answering(tab)
  expect standing(tab, "Ruled out").size == 14
}

test "a habit goes from possible to suspected to mended, and a new round opens it again" {
  tab = open_tab("/")
  keep_answering(tab, quirk: :flips("X +90°"), most: 1)
  expect standing(tab, "Possible") == ["X +90°"] and level_of(tab, "X +90°") == "width: 60%;"
  keep_answering(tab, quirk: :flips("X +90°"))
  expect standing(tab, "Suspected") == ["X +90°"] and level_of(tab, "X +90°") == "width: 100%;"
  expect not tab.has_text(css(".advice"), "left hand")
  tab.click("Now I’ll try")
  keep_answering(tab)
  expect standing(tab, "Mended") == ["X +90°"] and level_of(tab, "X +90°") == "width: 0%;"
  tab.click("Start a new round")
  expect standing(tab, "Open").size == 14
}

test "a student who turns every pulse the wrong way has one suspect, and practices its parts with it" {
  tab = open_lesson(:left_hand)
  expect tab.has_text(css(".advice"), "left hand")
  parts: List<Text> = ["X +90°", "X −90°", "Y +90°", "Y −90°", "Z +90°", "Z −90°", "Minus ignored"]
  expect standing(tab, "Suspected") == ["Left hand"] and standing(tab, "Possible") == parts
  expect level_of(tab, "X +90°") == "width: 93%;"
  tab.click("Now I’ll try")
  keep_answering(tab)
  (mended, practiced) = (standing(tab, "Mended"), standing(tab, "Practiced"))
  expect (mended + practiced).sorted() == (parts + ["Left hand"]).sorted()

  // X +90° was asked alone, where nothing can hide it.
  expect mended.has("Left hand") and mended.has("X +90°") and standing(tab, "Possible").is_empty()
}

test "a pulse that still goes the wrong way isn't mended along with minus ignored" {
  quirk = Quirk.flips_both("X +90°", "Z −90°")
  expect work_out("+z", ["X +90°", "Z −90°"], quirk: quirk) == "−x"
  tab = open_lesson(:ignores_minus, is_switched_on: true)
  lesson = saved_progress(tab)
  for _ in 0..5 {
    put_progress(tab, lesson)
    finish_round_unchanged(tab, quirk)
    expect not standing(tab, "Mended").has("Z −90°")
  }
}

test "minus ignored is mended on its gauge, and a pulse that a second habit could hide is practiced" {
  tab = open_practice(:ignores_minus, is_switched_on: true)
  keep_answering(tab)
  expect standing(tab, "Mended").has("Minus ignored") and standing(tab, "Mended").has("X −90°")
  expect level_of(tab, "Minus ignored") == "width: 0%;" and level_of(tab, "X −90°") == "width: 0%;"
  expect standing(tab, "Practiced").has("Z −90°") and level_of(tab, "Z −90°") == "width: 26%;"
}

test "minus ignored, always flips and stops short are each suspected on a gauge of their own" {
  (quirk, name) = each(
    (Quirk.ignores_minus, "Minus ignored"),
    (Quirk.always_flips, "Always flips"),
    (Quirk.stops_short, "Stops short"),
  )

  tab = open_lesson(quirk)
  expect standing(tab, "Suspected") == [name]
}

test "a pulse that's fired along the arrow doesn't move its own gauge" {
  angle = each("+90°", "−90°")
  tab = open_tab("/")
  keep_answering(tab, quirk: :swaps(each("X", "Y"), "Z"), most: 2)
  (start, _) = journey(tab) else panic("the third question isn't a target")
  pulse = "{start[start.size - 1..].upper_ascii()} {angle}"
  before = level_of(tab, pulse) else panic("it has no level")
  fire(tab, [pulse])
  expect tab.is_visible("Next") and level_of(tab, pulse) == before
}
