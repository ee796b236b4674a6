import test_tabs { BrowserTab, css, open_tab, wait }
import ../pupil { fire, journey, keep_answering, work_out }
import ../reading { drawn }

with test_tabs

fn verdict(tab: BrowserTab) -> List<Text> { tab.texts(css(".verdict h3, .verdict p")) }

// The third question asks for pulses. This returns its start, its goal and the pulse between them.
fn reach_target(tab: BrowserTab) -> (Text, Text, Text) {
  keep_answering(tab, most: 2)
  (start, goal) = journey(tab) else panic("the third question isn't a target")
  direct = tab.texts(css(".rack button")).filter(pulse => work_out(start, [pulse]) == goal)
  (start, goal, direct[0])
}

test "the arrow waits at the start, and turns once it's predicted" {
  tab = open_tab("/")
  wait(3s)
  expect tab.texts(css(".prompt li")) == ["+z", "X +90°", "?"] and drawn(tab) == "+z"
  tab.click("−y")
  wait(2s)
  expect verdict(tab) == ["Right, it ends at −y."]
  expect tab.texts(css(".prompt li")) == ["+z", "X +90°", "−y"] and drawn(tab) == "−y"
  expect tab.is_disabled("+y") and tab.is_visible("Round 1 · Question 1")
  tab.click("Next")
  expect tab.is_visible("Round 1 · Question 2") and tab.is_focused(css("#prompt"))
  expect drawn(tab) == tab.texts(css(".prompt li"))[0]
}

test "a wrong answer is acted out by a second arrow" {
  tab = open_tab("/")
  tab.click("+y")
  wait(2s)
  expect verdict(tab) == [
    "It ends at −y, not +y.",
    "It would reach +y with X +90° turned the wrong way, as the orange arrow shows.",
  ]
  expect drawn(tab) == "−y" and drawn(tab, arrow: ".imagined") == "+y"
  expect tab.texts(css(".tags.plus_z")) == ["start"]
  expect tab.texts(css(".tags.plus_y")) == ["your answer"]
  expect tab.texts(css(".tags.minus_y")) == ["ends here"]
}

test "a wrong answer to the first question is blamed on the swap that gives it, or is a slip" {
  (guess, reading) =
    each(("+x", "X and Y swapped"), ("+z", "X and Z swapped"), ("−z", "a slip"), ("−x", "a slip"))
  tab = open_tab("/")
  tab.click(guess)
  expect tab.has_text(css(".verdict"), reading)
  expect tab.count(css(".imagined")) == (if reading == "a slip" { 0 } else { 1 })
}

fn tags_at(tab: BrowserTab, label: Str) -> List<Text> {
  tab.texts(css(".tags.{label.replace("+", "plus_").replace("−", "minus_")} .tag"))
}

test "the start and the goal are marked on the sphere, before and after a miss" {
  tab = open_tab("/")
  (start, goal, direct) = reach_target(tab)
  expect tags_at(tab, start) == ["start"] and tags_at(tab, goal) == ["goal"]
  fire(tab, List.filled(4, direct))
  expect tags_at(tab, start) == ["start", "ends here"] and tags_at(tab, goal) == ["goal"]
}

test "the shortest route is accepted, and so is a long one" {
  spins = each(0, 3)
  tab = open_tab("/")
  tab.set_frame_rate(5)
  (_, goal, direct) = reach_target(tab)
  fire(tab, List.filled(1 + 4 * spins, direct))
  wait(9s)
  remark = if spins == 0 { "That's the shortest way." } else { "The shortest way is {direct}." }
  expect verdict(tab) == ["Right, it ends at {goal}.", remark] and drawn(tab) == goal
}

test "a route that meets the challenge is praised" {
  tab = open_tab("/")
  (start, goal, direct) = reach_target(tab)
  expect tab.has_text(css(".prompt"), "without {direct[..1]} pulses")
  others = tab.texts(css(".rack button")).filter(pulse => pulse[0] != direct[0])
  routes: List<List<Text>> = others.flat_map(first => others.map(second => [first] + [second]))
  fire(tab, routes.filter(route => work_out(start, route) == goal)[0])
  expect verdict(tab)
    == ["Right, it ends at {goal}.", "And you did it without {direct[..1]} pulses."]
}

test "a route that only passes through the goal is wrong" {
  tab = open_tab("/")
  (start, goal, direct) = reach_target(tab)
  fire(tab, [direct, direct])
  expect verdict(tab)[0] == "It ends at {work_out(start, [direct, direct])}, not {goal}."
}

test "chosen pulses don't move the arrow, and can be undone" {
  tab = open_tab("/")
  (start, _, direct) = reach_target(tab)
  expect tab.is_disabled("Fire the pulses") and tab.is_disabled("+x")
  tab.click(direct)
  tab.click("Z 180°")
  tab.click("Undo")
  wait(2s)
  expect tab.texts(css(".circuit li")) == [start, direct, "?"] and drawn(tab) == start
}

test "chosen pulses outlast a visit to the playground, but not their question" {
  tab = open_tab("/")
  (_, _, direct) = reach_target(tab)
  tab.click(direct)
  tab.click("Playground")
  tab.click("Drill")
  expect tab.texts(css(".circuit .pulse")) == [direct]
  fire(tab, [])
  tab.click("Next")
  keep_answering(tab, most: 3)
  expect tab.is_disabled("Fire the pulses")
}

test "holding Enter answers once, and doesn't skip the review" {
  tab = open_tab("/")
  tab.focus("−y")
  tab.key_down("enter")
  tab.key_repeat("enter")
  tab.key_up("enter")
  expect tab.is_focused("Next")
  tab.press("enter")
  expect tab.is_visible("Round 1 · Question 2")
}
